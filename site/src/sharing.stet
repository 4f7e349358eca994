// Takes the ranking out of the page.
import browser
import widgets/toasts
import ./report
import ./session

pub action copy_ranking() {
  skip if running

  text = report.as_text(session.lists, session.titles, session.sizes, session.planned)
  if await Clipboard.write(text) {
    toasts.show("The ranking has been copied.", kind: :success)
  } else {
    toasts.show("This browser wouldn't copy it. Try the download.", kind: :error)
  }
}

pub fn download_ranking() {
  text = report.as_csv(session.lists, session.titles, session.sizes, session.planned)
  Files.download(File([text], "ranking.csv"))
}
