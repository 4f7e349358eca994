// Takes the ranking out of the page.
import browser
import widgets/toasts
import ./report
import ./session

pub action copy_ranking() {
  skip if running

  if await Clipboard.write(report.as_text(session.lists, session.titles)) {
    toasts.show("The ranking has been copied.", kind: :success)
  } else {
    toasts.show("This browser wouldn't copy it. Try the download.", kind: :error)
  }
}

pub fn download_ranking() {
  Files.download(File([report.as_csv(session.lists, session.titles)], "ranking.csv"))
}
