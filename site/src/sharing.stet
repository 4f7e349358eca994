// Takes the ranking out of the page.
import browser
import widgets/toasts
import ./current
import ./report

pub action copy_ranking() {
  skip if running

  text = report.as_text(current.ranking, current.titles, current.sizes, current.release)
  if await Clipboard.write(text) {
    toasts.show("The ranking has been copied.", kind: :success)
  } else {
    toasts.show("This browser wouldn't copy it. Try the download.", kind: :error)
  }
}

pub fn download_ranking() {
  text = report.as_csv(current.ranking, current.titles, current.sizes, current.release)
  Files.download(File([text], "ranking.csv"))
}
