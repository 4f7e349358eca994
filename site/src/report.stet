// The ranking as text to paste elsewhere, and as a spreadsheet.
import csv
import ./rules/ranking { Ranking }
import ./words { ordinal, place_range }

pub fn as_text(ranking: Ranking, titles: [Text]) -> Text {
  var text = ""
  for it in ranking.ranked {
    doubt = if it.is_settled() { "" } else { " (may fall to {ordinal(it.worst)})" }
    text.add("{it.best}. {titles[it.idea]}{doubt}\n")
  }

  if not ranking.unranked.is_empty() { text.add("\nUnranked\n") }
  for it in ranking.unranked { text.add("- {titles[it.idea]} ({place_range(it)})\n") }

  text.trim()
}

pub fn as_csv(ranking: Ranking, titles: [Text]) -> Text {
  var sheet = csv.Writer.for_people(',', [:general, :words, :words, :general, :general])
  sheet.write_row(["Place", "Idea", "Status", "Best possible", "Worst possible"])
  for it in ranking.ranked {
    status = if it.is_settled() { "settled" } else { "may fall" }
    sheet.write_row(["{it.best}", titles[it.idea], status, "{it.best}", "{it.worst}"])
  }

  for it in ranking.unranked {
    sheet.write_row(["", titles[it.idea], "unranked", "{it.best}", "{it.worst}"])
  }

  // Without this mark, Excel doesn't read the file as UTF-8.
  "\u{feff}{sheet.take_text()}"
}
