// The ranking as text to paste elsewhere, and as a spreadsheet.
import csv
import ./rules/points { Points }
import ./rules/ranking { Ranking }
import ./rules/release { Mark, Release }
import ./words { in_points, number_or_blank, ordinal, place_range }

pub fn as_text(ranking: Ranking, titles: [Text], sizes: [Points?], release: Release?) -> Text {
  var text = ""
  for it in ranking.ranked {
    doubt = if it.is_settled() { "" } else { " (may fall to {ordinal(it.worst)})" }
    text.add(
      "{it.best}. {titles[it.idea]}{doubt}{brackets(sizes[it.idea], release?.marks[it.idea])}\n"
    )
  }

  if not ranking.unranked.is_empty() { text.add("\nUnranked\n") }
  for it in ranking.unranked {
    text.add(
      "- {titles[it.idea]} ({place_range(it)}){brackets(sizes[it.idea], release?.marks[it.idea])}\n"
    )
  }

  text.trim()
}

fn brackets(size: Points?, mark: Mark?) -> Text {
  match (size, mark) {
    (some(points), some(it)) => " [{in_points(points)}, {it.label}]"
    (some(points), none) => " [{in_points(points)}]"
    (none, some(it)) => " [{it.label}]"
    (none, none) => ""
  }
}

pub fn as_csv(ranking: Ranking, titles: [Text], sizes: [Points?], release: Release?) -> Text {
  var sheet =
    csv.Writer.for_people(',', [:general, :words, :words, :general, :general, :general, :words])
  sheet.write_row(["Place", "Idea", "Status", "Best possible", "Worst possible", "Size", "Release"])
  for at, it in ranking.ranked + ranking.unranked {
    is_ranked = at < ranking.ranked.size
    sheet.write_row([
      if is_ranked { "{it.best}" } else { "" },
      titles[it.idea],
      if not is_ranked { "unranked" } else if it.is_settled() { "settled" } else { "may fall" },
      "{it.best}",
      "{it.worst}",
      number_or_blank(sizes[it.idea]),
      release?.marks[it.idea].label else "",
    ])
  }

  // Without this mark, Excel doesn't read the file as UTF-8.
  "\u{feff}{sheet.take_text()}"
}
