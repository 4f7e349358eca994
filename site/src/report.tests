// The ranking as it's copied and downloaded.
import test_tabs
import ./steps { download_rows, start_with }

with test_tabs

test "the CSV has a name and a byte order mark, and no title that a spreadsheet would rewrite" {
  tab = start_with("24/7 @mentions =1+1 Café", 4)
  expect download_rows(tab).map(row => "{row.split('|').list()[1]}")
    == ["'24/7", "'@mentions", "'=1+1", "Café"]
  file = tab.downloads()[0]
  expect file.name == "ranking.csv" and file.body.starts_with("\u{feff}Place,")
}
