// The ranking as it's copied and downloaded.
import test_tabs
import ./steps {
  add_idea, answer_in_order, copy_text, download_rows, pick, set_capacity, start_saved, start_with,
}

with test_tabs

test "a ranking that's taken out halfway says what isn't certain" {
  tab = start_saved("A B,b C", "C>A C>B,b", 3)
  expect copy_text(tab) == "1. C\n\nUnranked\n- A (2nd–3rd)\n- B,b (2nd–3rd)"
  expect download_rows(tab) == ["1|C|settled|1|1||", "|A|unranked|2|3||", "|B,b|unranked|2|3||"]
}

test "the copied text and the CSV give each size and mark" {
  tab = start_with("A|3 B|5 C|8 D|2", 1, capacity: "10")
  answer_in_order(tab)
  if each(false, true) { tab.reload() }
  expect copy_text(tab) == """
    1. A [3 points, Fits]
    2. B [5 points, Fits]
    3. C [8 points, Won't fit]
    4. D [2 points, Won't fit]
    """
  expect download_rows(tab)[2] == "3|C|settled|3|3|8|Won't fit"
  expect tab.downloads()[0].text().lines()[0].ends_with("Worst possible,Size,Release")
}

test "they give whichever of the two there is, for pencilled and unranked ideas too" {
  tab = start_with("A|1 B", 1)
  pick(tab, "A")
  add_idea(tab, "C | 20")
  expect copy_text(tab)
    == "1. A (may fall to 2nd) [1 point]\n\nUnranked\n- C (1st–3rd) [20 points]\n- B (2nd–3rd)"
  expect download_rows(tab) == ["1|A|may fall|1|2|1|", "|C|unranked|1|3|20|", "|B|unranked|2|3||"]
  set_capacity(tab, "10")
  expect copy_text(tab) == """
    1. A (may fall to 2nd) [1 point, Fits]

    Unranked
    - C (1st–3rd) [20 points, Too big]
    - B (2nd–3rd) [No size]
    """
  expect download_rows(tab)
    == ["1|A|may fall|1|2|1|Fits", "|C|unranked|1|3|20|Too big", "|B|unranked|2|3||No size"]
}

test "the CSV has a name and a byte order mark, and no title that a spreadsheet would rewrite" {
  tab = start_with("24/7 @mentions =1+1 Café", 4)
  expect download_rows(tab).map(row => "{row.split('|').list()[1]}")
    == ["'24/7", "'@mentions", "'=1+1", "Café"]
  file = tab.downloads()[0]
  expect file.name == "ranking.csv" and file.body.starts_with("\u{feff}Place,")
}
