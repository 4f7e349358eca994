// Undo and Redo.
import test_tabs { css }
import ./steps { asked, pick, set_capacity, start_with }

with test_tabs

test "Undo asks the question again, and Redo brings the answer back" {
  tab = start_with("A B C D", 4)
  pick(tab, "B D")
  tab.click("Undo")
  expect asked(tab) == ["C", "D"] and not tab.has_text(css(".news"), "“D”")
  tab.press("ctrl+z")
  expect asked(tab) == ["A", "B"]
  tab.click("Redo")
  tab.press("ctrl+shift+z")
  expect asked(tab) == ["B", "D"] and tab.is_disabled("Redo")
}

test "Undo goes back 300 steps, and no further" {
  set_time_limit(3m)
  tab = start_with("A B", 1)
  for points in 1..=302 { set_capacity(tab, "{points}") }

  for _ in 0..300 { tab.click("Undo") }

  expect tab.is_disabled("Undo") and tab.value("Release capacity") == "2"
}
