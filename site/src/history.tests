// Undo and Redo.
import test_tabs
import ./steps { set_capacity, start_with }

with test_tabs

test "Undo goes back 300 steps, and no further" {
  set_time_limit(3m)
  tab = start_with("A B", 1)
  for points in 1..=302 { set_capacity(tab, "{points}") }

  for _ in 0..300 { tab.click("Undo") }

  expect tab.is_disabled("Undo") and tab.value("Release capacity") == "2"
}
