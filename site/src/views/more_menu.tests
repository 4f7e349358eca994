// Erasing the list, and the list of keys. Copying and downloading are in report.tests.
import test_tabs { css, open_tab }
import ../steps { ask_to_erase, asked, erase_list, pick, start_list, start_with }

with test_tabs

test "starting a new list asks first" {
  tab = start_with("A B", 1)
  expect tab.is_disabled("Undo")
  tab.click("More")
  tab.press("left")
  tab.click("Start a new list")
  tab.press("escape")
  expect asked(tab) == ["A", "B"]
  erase_list(tab)
  tab.reload()
  expect tab.value("Paste your ideas") == ""
}

test "Undo can't bring an erased list back over the new one" {
  tab = start_with("A B C", 1)
  pick(tab, "A")
  erase_list(tab)
  expect not tab.is_visible("Undo the last removal")
  start_list(tab, "X\nY")
  tab.press("ctrl+z")
  expect asked(tab) == ["X", "Y"] and tab.is_disabled("Undo")
}

test "Erase spares a list that another tab made while the question was open" {
  tab = start_with("A B", 1)
  ask_to_erase(tab)
  other = open_tab("/")
  erase_list(other)
  start_list(other, "X\nY\nZ")
  pick(other, "Y")
  tab.click("Erase")
  expect asked(other) == ["Y", "Z"] and asked(tab) == ["Y", "Z"]
}

test "a new list starts with no capacity" {
  tab = start_with("A B", 1, capacity: "10")
  erase_list(tab)
  expect tab.value("Release capacity") == ""
}

test "the keys are listed" {
  tab = start_with("A B", 1)
  tab.click("More")
  tab.click("Show the keys")
  expect tab.is_visible("The left one comes first")
  expect tab.has_text(css("dialog"), "Put this pair off until later")
}
