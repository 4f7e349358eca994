import test_tabs { css, open_tab }
import ../steps {
  ask_to_erase, asked, copy_text, download_rows, erase_list, pick, start_list, start_saved,
  start_with,
}

with test_tabs

test "the result names the winner, and the keys then do nothing" {
  tab = start_with("A B C", 1)
  pick(tab, "B B")
  tab.press("left")
  expect tab.texts(css(".finish h2")) == ["B"] and tab.is_visible("Answers (2)")
  expect tab.is_visible("Your top 1 is settled. Nothing that's left to ask could change it.")
  tab.click("Copy the ranking")
  expect tab.copied() == "1. B\n\nUnranked\n- A (2nd–3rd)\n- C (2nd–3rd)"
}

test "a tie for first names both" {
  tab = start_saved("A B C", "C>A B=C", 1)
  expect tab.texts(css(".finish h2")) == ["B · C"] and tab.is_visible("The whole list is in order.")
  tab.click("Copy the ranking")
  expect tab.copied() == "1. B\n1. C\n3. A"
}

test "a ranking that's taken out halfway says what isn't certain" {
  tab = start_saved("A B,b C", "C>A C>B,b", 3)
  expect copy_text(tab) == "1. C\n\nUnranked\n- A (2nd–3rd)\n- B,b (2nd–3rd)"
  expect download_rows(tab) == ["1|C|settled|1|1||", "|A|unranked|2|3||", "|B,b|unranked|2|3||"]
}

test "starting a new list asks first" {
  tab = start_with("A B", 1)
  expect tab.is_disabled("Undo")
  tab.click("More")
  tab.press("left")
  tab.click("Start a new list")
  tab.press("escape")
  expect asked(tab) == ["A", "B"]
  erase_list(tab)
  tab.reload()
  expect tab.value("Paste your ideas") == ""
}

test "Undo can't bring an erased list back over the new one" {
  tab = start_with("A B C", 1)
  pick(tab, "A")
  erase_list(tab)
  expect not tab.is_visible("Undo the last removal")
  start_list(tab, "X\nY")
  tab.press("ctrl+z")
  expect asked(tab) == ["X", "Y"] and tab.is_disabled("Undo")
}

test "the keys are listed" {
  tab = start_with("A B", 1)
  tab.click("More")
  tab.click("Show the keys")
  expect tab.is_visible("The left one comes first")
  expect tab.has_text(css("dialog"), "Put this pair off until later")
}

test "a large tie for first is counted, and not spelled out" {
  tab = start_saved("A B C D", "A=B C=D B=C", 1)
  expect tab.texts(css(".finish h2")) == ["4 equal ideas"]
}

test "Erase spares a list that another tab made while the question was open" {
  tab = start_with("A B", 1)
  ask_to_erase(tab)
  other = open_tab("/")
  erase_list(other)
  start_list(other, "X\nY\nZ")
  pick(other, "Y")
  tab.click("Erase")
  expect asked(other) == ["Y", "Z"] and asked(tab) == ["Y", "Z"]
}
