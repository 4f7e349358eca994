import test_tabs { css, open_tab }
import ../steps { open_idea, pick, places, rename_idea, set_size, start_with, unranked }

with test_tabs

test "a size shows whether its idea is ranked or not, and is saved, shared and undone" {
  tab = start_with("A B", 2)
  other = open_tab("/")
  set_size(tab, "A", "1")
  set_size(tab, "B", "999")
  expect unranked(other) == ["A 1 point 1st–2nd", "B 999 points 1st–2nd"]
  tab.click("Undo")
  expect unranked(tab) == ["A 1 point 1st–2nd", "B 1st–2nd"]
  tab.click("Redo")
  pick(tab, "B")
  tab.reload()
  expect places(tab) == ["1 B 999 points", "2 A 1 point"]
}

test "the sheet refuses anything but a size, and says why" {
  tab = start_with("A B", 2)
  set_size(tab, "A", "4")
  open_idea(tab, "A")
  tab.type("Size in points", each("1000", "0", "-3", "2.5", "many"))
  tab.press("enter")
  expect tab.is_visible("Use a whole number from 1 to 999.") and tab.is_disabled("Set the size")
  tab.click("Close")
  expect tab.texts(css(".size")) == ["4 points"]
}

test "a size outlasts a new title, and is cleared by its button or by a blank" {
  tab = start_with("A B", 2)
  set_size(tab, "B", "4")
  rename_idea(tab, "B", "Z | 9")
  expect tab.value("Size in points") == "4"
  if each(true, false) {
    tab.click("Clear the size")
  } else {
    tab.type("Size in points", " ")
    tab.press("enter")
  }

  expect tab.value("Size in points") == ""
  tab.click("Close")
  expect unranked(tab) == ["A 1st–2nd", "Z | 9 1st–2nd"]
}
