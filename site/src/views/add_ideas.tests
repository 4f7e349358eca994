import test_tabs { css }
import ../steps { asked, pick, places, start_saved, start_with, unranked_titles }

with test_tabs

test "a new idea is unranked until it has been slotted into the order" {
  tab = start_saved("A B C", "A>B B>C", 5)
  tab.click("Add ideas")
  tab.type("New ideas", "b\nNew")
  expect tab.is_visible("1 idea, leaving out 1 repeat")
  tab.click("Add to the list")
  expect places(tab)
    == ["1 A may fall to 2nd", "2 B may fall to 3rd", "3 C may fall to 4th", "4 Still open"]
  expect unranked_titles(tab) == ["New"] and asked(tab) == ["B", "New"]
  pick(tab, "New A")
  expect places(tab) == ["1 A", "2 New", "3 B", "4 C"] and asked(tab).is_empty()
}

test "half-typed ideas outlast Escape, and typing them answers nothing" {
  tab = start_with("A B", 2)
  tab.click("Add ideas")
  tab.type("New ideas", "x = y")
  tab.press("left")
  tab.press("escape")
  expect tab.texts(css("[role=tab]")) == ["Unranked (2)", "Answers (0)"]
  tab.click("Add ideas")
  tab.click("Add to the list")
  expect unranked_titles(tab) == ["A", "B", "x = y"]
  tab.click("Add ideas")
  expect tab.value("New ideas") == "" and tab.is_disabled("Add to the list")
}

test "the ideas that are already there count toward the limit" {
  tab = start_with("A B", 2)
  tab.click("Add ideas")
  tab.paste("New ideas", List.filled_by(299, i => "Idea {i}").join("\n"))
  expect tab.is_visible("That's 1 too many. A list holds 300 ideas.")
  expect tab.is_disabled("Add to the list")
}
