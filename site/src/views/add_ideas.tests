import test_tabs { css, open_tab }
import ../steps {
  add_idea, asked, entries, on_one_line, pick, places, start_list, start_saved, start_with,
  unranked, unranked_titles,
}

with test_tabs

test "a new idea is unranked until it has been slotted into the order" {
  tab = start_saved("A B C", "A>B B>C", 5)
  tab.click("Add ideas")
  tab.type("New ideas", "b\nNew")
  expect tab.is_visible("1 idea, leaving out 1 repeat")
  tab.click("Add to the list")
  expect places(tab)
    == ["1 A may fall to 2nd", "2 B may fall to 3rd", "3 C may fall to 4th", "4 Still open"]
  expect unranked_titles(tab) == ["New"] and asked(tab) == ["B", "New"]
  pick(tab, "New A")
  expect places(tab) == ["1 A", "2 New", "3 B", "4 C"] and asked(tab).is_empty()
}

test "half-typed ideas outlast Escape, and typing them answers nothing" {
  tab = start_with("A B", 2)
  tab.click("Add ideas")
  tab.type("New ideas", "x = y")
  tab.press("left")
  tab.press("escape")
  expect tab.texts(css("[role=tab]")) == ["Unranked (2)", "Answers (0)"]
  tab.click("Add ideas")
  tab.click("Add to the list")
  expect unranked_titles(tab) == ["A", "B", "x = y"]
  tab.click("Add ideas")
  expect tab.value("New ideas") == "" and tab.is_disabled("Add to the list")
}

test "the ideas that are already there count toward the limit" {
  tab = start_with("A B", 2)
  tab.click("Add ideas")
  tab.paste("New ideas", List.filled_by(299, i => "Idea {i}").join("\n"))
  expect tab.is_visible("That's 1 too many. A list holds 300 ideas.")
  expect tab.is_disabled("Add to the list")
}

test "a paste adds ideas and changes sizes, says so, and takes one Undo" {
  tab = start_with("A|3 B|5 C", 1)
  tab.click("Add ideas")
  tab.type("New ideas", "a | 3\nb")
  expect tab.is_visible("0 ideas, leaving out 2 repeats") and tab.is_disabled("Add to the list")
  tab.type("New ideas", "a | 3\nb | 1\nD\t4\nE")
  expect tab.is_visible("2 ideas (1 with a size), 1 size to change, leaving out 1 repeat")
  tab.click("Add to the list")
  expect tab.is_visible("Added 2 ideas and changed 1 size. Your answers all still stand.")
  expect entries(tab) == ["A 3 points", "B 1 point", "C", "D 4 points", "E"]
  tab.click("Undo")
  expect entries(tab) == ["A 3 points", "B 5 points", "C"] and tab.is_disabled("Undo")
}

test "sizes can be pasted over a full list" {
  set_time_limit(2m)
  tab = start_with(List.filled_by(300, i => "#{i}").join(" "), 1)
  add_idea(tab, "#299\t8")
  expect tab.is_visible("Changed 1 size. Your answers all still stand.")
  expect unranked(tab).last() == "#299 8 points 1st–300th"
}

test "estimates that can't be used double no idea, and leave its size alone" {
  tab = start_with("Search|2 Export Tags", 3)
  pick(tab, "Search Search Export")
  tab.click("Add ideas")
  tab.paste("New ideas", "Search\t0.5\nTags\t?")
  expect tab.is_disabled("Add to the list")
  tab.paste("New ideas", "\nExport\t3")
  expect tab.texts(css(".found")) == [
    "0 ideas, 1 size to change, leaving out 2 repeats. Can't use 2 estimates, since a size is a whole number from 1 to 999.",
  ]
  tab.click("Add to the list")
  expect places(tab) == ["1 Search 2 points", "2 Export 3 points", "3 Tags"]
  expect asked(tab).is_empty() and unranked(tab).is_empty()
}

test "an ending that's no estimate, or a cell with a line break, makes another idea" {
  tab = open_tab("/")
  start_list(tab, "Search | 2\nExport")
  tab.click("Add ideas")
  tab.paste("New ideas", "Search\tXL\nExport\t2.0\n\"Dark mode\nfor phones\"\t5")
  expect tab.texts(css(".found")) == [
    "3 ideas (1 with a size), leaving out 1 repeat. Can't use 1 estimate, since a size is a whole number from 1 to 999.",
  ]
  tab.click("Add to the list")
  expect tab.texts(css(".entry")).map(on_one_line)
    == ["Search 2 points", "Export", "Search XL", `"Dark mode`, `for phones" 5 points`]
}
