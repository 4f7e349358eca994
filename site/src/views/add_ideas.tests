import test_tabs { BrowserTab, css, open_tab }
import ../steps {
  add_idea, asked, change_answer, copy_text, download_rows, entries, on_one_line, pick, places,
  start_list, start_saved, start_with, unranked, unranked_titles,
}

with test_tabs

test "a new idea is unranked until it has been slotted into the order" {
  tab = start_saved("A B C", "A>B B>C", 5)
  tab.click("Add ideas")
  tab.type("New ideas", "b\nNew")
  expect tab.is_visible("1 idea, leaving out 1 repeat")
  tab.click("Add to the list")
  expect places(tab)
    == ["1 A may fall to 2nd", "2 B may fall to 3rd", "3 C may fall to 4th", "4 Still open"]
  expect unranked_titles(tab) == ["New"] and asked(tab) == ["B", "New"]
  pick(tab, "New A")
  expect places(tab) == ["1 A", "2 New", "3 B", "4 C"] and asked(tab).is_empty()
}

const all_pencilled: List<Text> = [
  "1 A may fall to 2nd",
  "2 B may fall to 3rd",
  "3 C may fall to 4th",
]

// A, B and C are settled in that order, and then D is added.
fn add_to_settled_list() -> BrowserTab {
  tab = start_with("A B C", 3)
  pick(tab, "A A B")
  add_idea(tab, "D")
  tab
}

test "settled places stay in pencil, after a reload and in what's taken out" {
  tab = add_to_settled_list()
  if each(false, true) { tab.reload() }
  expect places(tab) == all_pencilled and unranked(tab) == ["D 1st–4th"]
  expect copy_text(tab)
    == "1. A (may fall to 2nd)\n2. B (may fall to 3rd)\n3. C (may fall to 4th)\n\nUnranked\n- D (1st–4th)"
  expect download_rows(tab)
    == ["1|A|may fall|1|2||", "2|B|may fall|2|3||", "3|C|may fall|3|4||", "|D|unranked|1|4||"]
}

test "a new idea that wins opens a place, and Undo and Redo bring the pencil back" {
  tab = add_to_settled_list()
  pick(tab, "D")
  expect places(tab) == ["1 A may fall to 2nd", "2 Still open", "3 B", "4 C"]
  expect unranked(tab) == ["D 1st–2nd"]
  tab.click("Undo")
  expect places(tab) == all_pencilled and unranked(tab) == ["D 1st–4th"]
  tab.click("Undo")
  expect places(tab) == ["1 A", "2 B", "3 C"]
  tab.click("Redo")
  expect places(tab) == all_pencilled
}

test "the pencil outlasts a second addition" {
  tab = add_to_settled_list()
  add_idea(tab, "E")
  expect places(tab) == ["1 A may fall to 3rd", "2 B may fall to 4th", "3 C may fall to 5th"]
  expect unranked(tab) == ["D 1st–5th", "E 1st–5th"]
}

test "withdrawing the order of two pencilled ideas unranks them both" {
  tab = add_to_settled_list()
  change_answer(tab, "“B” comes before “C”", "Withdraw this answer")
  expect places(tab) == ["1 A may fall to 2nd", "2 Still open", "3 Still open"]
  tab.click("Unranked (3)")
  expect unranked(tab) == ["D 1st–4th", "B 2nd–4th", "C 2nd–4th"]
}

test "ideas count as added since the latest addition at which a place was certain" {
  tab = add_to_settled_list()
  pick(tab, "B C")
  add_idea(tab, "E")
  change_answer(tab, "“C” comes before “D”", "Withdraw this answer")
  expect places(tab) == ["1 A may fall to 2nd", "2 B may fall to 3rd", "3 Still open"]
}

test "withdrawing an answer about the new idea brings the pencil back" {
  tab = add_to_settled_list()
  pick(tab, "D")
  change_answer(tab, "“D” comes before “B”", "Withdraw this answer")
  expect places(tab) == all_pencilled
}

test "pencilled places follow a revision" {
  tab = add_to_settled_list()
  change_answer(tab, "“B” comes before “C”", "Make them equal")
  expect places(tab) == ["1 A may fall to 2nd", "2 B C tied, and may fall to 3rd"]
}

test "only a place that could be in the top is pencilled in" {
  tab = start_saved("A B C", "A>B B>C", 2)
  add_idea(tab, "D")
  expect places(tab) == all_pencilled[..2] and unranked(tab) == ["D 1st–4th", "C 3rd–4th"]
  tab.click("One more place")
  expect places(tab) == all_pencilled
}

test "half-typed ideas outlast Escape, and typing them answers nothing" {
  tab = start_with("A B", 2)
  tab.click("Add ideas")
  tab.type("New ideas", "x = y")
  tab.press("left")
  tab.press("escape")
  expect tab.texts(css("[role=tab]")) == ["Unranked (2)", "Answers (0)"]
  tab.click("Add ideas")
  tab.click("Add to the list")
  expect unranked_titles(tab) == ["A", "B", "x = y"]
  tab.click("Add ideas")
  expect tab.value("New ideas") == "" and tab.is_disabled("Add to the list")
}

test "the ideas that are already there count toward the limit" {
  tab = start_with("A B", 2)
  tab.click("Add ideas")
  tab.paste("New ideas", List.filled_by(299, i => "Idea {i}").join("\n"))
  expect tab.is_visible("That's 1 too many. A list holds 300 ideas.")
  expect tab.is_disabled("Add to the list")
}

test "a paste adds ideas and changes sizes, says so, and takes one Undo" {
  tab = start_with("A|3 B|5 C", 1)
  tab.click("Add ideas")
  tab.type("New ideas", "a | 3\nb")
  expect tab.is_visible("0 ideas, leaving out 2 repeats") and tab.is_disabled("Add to the list")
  tab.type("New ideas", "a | 3\nb | 1\nD\t4\nE")
  expect tab.is_visible("2 ideas (1 with a size), 1 size to change, leaving out 1 repeat")
  tab.click("Add to the list")
  expect tab.is_visible("Added 2 ideas and changed 1 size. Your answers all still stand.")
  expect entries(tab) == ["A 3 points", "B 1 point", "C", "D 4 points", "E"]
  tab.click("Undo")
  expect entries(tab) == ["A 3 points", "B 5 points", "C"] and tab.is_disabled("Undo")
}

test "a paste with no new idea doesn't count as adding ideas" {
  tab = add_to_settled_list()
  pick(tab, "B C")
  add_idea(tab, "d | 2")
  change_answer(tab, "“C” comes before “D”", "Withdraw this answer")
  expect places(tab) == ["1 A", "2 B", "3 C may fall to 4th"]
}

test "sizes can be pasted over a full list" {
  set_time_limit(2m)
  tab = start_with(List.filled_by(300, i => "#{i}").join(" "), 1)
  add_idea(tab, "#299\t8")
  expect tab.is_visible("Changed 1 size. Your answers all still stand.")
  expect unranked(tab).last() == "#299 8 points 1st–300th"
}

test "estimates that can't be used double no idea, and leave its size alone" {
  tab = start_with("Search|2 Export Tags", 3)
  pick(tab, "Search Search Export")
  tab.click("Add ideas")
  tab.paste("New ideas", "Search\t0.5\nTags\t?")
  expect tab.is_disabled("Add to the list")
  tab.paste("New ideas", "\nExport\t3")
  expect tab.texts(css(".found")) == [
    "0 ideas, 1 size to change, leaving out 2 repeats. Can't use 2 estimates, since a size is a whole number from 1 to 999.",
  ]
  tab.click("Add to the list")
  expect places(tab) == ["1 Search 2 points", "2 Export 3 points", "3 Tags"]
  expect asked(tab).is_empty() and unranked(tab).is_empty()
}

test "an ending that's no estimate, or a cell with a line break, makes another idea" {
  tab = open_tab("/")
  start_list(tab, "Search | 2\nExport")
  tab.click("Add ideas")
  tab.paste("New ideas", "Search\tXL\nExport\t2.0\n\"Dark mode\nfor phones\"\t5")
  expect tab.texts(css(".found")) == [
    "3 ideas (1 with a size), leaving out 1 repeat. Can't use 1 estimate, since a size is a whole number from 1 to 999.",
  ]
  tab.click("Add to the list")
  expect tab.texts(css(".entry")).map(on_one_line)
    == ["Search 2 points", "Export", "Search XL", `"Dark mode`, `for phones" 5 points`]
}
