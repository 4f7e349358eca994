// Places that stay pencilled in while new ideas are slotted into the order.
import test_tabs { BrowserTab }
import ./steps {
  add_idea, change_answer, copy_text, download_rows, pick, places, remove_idea, rename_idea,
  start_saved, start_with, unranked,
}

with test_tabs

const all_pencilled: List<Text> = [
  "1 A may fall to 2nd",
  "2 B may fall to 3rd",
  "3 C may fall to 4th",
]

// A, B and C are settled in that order, and then D is added.
fn add_to_settled_list() -> BrowserTab {
  tab = start_with("A B C", 3)
  pick(tab, "A A B")
  add_idea(tab, "D")
  tab
}

test "settled places stay in pencil, after a reload and in what's taken out" {
  tab = add_to_settled_list()
  if each(false, true) { tab.reload() }
  expect places(tab) == all_pencilled and unranked(tab) == ["D 1st–4th"]
  expect copy_text(tab)
    == "1. A (may fall to 2nd)\n2. B (may fall to 3rd)\n3. C (may fall to 4th)\n\nUnranked\n- D (1st–4th)"
  expect download_rows(tab)
    == ["1|A|may fall|1|2||", "2|B|may fall|2|3||", "3|C|may fall|3|4||", "|D|unranked|1|4||"]
}

test "a new idea that wins opens a place, and Undo and Redo bring the pencil back" {
  tab = add_to_settled_list()
  pick(tab, "D")
  expect places(tab) == ["1 A may fall to 2nd", "2 Still open", "3 B", "4 C"]
  expect unranked(tab) == ["D 1st–2nd"]
  tab.click("Undo")
  expect places(tab) == all_pencilled and unranked(tab) == ["D 1st–4th"]
  tab.click("Undo")
  expect places(tab) == ["1 A", "2 B", "3 C"]
  tab.click("Redo")
  expect places(tab) == all_pencilled
}

test "the pencil outlasts a second addition" {
  tab = add_to_settled_list()
  add_idea(tab, "E")
  expect places(tab) == ["1 A may fall to 3rd", "2 B may fall to 4th", "3 C may fall to 5th"]
  expect unranked(tab) == ["D 1st–5th", "E 1st–5th"]
}

test "withdrawing the order of two pencilled ideas unranks them both" {
  tab = add_to_settled_list()
  change_answer(tab, "“B” comes before “C”", "Withdraw this answer")
  expect places(tab) == ["1 A may fall to 2nd", "2 Still open", "3 Still open"]
  tab.click("Unranked (3)")
  expect unranked(tab) == ["D 1st–4th", "B 2nd–4th", "C 2nd–4th"]
}

test "ideas count as added since the latest addition at which a place was certain" {
  tab = add_to_settled_list()
  pick(tab, "B C")
  add_idea(tab, "E")
  change_answer(tab, "“C” comes before “D”", "Withdraw this answer")
  expect places(tab) == ["1 A may fall to 2nd", "2 B may fall to 3rd", "3 Still open"]
}

test "withdrawing an answer about the new idea brings the pencil back" {
  tab = add_to_settled_list()
  pick(tab, "D")
  change_answer(tab, "“D” comes before “B”", "Withdraw this answer")
  expect places(tab) == all_pencilled
}

test "pencilled places follow a revision" {
  tab = add_to_settled_list()
  change_answer(tab, "“B” comes before “C”", "Make them equal")
  expect places(tab) == ["1 A may fall to 2nd", "2 B C tied, and may fall to 3rd"]
}

test "only a place that could be in the top is pencilled in" {
  tab = start_saved("A B C", "A>B B>C", 2)
  add_idea(tab, "D")
  expect places(tab) == all_pencilled[..2] and unranked(tab) == ["D 1st–4th", "C 3rd–4th"]
  tab.click("One more place")
  expect places(tab) == all_pencilled
}

test "a paste with no new idea doesn't count as adding ideas" {
  tab = add_to_settled_list()
  pick(tab, "B C")
  add_idea(tab, "d | 2")
  change_answer(tab, "“C” comes before “D”", "Withdraw this answer")
  expect places(tab) == ["1 A", "2 B", "3 C may fall to 4th"]
}

test "removing or renaming an idea leaves the others pencilled in" {
  tab = start_saved("A B C", "C>B B>A", 3)
  add_idea(tab, "D\nE")
  (removed, left) = each(
    ("A", "1 C may fall to 3rd, 2 B may fall to 4th, 3 Still open"),
    ("B", "1 C may fall to 3rd, 2 A may fall to 4th, 3 Still open"),
    ("D", "1 C may fall to 2nd, 2 B may fall to 3rd, 3 A may fall to 4th"),
  )
  remove_idea(tab, removed)
  expect places(tab).join(", ") == left
  rename_idea(tab, "C", "Z")
  tab.click("Close")
  expect places(tab).join(", ") == left.replace("C", "Z")
}
