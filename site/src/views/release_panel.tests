import test_tabs { BrowserTab, css, open_tab }
import ../steps {
  add_idea, answer_in_order, answers_listed, asked, change_answer, entries, marked, on_one_line,
  pick, places, remove_idea, set_capacity, set_size, start_with, unranked, unranked_titles,
}

with test_tabs

fn total(tab: BrowserTab) -> Text { tab.texts(css(".total")).join("") }

fn tally(tab: BrowserTab) -> Text { tab.texts(css(".tally div")).map(on_one_line).join(", ") }

test "anything but a capacity is refused, at the start and later" {
  (is_started, typed) = (each(false, true), each("0", "100000", "-5", "2.5", "lots"))
  tab = open_tab("/")
  tab.type("Paste your ideas", "A\nB")
  if is_started { tab.click("Start comparing") }
  tab.type("Release capacity", typed)
  tab.press("enter")
  expect tab.is_visible("Use a whole number from 1 to 99,999.") and total(tab) == ""
  expect tab.is_disabled(if is_started { "Set the capacity" } else { "Start comparing" })
}

test "the marks follow each answer" {
  tab = start_with("A|3 B|5 C|8 D|2", 1, capacity: "10")
  pick(tab, "A C")
  expect marked(tab, "May fit") == "A B C D" and total(tab) == "0 of 10 points"
  pick(tab, "A")
  expect places(tab) == ["1 A 3 points Fits"] and total(tab) == "3 of 10 points"
  expect marked(tab, "May fit") == "B" and marked(tab, "Won't fit") == "C D"
  expect tally(tab) == "Fits 1, May fit 1, Won't fit 2, Too big 0, No size 0"
}

test "ideas that are too big or have no size are passed over, and a mark gives no place" {
  tab = start_with("A|20 B C|4 D|6", 4, capacity: "10")
  marks: List<Text> = ["A 20 points Too big", "B No size", "C 4 points Fits", "D 6 points Fits"]
  expect entries(tab) == marks and unranked_titles(tab).size == 4
  expect tally(tab) == "Fits 2, May fit 0, Won't fit 0, Too big 1, No size 1"
  answer_in_order(tab)
  expect entries(tab) == marks and unranked_titles(tab).is_empty()
  set_size(tab, "B", "1")
  expect marked(tab, "Fits") == "B C" and marked(tab, "Won't fit") == "D"
  expect total(tab) == "5 of 10 points"
  set_capacity(tab, "20")
  expect marked(tab, "Fits") == "A" and marked(tab, "Won't fit") == "B C D"
}

test "the capacity is saved, shared and undone, and its field follows" {
  tab = start_with("A|999 B|5", 1)
  other = open_tab("/")
  set_capacity(tab, "99,999")
  expect total(other) == "1,004 of 99,999 points" and other.value("Release capacity") == "99999"
  tab.click("Clear the capacity")
  expect entries(other) == ["A 999 points", "B 5 points"] and tab.value("Release capacity") == ""
  tab.click("Undo")
  expect tab.value("Release capacity") == "99999"
  tab.reload()
  expect marked(tab, "Fits") == "A B"
}

// A is settled in 1st and fits, and only B may fit.
fn settle_top() -> BrowserTab {
  tab = start_with("A|3 B|5 C|8 D|2", 1, capacity: "10")
  pick(tab, "A C A")
  tab
}

fn decide_release() -> BrowserTab {
  tab = settle_top()
  answer_in_order(tab)
  tab
}

const decided: List<Text> = [
  "1 A 3 points Fits",
  "2 B 5 points Fits",
  "3 C 8 points Won't fit",
  "4 D 2 points Won't fit",
]

test "the questions go on past the top, and say why, until nothing may fit" {
  tab = settle_top()
  expect asked(tab).has("B") and tab.texts(css(".race p")) == ["Deciding the release: 1 may fit"]
  expect tab.count(css(".finish")) == 0 and tab.texts(css(".out h3")) == ["Out of the top 1"]
  answer_in_order(tab)
  if each(false, true) { tab.reload() }
  expect places(tab) == decided and total(tab) == "8 of 10 points"
  expect tab.is_visible("The release holds 2 ideas, with 8 of 10 points.")
}

test "clearing the capacity stops those questions, and leaves the sizes" {
  tab = settle_top()
  tab.click("Clear the capacity")
  expect asked(tab).is_empty() and tab.texts(css(".finish h2")) == ["A"]
  expect entries(tab) == ["A 3 points", "B 5 points", "C 8 points", "D 2 points"]
  expect tab.is_visible("Out of the top 1, so no longer asked about")
}

test "the marks follow a revision, and equal ideas go in together" {
  tab = decide_release()
  change_answer(tab, "“B” comes before “C”", "Make them equal")
  expect marked(tab, "Fits") == "A"
  set_capacity(tab, "15")
  expect marked(tab, "Fits") == "A"
  set_capacity(tab, "16")
  expect marked(tab, "Fits") == "A B C" and marked(tab, "Won't fit") == "D"
  expect total(tab) == "16 of 16 points"
}

test "the marks follow a removal" {
  tab = decide_release()
  remove_idea(tab, "C")
  expect marked(tab, "Fits") == "A B D" and total(tab) == "10 of 10 points"
}

test "the marks follow a withdrawal" {
  tab = decide_release()
  change_answer(tab, "“B” comes before “C”", "Withdraw this answer")
  tab.click("Unranked (3)")
  expect marked(tab, "May fit") == "B" and total(tab) == "3 of 10 points" and asked(tab).has("B")
}

test "the marks follow a paste, which one Undo takes back" {
  tab = decide_release()
  before = answers_listed(tab)
  add_idea(tab, "b | 1\nE | 4")
  expect entries(tab).size == 5 and answers_listed(tab) == before
  expect places(tab) == ["1 A 3 points Fits may fall to 2nd"]
  expect unranked(tab).has("B 1 point Fits 2nd–3rd") and total(tab) == "4 of 10 points"
  expect marked(tab, "Won't fit") == "C D" and marked(tab, "May fit") == "E"
  tab.click("Undo")
  expect places(tab) == decided and total(tab) == "8 of 10 points" and asked(tab).is_empty()
}

test "in a narrow window, a long title wraps and the capacity's field keeps clear of its button" {
  tab = start_with("{"Long".repeat(20)}|999 B|999", 1, capacity: "99999")
  tab.resize(each(340, 940), 800)
  for (left, right) in [
    ("li:first-child .title", "li:first-child .track"),
    (".release input", ".release button:disabled"),
  ] {
    expect not tab.bounding_box(css(left)).overlaps(tab.bounding_box(css(right)))
  }
}
