import test_tabs { css, open_tab }
import ../steps {
  add_idea, answer_in_order, answers_listed, asked, compare_with, open_idea, pick, places,
  remove_idea, rename_idea, start_list, start_saved, start_with,
}

with test_tabs

test "an idea's sheet explains its order against any other" {
  tab = start_saved("Ant Bee Cat Dog", "Ant>Bee Cat=Bee Ant>Dog", 1)
  open_idea(tab, "Cat")
  expect tab.is_visible("Could come 2nd–3rd")
    and tab.texts(css(".own p")) == ["Cat is equal to Bee"]
  compare_with(tab, "an")
  expect tab.texts(css(".why p")) == [
    "“Ant” comes before “Cat”, because you said:",
    "Ant comes before Bee",
    "Bee is equal to Cat",
  ]
  compare_with(tab, "b")
  expect tab.texts(css(".verdict")) == ["“Cat” is equal to “Bee”, because you said:"]
  compare_with(tab, "d")
  expect tab.texts(css(".why p")) == ["Your answers don't put these two in order."]
}

test "Enter takes the first match, even over a title that's typed in full" {
  tab = open_tab("/")
  start_list(tab, "Search filters\nSearch\nTags")
  open_idea(tab, "Tags")
  compare_with(tab, "Search")
  expect tab.value("How does it compare with…") == "Search filters"
}

test "disagreeing with an order that was worked out shows its circle" {
  tab = start_saved("A B C", "A>B B>C", 3)
  open_idea(tab, "C")
  compare_with(tab, "A")
  tab.click("It should be the other way round")
  tab.click("Drop: “B” comes before “C”")
  expect tab.is_visible("Settled in 1st") and tab.is_visible("Now “C” comes before “A”.")
  tab.click("Close")
  expect places(tab) == ["1 C", "2 A", "3 B"]
}

test "an idea's sheet shows its mark, which follows its size" {
  tab = start_with("A|3 B|5 C|8 D|2", 1, capacity: "10")
  answer_in_order(tab)
  open_idea(tab, "C")
  expect tab.texts(css("dialog .mark")) == ["Won't fit"]
  tab.type("Size in points", "2")
  tab.press("enter")
  expect tab.texts(css("dialog .mark")) == ["Fits"]
}

test "an idea can be renamed, but not to a blank or to another's title" {
  tab = start_saved("A B", "B>A", 2)
  open_idea(tab, "A")
  tab.type("Title", each("  ", "\u{200d}", "\u{200e}"))
  expect tab.is_disabled("Rename")
  tab.type("Title", " b")
  expect tab.is_disabled("Rename") and tab.is_visible("Another idea has that title.")
  tab.type("Title", "a")
  tab.click("Rename")
  tab.click("Close")
  expect places(tab) == ["1 B", "2 a"]
}

test "removing an idea keeps the others in order, and can be undone" {
  tab = start_saved("A B C", "C>B B>A", 3)
  remove_idea(tab, "B")
  expect places(tab) == ["1 C", "2 A"] and asked(tab).is_empty()
  expect answers_listed(tab) == ["C comes before (through a removed idea) A"]
  expect tab.texts(css(".board dd")) == ["0 pairs", "1 pair"]
  tab.click("Undo")
  expect places(tab) == ["1 C", "2 B", "3 A"]
}

test "a removal is reported, and a kept answer may follow from the others" {
  tab = start_with("A B C D", 4)
  pick(tab, "A C A B")
  remove_idea(tab, "C")
  expect tab.is_visible("Removed “C”.") and places(tab) == ["1 A", "2 B", "3 D"]
  expect tab.count(css(".settled")) == 3
  expect answers_listed(tab) == [
    "B comes before (through a removed idea) D",
    "A comes before (through a removed idea) D",
    "A comes before B",
  ]
  expect tab.texts(css(".board dd")) == ["1 pair", "2 pairs"]
}

test "removing every idea leads back to the first screen, and can be undone" {
  tab = start_saved("A B", "A>B", 2)
  for title in ["B", "A"] { remove_idea(tab, title) }

  expect tab.is_visible("Paste your ideas")
  tab.click("Undo the last removal")
  tab.click("Undo")
  expect places(tab) == ["1 A", "2 B"]
}

test "the sheet closes if another tab changes the list" {
  tab = start_saved("A B C", "A>B B>C", 3)
  open_idea(tab, "C")
  other = open_tab("/")
  remove_idea(other, "A")
  expect not tab.is_visible("Remove this idea") and places(tab) == ["1 B", "2 C"]
}

test "the keys can't undo the idea whose sheet is open, or answer behind it" {
  tab = start_saved("A B", "A>B", 2)
  add_idea(tab, "C")
  open_idea(tab, "C")
  tab.press(each("ctrl+z", "left"))
  tab.click("Close")
  expect tab.texts(css("[role=tab]")) == ["Unranked (1)", "Answers (1)"]
}

test "an order that was kept from a removed idea isn't given as her own answer" {
  tab = start_saved("A B C", "A>B B>C", 3)
  remove_idea(tab, "B")
  open_idea(tab, "A")
  compare_with(tab, "C")
  expect tab.texts(css(".why li p")) == ["A comes before (through a removed idea) C"]
}

test "wherever answers are listed, they read as they do in the table" {
  tab = start_saved("A B C D", each("A>B B>C C>D", "A=B B=C C>D"), 3)
  remove_idea(tab, "B")
  listed = answers_listed(tab).sorted()
  open_idea(tab, "C")
  expect tab.texts(css(".own li p")).sorted() == listed
  tab.click("Close")
  open_idea(tab, "A")
  compare_with(tab, "D")
  expect tab.texts(css(".why li p")) == listed
  tab.click("It should be the other way round")
  expect tab.texts(css("li:not(.new) > .said")) == listed
}

test "a title that's typed on the sheet keeps an ending that looks like an estimate" {
  tab = start_saved("A B", "A>B", 2)
  title = each("A | 0.5", "A | ?", "A | 5")
  rename_idea(tab, "A", title)
  tab.reload()
  expect places(tab) == ["1 {title}", "2 B"]
}
