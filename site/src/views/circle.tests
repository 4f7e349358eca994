import test_tabs { BrowserTab, css, open_tab }
import ../steps {
  answers_listed, asked, change_answer, compare_with, on_one_line, open_idea, pick, places,
  start_saved, start_with,
}

with test_tabs

fn links(tab: BrowserTab) -> List<Text> { tab.texts(css(".said")).map(on_one_line) }

// A, C and B are put in that order, and then B is put before A.
fn make_circle() -> BrowserTab {
  tab = start_with("A B C", 3)
  pick(tab, "A A C")
  change_answer(tab, "“A” comes before “B”", "Put “B” first")
  tab
}

// A comes before D directly, by way of B, and by way of C. Then D is put before A.
fn make_two_circles() -> BrowserTab {
  tab = start_saved("A B C D", "A>D A>B B>D A>C D=C", 1)
  change_answer(tab, "“A” comes before “D”", "Put “D” first")
  tab
}

test "a revision that makes no circle takes effect at once" {
  tab = start_with("A B C", 3)
  pick(tab, "A A C")
  change_answer(tab, "“C” comes before “B”", "Make them equal")
  expect places(tab) == ["1 A", "2 B C tied"] and links(tab).is_empty()
  (winner, loser) = each(("B", "C"), ("C", "B"))
  change_answer(tab, "“C” is equal to “B”", "Put “{winner}” first")
  expect places(tab) == ["1 A", "2 {winner}", "3 {loser}"]
}

test "a circle is listed, and drawn clockwise in the same order" {
  tab = make_circle()
  expect links(tab) == ["B comes before A Your new answer", "A comes before C", "C comes before B"]
  expect tab.texts(css(".stop")) == ["B", "A", "C"] and tab.count(css(".arrow")) == 3
  expect tab.attribute(css(".stop", text: "A"), "style") == "left: 79.4%; top: 67%;"
  expect tab.attribute(css(".arc.new > path"), "d") == "M 50 16 A 34 34 0 0 1 79.4 67"
  tab.hover("Drop: “C” comes before “B”")
  expect tab.texts(css(".arc.cut text")) == ["3"]
}

test "the drawing has titles for up to six ideas, and only dots for more" {
  (list, said, last, size, titles) = each(
    ("A B C D E F", "A>B B>C C>D D>E E>F", "F", 6, "FABCDE"),
    ("A B C D E F G", "A>B B>C C>D D>E E>F F>G", "G", 7, ""),
  )
  tab = start_saved(list, said, 1)
  open_idea(tab, last)
  compare_with(tab, "A")
  tab.click("It should be the other way round")
  expect links(tab).size == size and tab.count(css(".stop")) == size
  expect tab.texts(css(".stop span")).join("") == titles
}

test "dropping a link lets the new answer in, and one Undo takes back both" {
  tab = make_circle()
  tab.click("Drop: “A” comes before “C”")
  expect places(tab) == ["1 C", "2 B", "3 A"]
  expect answers_listed(tab) == ["B comes before A", "C comes before B"]
  tab.click("Undo")
  expect places(tab) == ["1 A", "2 C", "3 B"]
}

test "a second circle is shown once the first is broken" {
  tab = make_two_circles()
  tab.double_click("Drop: “A” comes before “B”")
  expect tab.is_visible("There's another circle") and tab.count(css(".level")) == 1
  expect links(tab) == ["D comes before A Your new answer", "A comes before C", "C is equal to D"]
  tab.click("Drop: “C” is equal to “D”")
  expect places(tab) == ["1 B", "2 D", "3 A", "4 C"]
}

test "giving up halfway brings back the link that was already dropped" {
  tab = make_two_circles()
  tab.click("Drop: “A” comes before “B”")
  match each(0, 1, 2) {
    0 => tab.press("escape")
    1 => tab.click("Leave everything as it was")
    else => tab.click("Drop: “D” comes before “A”")
  }

  expect answers_listed(tab) == [
    "D is equal to C", "A comes before C", "B comes before D", "A comes before B",
    "A comes before D",
  ]
}

test "dropping a new tie gives up, though the circle shows it turned round" {
  tab = start_saved("A B C", "A>B A>C C>B", 3)
  change_answer(tab, "“A” comes before “B”", "Make them equal")
  tab.click("Drop: “B” is equal to “A”")
  expect links(tab).is_empty() and answers_listed(tab).last() == "A comes before B"
}

test "the keys answer nothing while a circle is showing" {
  tab = start_saved("A B C D", "A>B A>C C>B", 4)
  before = asked(tab)
  change_answer(tab, "“A” comes before “B”", "Make them equal")
  tab.press("left")
  tab.press("escape")
  expect asked(tab) == before and answers_listed(tab).size == 3
}

test "a circle is put away if another tab changes the answers" {
  tab = make_circle()
  change_answer(open_tab("/"), "“C” comes before “B”", "Put “B” first")
  expect links(tab).is_empty() and places(tab) == ["1 A", "2 B", "3 C"]
}

test "a circle's drawing is in view however long it is, and wherever its list is scrolled to" {
  set_time_limit(2m)
  size = each(3, 15, 60)
  titles = List.filled_by(Size(size), i => "#{(i + 1).zero_pad(2)}")
  chain = List.filled_by(Size(size - 1), i => "{titles[i]}>{titles[i + 1]}")
  last = titles[size - 1]
  tab = start_saved(titles.join(" "), "{chain.join(" ")} #01>{last}", 1)
  change_answer(tab, "“#01” comes before “{last}”", "Put “{last}” first")
  if each(false, true) { tab.hover(css(".choices li:last-child")) }
  (ring, frame) = (tab.bounding_box(css(".ring")), tab.bounding_box(css("dialog")))
  expect frame.y <= ring.y and ring.y + ring.height <= frame.y + frame.height
}

test "the drawing never slides over the links, however narrow the window" {
  tab = make_circle()
  tab.resize(each(360, 640, 768), 480)
  tab.hover("Leave everything as it was")
  expect not tab.bounding_box(css(".ring")).overlaps(tab.bounding_box(css(".choices ol")))
}
