import test_tabs { BoundingBox, css, open_tab }
import ../steps { asked, open_answers, open_idea, pick, start_saved, start_with }

with test_tabs

test "each answer is reported, with the pairs that it settles" {
  tab = start_with("A B C D", 4)
  expect asked(tab) == ["A", "B"] and tab.is_visible("4 left in the race for 1st")
  pick(tab, "B")
  expect tab.texts(css(".news")) == ["“B” comes before “A”."]
  expect tab.count(css(".runners i")) == 3
  tab.click("They're equal")
  expect tab.texts(css(".news")) == ["“C” is equal to “D”."]
  pick(tab, "B")
  expect tab.texts(css(".news")) == ["“B” comes before “C”, which settles 1 more pair."]
  expect asked(tab) == ["A", "C"] and tab.is_visible("3 left in the race for 2nd")
}

test "the keys answer left, right and equal" {
  tab = start_with("A B C D", 4)
  (key, said) = each(
    ("left", "“A” comes before “B”."),
    ("right", "“B” comes before “A”."),
    ("=", "“A” is equal to “B”."),
  )
  tab.press(key)
  expect tab.texts(css(".news")) == [said]
}

test "a held key and a double click each answer just once" {
  tab = start_with("A B C D E F", 3)
  tab.key_down("left")
  tab.key_repeat("left")
  tab.key_up("left")
  expect asked(tab) == ["C", "D"]
  tab.double_click(css(".pick.left"))
  expect asked(tab) == ["E", "F"]
}

test "Undo asks the question again, and Redo brings the answer back" {
  tab = start_with("A B C D", 4)
  pick(tab, "B D")
  tab.click("Undo")
  expect asked(tab) == ["C", "D"] and not tab.has_text(css(".news"), "“D”")
  tab.press("ctrl+z")
  expect asked(tab) == ["A", "B"]
  tab.click("Redo")
  tab.press("ctrl+shift+z")
  expect asked(tab) == ["B", "D"] and tab.is_disabled("Redo")
}

test "two tabs share the work, and neither can undo the other's" {
  tab = start_with("A B C D", 4)
  other = open_tab("/")
  pick(tab, "B")
  pick(other, "D")
  expect asked(tab) == ["B", "D"] and tab.is_disabled("Undo")
}

test "an answer that can't be saved still counts, and the person is told" {
  tab = start_with("A B C", 3)
  tab.set_storage_full(true)
  pick(tab, "A")
  expect asked(tab) == ["A", "C"]
    and tab.is_visible("Your changes couldn't be saved on this device.")
}

test "the arrows still answer after a look at an unranked idea" {
  tab = start_with("A B C D", 4)
  open_idea(tab, "C")
  tab.press("escape")
  tab.press("left")
  expect asked(tab) == ["C", "D"]
}

test "the arrows answer from every button that has no use for them" {
  tab = start_with("A B C", 3)
  pick(tab, "A A")
  if each(false, true) { open_answers(tab) }
  tab.focus("Undo")
  for _ in 0..each(0..tab.count(css("button"))) { tab.press("tab") }

  if tab.count(css("button:focus:not([role=tab])")) == 0 { return }
  tab.press(each("left", "right"))
  expect tab.is_visible("Answers (3)")
}

test "no key answers from inside a menu" {
  tab = start_with("A B C", 3)
  pick(tab, "A")
  open_answers(tab)
  tab.click(each("More", "Change: “A” comes before “B”"))
  if each(false, true) { tab.press("down") }
  tab.press(each("left", "right", "="))
  expect tab.is_visible("Answers (1)")
}

fn is_inside(inner: BoundingBox, outer: BoundingBox) -> Bool {
  outer.x <= inner.x
    and inner.x + inner.width <= outer.x + outer.width
    and outer.y <= inner.y
    and inner.y + inner.height <= outer.y + outer.height
}

test "Later and Equal stay where they are whatever the titles, and each title shows in full" {
  set_time_limit(2m)
  long = each("Export-it-all-".repeat(9), "Supercalifragilistic".repeat(30))
  tab = start_saved("{long} B C D E {long}2 Y Z", "Y>Z", 8)
  (width, height) = each((1280, 1000), (960, 700), (560, 700), (375, 667), (320, 568))
  tab.resize(width, height)
  tab.set_reduced_motion(true)
  tab.scroll_by(css("html"), 0.0, each(0.0, 120.0))
  controls = tab.bounding_boxes(css(".later, .equal"))
  for key in ["l", "l", "right", "=", "l", "left", "left", "left"] {
    tab.press(key)
    expect tab.bounding_boxes(css(".later, .equal")) == controls
    for side in ["left", "right"] {
      (title, card) = (css(".{side} .idea"), css(".pick.{side}"))
      expect is_inside(tab.bounding_box(title), tab.bounding_box(card))
      expect not tab.overflows_horizontally(title)
    }
  }
}

test "Later stays where it is when a scrolled page loses the long title that made it scroll" {
  tab = start_with("{"Export-it-all-".repeat(12)} B C D", 4)
  tab.resize(1280, 900)
  tab.scroll_by(css("html"), 0.0, 120.0)
  later = tab.bounding_box("Later")
  tab.press("l")
  expect later.y < 100.0 and asked(tab) == ["C", "D"] and tab.bounding_box("Later") == later
}
