import test_tabs { BoundingBox, css, open_tab, wait }
import ../steps { asked, pick, question, start_list, start_saved, start_with }

with test_tabs

test "each answer is reported, with the pairs that it settles" {
  tab = start_with("A B C D", 4)
  expect asked(tab) == ["A", "B"] and tab.is_visible("4 left in the race for 1st")
  pick(tab, "B")
  expect tab.texts(css(".news")) == ["“B” comes before “A”."]
  expect tab.count(css(".runners i")) == 3
  tab.click("They're equal")
  expect tab.texts(css(".news")) == ["“C” is equal to “D”."]
  pick(tab, "B")
  expect tab.texts(css(".news")) == ["“B” comes before “C”, which settles 1 more pair."]
  expect asked(tab) == ["A", "C"] and tab.is_visible("3 left in the race for 2nd")
}

fn is_inside(inner: BoundingBox, outer: BoundingBox) -> Bool {
  outer.x <= inner.x
    and inner.x + inner.width <= outer.x + outer.width
    and outer.y <= inner.y
    and inner.y + inner.height <= outer.y + outer.height
}

test "Later and Equal stay where they are whatever the titles, and each title shows in full" {
  set_time_limit(2m)
  long = each("Export-it-all-".repeat(9), "Supercalifragilistic".repeat(30))
  tab = start_saved("{long} B C D E {long}2 Y Z", "Y>Z", 8)
  (width, height) = each((1280, 1000), (960, 700), (560, 700), (375, 667), (320, 568))
  tab.resize(width, height)
  tab.set_reduced_motion(true)
  tab.scroll_by(css("html"), 0.0, each(0.0, 120.0))
  controls = tab.bounding_boxes(css(".later, .equal"))
  for key in ["l", "l", "right", "=", "l", "left", "left", "left"] {
    tab.press(key)
    expect tab.bounding_boxes(css(".later, .equal")) == controls
    for side in ["left", "right"] {
      (title, card) = (css(".{side} .idea"), css(".pick.{side}"))
      expect is_inside(tab.bounding_box(title), tab.bounding_box(card))
      expect not tab.overflows_horizontally(title)
    }
  }
}

test "Later stays where it is when a scrolled page loses the long title that made it scroll" {
  tab = start_with("{"Export-it-all-".repeat(12)} B C D", 4)
  tab.resize(1280, 900)
  tab.scroll_by(css("html"), 0.0, 120.0)
  later = tab.bounding_box("Later")
  tab.press("l")
  expect later.y < 100.0 and asked(tab) == ["C", "D"] and tab.bounding_box("Later") == later
}

test "Later is within reach on a small phone, and nothing moves when a pair comes back" {
  tab = start_with("A B C", 3)
  tab.resize(360, 640)
  (later, card) = (tab.bounding_box("Later"), tab.bounding_box(css(".pick.left")))
  expect later.height >= 44.0 and later.width >= 300.0 and later.y + later.height <= 640.0
  expect not later.overlaps(tab.bounding_box("They're equal"))
  for _ in 0..3 { tab.press("l") }

  expect question(tab) == "AB again" and not tab.overflows_horizontally(css("html"))
  expect tab.bounding_box("Later") == later and tab.bounding_box(css(".pick.left")) == card
}

test "a second click where Later was puts off a pair with a long title too" {
  story = "As a team lead I want to export every timesheet for a month to PDF so that I can send it to finance without any retyping"
  tab = open_tab("/")
  (width, height) = each((1280, 800), (960, 700), (375, 667))
  tab.resize(width, height)
  start_list(tab, "Dark mode\nWork offline\n{story}\nCalendar sync", top: 4)
  later = tab.bounding_box("Later")
  tab.point_at("Later", later.width / 3.0, later.height / 2.0)
  tab.pointer_down()
  tab.pointer_up()
  expect asked(tab) == [story, "Calendar sync"]
  wait(2s)
  tab.pointer_down()
  tab.pointer_up()
  expect tab.is_visible("Answers (0)") and asked(tab) != [story, "Calendar sync"]
}
