// The question has to be on the screen. These need a layout, so they run in Chromium.
import test_tabs { BrowserTab, css }
import ./steps { asked, open_answers, sixteen, start_with }

with test_tabs

// Whether all of each match is in a window of this height.
fn is_in_view(tab: BrowserTab, target: Str, height: Int) -> Bool {
  tab.bounding_boxes(target).all(it => it.y >= 0.0 and it.y + it.height <= F64(height))
}

// Scrolls the page until the target's top is this far down the window.
fn scroll_until(tab: BrowserTab, target: Str, y: F64) {
  tab.scroll_by(css("html"), 0.0, tab.bounding_box(target).y - y)
  expect (tab.bounding_box(target).y - y).abs() <= 1.0
}

test "an arrow in the table of answers shows the question, and only the next one answers it" {
  tab = start_with(sixteen, 16)
  tab.resize(960, 700)
  for _ in 0..20 { tab.press("left") }

  open_answers(tab)
  scroll_until(tab, css("table"), 0.0)
  tab.click(css("tbody tr:first-child td:first-child"))
  tab.press("right")
  expect tab.is_visible("Answers (20)")
  expect asked(tab) == ["D", "E"] and is_in_view(tab, css(".idea"), 700)
  tab.press("right")
  expect tab.is_visible("Answers (21)")
}

test "a key shows a question that has been scrolled away, and does nothing else" {
  tab = start_with(sixteen, 16)
  tab.resize(1280, 700)
  scroll_until(tab, css(".left .idea"), -100.0)
  tab.press(each("left", "right", "=", "l"))
  expect tab.is_visible("Answers (0)")
  expect asked(tab) == ["A", "B"] and is_in_view(tab, css(".idea"), 700)
}
