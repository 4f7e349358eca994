// The question has to be on the screen. These need a layout, so they run in Chromium.
import test_tabs { BrowserTab, css, open_tab, wait }
import ./steps { answer_next, asked, open_answers, sixteen, start_saved, start_with }

with test_tabs

// Whether all of each match is in a window of this height.
fn is_in_view(tab: BrowserTab, target: Str, height: Int) -> Bool {
  tab.bounding_boxes(target).all(it => it.y >= 0.0 and it.y + it.height <= F64(height))
}

// Scrolls the page until the target's top is this far down the window.
fn scroll_until(tab: BrowserTab, target: Str, y: F64) {
  tab.scroll_by(css("html"), 0.0, tab.bounding_box(target).y - y)
  expect (tab.bounding_box(target).y - y).abs() <= 1.0
}

test "an arrow in the table of answers shows the question, and only the next one answers it" {
  tab = start_with(sixteen, 16)
  tab.resize(960, 700)
  answer_next(tab, 20)
  open_answers(tab)
  scroll_until(tab, css("table"), 0.0)
  tab.click(css("tbody tr:first-child td:first-child"))
  tab.press("right")
  expect tab.is_visible("Answers (20)")
  expect asked(tab) == ["D", "E"] and is_in_view(tab, css(".idea"), 700)
  tab.press("right")
  expect tab.is_visible("Answers (21)")
}

test "a key shows a question that has been scrolled away, and does nothing else" {
  tab = start_with(sixteen, 16)
  tab.resize(1280, 700)
  scroll_until(tab, css(".left .idea"), -100.0)
  tab.press(each("left", "right", "=", "l"))
  expect tab.is_visible("Answers (0)")
  expect asked(tab) == ["A", "B"] and is_in_view(tab, css(".idea"), 700)
}

// Where the focus is, and a key that answers or puts off the question from there.
fn each_key() -> (Text, Text) {
  match each(0..3) {
    0 => (css(".title", text: "P"), each("left", "right", "=", "l"))
    1 => (css("[role=tab]:first-child"), each("=", "l"))
    else => (css(each(".pick.left", ".equal", ".pick.right", ".later")), each("enter", "space"))
  }
}

test "no key acts on a question that's out of sight, whatever has the focus" {
  set_time_limit(2m)
  tab = start_with(sixteen, 16)
  tab.resize(1280, 500)
  (focus, key) = each_key()
  tab.focus(focus)
  scroll_until(tab, css(".left .idea"), -100.0)
  tab.press(key)
  expect tab.is_visible("Answers (0)")
  expect asked(tab) == ["A", "B"] and is_in_view(tab, css(".idea"), 500)
  tab.press(key)
  expect asked(tab) == ["C", "D"]
}

// How much of the more visible title is in a window of this height.
fn pixels_showing(tab: BrowserTab, height: Int) -> F64 {
  tab.bounding_boxes(css(".idea"))
      .map(it => min(it.y + it.height, F64(height)) - max(it.y, 0.0))
      .max()
    else panic("there's no question")
}

test "a key answers if either title can be read, however long they are and wherever the page is" {
  set_time_limit(2m)
  long = "Supercalifragilistic".repeat(20)
  tab = start_saved(each("X Y", "{long} Y", "X {long}") + " {sixteen}", "O>P", 16)
  (width, height) = each((1280, 700), (375, 667), (640, 200))
  tab.resize(width, height)

  // The titles go from below the window or inside it to above it.
  for distance in [0.0, 150.0, 250.0, 350.0, 600.0, 1500.0] {
    tab.scroll_by(css("html"), 0.0, -9999.0)
    tab.scroll_by(css("html"), 0.0, distance)
    showing = pixels_showing(tab, height)
    tab.press("left")
    if tab.is_visible("Answers (2)") {
      expect showing > 0.0
      tab.press("ctrl+z")
    } else {
      expect showing < 16.0 and pixels_showing(tab, height) >= 16.0
    }
  }
}

const whole_question = ".idea, .equal, .later"

test "on a phone, starting a list shows all of its first question" {
  (width, height) = each((375, 667), (390, 844))
  tab = open_tab("/")
  tab.resize(width, height)
  if each(true, false) {
    tab.tap("Try a sample list")
  } else {
    tab.paste("Paste your ideas", "A\nB\nC\nD\nE\nF\nG\nH")
  }

  tab.tap("Start comparing")
  expect is_in_view(tab, css(whole_question), height)
}

test "a first title that's taller than the window starts in view, with Equal and Later" {
  long = "Supercalifragilistic".repeat(40)
  tab = open_tab("/")
  tab.resize(375, 667)
  tab.paste("Paste your ideas", each("{long}\nB", "A\n{long}"))
  tab.tap("Start comparing")
  expect is_in_view(tab, css(".equal, .later"), 667)
  expect tab.bounding_boxes(css(".idea")).all(it => 0.0 <= it.y <= 600.0)
}

test "however a list takes the form's place, and in any window, its question is in view" {
  set_time_limit(2m)
  (width, height) = each((320, 568), (667, 375), (1280, 400), (640, 200))
  tab = open_tab("/")
  tab.resize(width, height)
  tab.paste("Paste your ideas", sixteen.replace(" ", "\n"))
  tab.focus("How many top places matter?")
  tab.scroll_by(css("html"), 0.0, 9999.0)
  list = `{"titles":["A","B","C","D","E","F","G","H"],"answers":[],"top":8}`
  match each(0..4) {
    0 => tab.click("Start comparing")
    1 => tab.press("enter")
    // It's started in another tab, or put back after a crash.
    2 => tab.store(:local, "backlog", list)
    else => tab.store(:unsent, "spare", list)
  }

  wait(1s)
  expect asked(tab) == ["A", "B"] and is_in_view(tab, css(".idea"), height)
}
