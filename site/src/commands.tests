// Which keys act, and from where. A key that answers needs a layout, so it runs in Chromium.
import test_tabs { css }
import ./steps { asked, eight, open_answers, open_idea, pick, places, question, start_with }

with test_tabs

test "the keys answer left, right and equal" {
  tab = start_with("A B C D", 4)
  (key, said) = each(
    ("left", "“A” comes before “B”."),
    ("right", "“B” comes before “A”."),
    ("=", "“A” is equal to “B”."),
  )
  tab.press(key)
  expect tab.texts(css(".news")) == [said]
}

test "the arrows still answer after a look at an unranked idea" {
  tab = start_with("A B C D", 4)
  open_idea(tab, "C")
  tab.press("escape")
  tab.press("left")
  expect asked(tab) == ["C", "D"]
}

test "the arrows answer from every button that has no use for them" {
  tab = start_with("A B C", 3)
  pick(tab, "A A")
  if each(false, true) { open_answers(tab) }
  tab.focus("Undo")
  for _ in 0..each(0..tab.count(css("button"))) { tab.press("tab") }

  if tab.count(css("button:focus:not([role=tab])")) == 0 { return }
  tab.press(each("left", "right"))
  expect tab.is_visible("Answers (3)")
}

test "the arrows still answer once Later is disabled under the focus" {
  tab = start_with("A B C", 3)
  tab.click("Later")
  tab.press("left")
  tab.press("left")
  expect question(tab) == "AB again" and tab.is_disabled("Later")
  tab.press("left")
  expect places(tab) == ["1 A", "2 B", "3 C"]
}

test "no key answers from inside a menu" {
  tab = start_with("A B C", 3)
  pick(tab, "A")
  open_answers(tab)
  tab.click(each("More", "Change: “A” comes before “B”"))
  if each(false, true) { tab.press("down") }
  tab.press(each("left", "right", "="))
  expect tab.is_visible("Answers (1)")
}

test "keys in the capacity's field answer nothing" {
  tab = start_with("A B", 1)
  tab.press_in("Release capacity", each("left", "right", "="))
  expect asked(tab) == ["A", "B"]
}

test "L puts nothing off from a field, a menu or a dialog" {
  tab = start_with(eight, 8)
  if each(true, false) {
    tab.focus("Release capacity")
  } else {
    tab.click(each("More", "Add ideas"))
  }

  tab.press("l")
  tab.press("escape")
  expect question(tab) == "AB"
}
