// Presses that weren't meant. Keys that come while the question is hidden are in sight.tests.
import test_tabs { css }
import ./steps { asked, eight, question, start_with }

with test_tabs

test "a held key and a double click each answer just once" {
  tab = start_with("A B C D E F", 3)
  tab.key_down("left")
  tab.key_repeat("left")
  tab.key_up("left")
  expect asked(tab) == ["C", "D"]
  tab.double_click(css(".pick.left"))
  expect asked(tab) == ["E", "F"]
}

test "a held key and a double click each put off just one pair" {
  tab = start_with(eight, 8)
  if each(true, false) {
    key = each("l", "enter")
    tab.focus("Later")
    tab.key_down(key)
    tab.key_repeat(key)
    tab.key_up(key)
  } else {
    tab.double_click("Later")
  }

  expect question(tab) == "CD"
}
