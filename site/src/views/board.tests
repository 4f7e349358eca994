import test_tabs { css }
import ../steps { asked, pick, places, start_with, unranked_titles }

with test_tabs

test "places start open, are pencilled in, and are then settled" {
  tab = start_with("A B C D", 2)
  expect places(tab) == ["1 Still open", "2 Still open"] and tab.is_visible("0 of 2 settled")
  pick(tab, "B")
  expect places(tab) == ["1 B may fall to 3rd", "2 A may fall to 4th"]
    and unranked_titles(tab) == ["C", "D"]
  pick(tab, "D D")
  expect places(tab) == ["1 D", "2 B may fall to 3rd"] and tab.is_visible("1 of 2 settled")
  expect tab.texts(css(".running .title")) == ["C"] and tab.texts(css(".out .title")) == ["A"]
  expect tab.texts(css(".range")) == ["2nd–4th", "3rd–4th"]
  pick(tab, "B")
  expect places(tab) == ["1 D", "2 B"] and tab.is_visible("2 of 2 settled")
  expect tab.attribute(css("progress"), "value") == "2"
    and tab.attribute(css("progress"), "max") == "2"
  expect asked(tab).is_empty() and unranked_titles(tab) == ["A", "C"]
  expect tab.texts(css(".board dd")) == ["4 pairs", "1 pair"]
}

test "a bar spans the places that its idea could take, and a tick ends the top" {
  tab = start_with("A B C D", 1)
  pick(tab, "B D D")
  expect tab.texts(css(".range")) == ["2nd–3rd", "2nd–4th", "3rd–4th"]
  expect tab.attribute(css("li:first-child .bar"), "style") == "left: 25%; width: 50%;"
  expect tab.attribute(css("li:last-child .tick"), "style") == "left: 25%;"
}

test "a tie for the last top place keeps both, and a lower place shows if it's certain" {
  tab = start_with("A B C", 1)
  tab.click("They're equal")
  pick(tab, "A")
  expect places(tab) == ["1 A B tied", "3 C"] and tab.texts(css(".lower .title")) == ["C"]
  expect tab.is_visible("Every idea has been put in order.")
}

test "changing how many places matter starts and stops the questions" {
  tab = start_with("A B C", 9)
  pick(tab, "A A")
  expect tab.is_visible("Top 3") and tab.is_disabled("One more place")
  tab.click("One less place")
  tab.click("One less place")
  expect tab.is_visible("Top 1") and tab.is_disabled("One less place") and asked(tab).is_empty()
  tab.click("One more place")
  expect asked(tab) == ["B", "C"]
}
