import test_tabs { css }
import ../steps {
  asked, copy_text, download_rows, pick, places, start_saved, start_with, unranked, unranked_titles,
}

with test_tabs

test "places stay open until they're settled" {
  tab = start_with("A B C D", 2)
  expect places(tab) == ["1 Still open", "2 Still open"] and tab.is_visible("0 of 2 settled")
  pick(tab, "B")
  expect places(tab) == ["1 Still open", "2 Still open"]
    and unranked_titles(tab) == ["B", "C", "D", "A"]
  pick(tab, "D D")
  expect places(tab) == ["1 D", "2 Still open"] and tab.is_visible("1 of 2 settled")
  expect tab.texts(css(".running .title")) == ["B", "C"] and tab.texts(css(".out .title")) == ["A"]
  expect tab.texts(css(".range")) == ["2nd–3rd", "2nd–4th", "3rd–4th"]
  pick(tab, "B")
  expect places(tab) == ["1 D", "2 B"] and tab.is_visible("2 of 2 settled")
  expect tab.attribute(css("progress"), "value") == "2"
    and tab.attribute(css("progress"), "max") == "2"
  expect asked(tab).is_empty() and unranked_titles(tab) == ["A", "C"]
  expect tab.texts(css(".board dd")) == ["4 pairs", "1 pair"]
}

test "no idea has a place until it's in order with all the others" {
  tab = start_with("A B C D", 3)
  pick(tab, "A C")
  expect places(tab) == ["1 Still open", "2 Still open", "3 Still open"]
  expect unranked(tab) == ["A 1st–3rd", "C 1st–3rd", "B 2nd–4th", "D 2nd–4th"]
  expect copy_text(tab) == "Unranked\n- A (1st–3rd)\n- C (1st–3rd)\n- B (2nd–4th)\n- D (2nd–4th)"
  pick(tab, "C")
  expect places(tab) == ["1 C", "2 Still open", "3 Still open"]
  expect copy_text(tab) == "1. C\n\nUnranked\n- A (2nd–3rd)\n- D (2nd–4th)\n- B (3rd–4th)"
  expect download_rows(tab)
    == ["1|C|settled|1|1||", "|A|unranked|2|3||", "|D|unranked|2|4||", "|B|unranked|3|4||"]
}

test "a bar spans the places that its idea could take, and a tick ends the top" {
  tab = start_with("A B C D", 1)
  pick(tab, "B D D")
  expect tab.texts(css(".range")) == ["2nd–3rd", "2nd–4th", "3rd–4th"]
  expect tab.attribute(css("li:first-child .bar"), "style") == "left: 25%; width: 50%;"
  expect tab.attribute(css("li:last-child .tick"), "style") == "left: 25%;"
}

test "a tie for the last top place keeps both, and a lower place shows if it's certain" {
  tab = start_with("A B C", 1)
  tab.click("They're equal")
  pick(tab, "A")
  expect places(tab) == ["1 A B tied", "3 C"] and tab.texts(css(".lower .title")) == ["C"]
  expect tab.is_visible("Every idea has been put in order.")
}

test "changing how many places matter starts and stops the questions" {
  tab = start_with("A B C", 9)
  pick(tab, "A A")
  expect tab.is_visible("Top 3") and tab.is_disabled("One more place")
  tab.click("One less place")
  tab.click("One less place")
  expect tab.is_visible("Top 1") and tab.is_disabled("One less place") and asked(tab).is_empty()
  tab.click("One more place")
  expect asked(tab) == ["B", "C"]
}

test "a settled place is counted, though one above it is open" {
  tab = start_saved("A B C D", "A>B B>C D>B", 3)
  expect places(tab) == ["1 Still open", "2 Still open", "3 B", "4 C"]
  expect tab.is_visible("1 of 3 settled") and tab.is_visible("2 left in the race for 1st")
}
