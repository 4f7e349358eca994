import test_tabs { css }
import ../steps { pick, start_saved, start_with }

with test_tabs

test "the result names the winner, and the keys then do nothing" {
  tab = start_with("A B C", 1)
  pick(tab, "B B")
  tab.press("left")
  expect tab.texts(css(".finish h2")) == ["B"] and tab.is_visible("Answers (2)")
  expect tab.is_visible("Your top 1 is settled. Nothing that's left to ask could change it.")
  tab.click("Copy the ranking")
  expect tab.copied() == "1. B\n\nUnranked\n- A (2nd–3rd)\n- C (2nd–3rd)"
}

test "a tie for first names both" {
  tab = start_saved("A B C", "C>A B=C", 1)
  expect tab.texts(css(".finish h2")) == ["B · C"] and tab.is_visible("The whole list is in order.")
  tab.click("Copy the ranking")
  expect tab.copied() == "1. B\n1. C\n3. A"
}

test "a large tie for first is counted, and not spelled out" {
  tab = start_saved("A B C D", "A=B C=D B=C", 1)
  expect tab.texts(css(".finish h2")) == ["4 equal ideas"]
}
