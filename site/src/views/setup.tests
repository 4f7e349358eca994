import test_tabs { css, open_tab }
import ../steps { entries, start_list, unranked_titles }

with test_tabs

test "a pasted list starts out unranked, and is still there after a reload" {
  tab = open_tab("/")
  tab.type("Paste your ideas", "- Search\n\n2. Export\nsearch\nThemes")
  expect tab.is_visible("3 ideas, leaving out 1 repeat")
  tab.click("Start comparing")
  tab.reload()
  expect unranked_titles(tab) == ["Search", "Export", "Themes"]
  expect tab.texts(css(".range")) == ["1st–3rd", "1st–3rd", "1st–3rd"]
  expect tab.is_visible("Could still make the top 3")
}

test "the form says why it can't start" {
  tab = open_tab("/")
  expect tab.is_disabled("Start comparing")
  tab.type("Paste your ideas", "Search")
  expect tab.is_disabled("Start comparing") and tab.is_visible("It takes two ideas to compare.")
  tab.paste("Paste your ideas", List.filled_by(301, i => "\nIdea {i}").join(""))
  expect tab.is_disabled("Start comparing")
  expect tab.is_visible("That's 2 too many. A list holds 300 ideas.")
  tab.type("Paste your ideas", "Search\nExport")
  tab.type("How many top places matter?", each("", "0", "301"))
  expect tab.is_disabled("Start comparing")
  expect tab.texts(css(".forecast")) == ["Choose from 1 to 300 places."]
}

test "the sample comes with a forecast, and can't overwrite a list" {
  tab = open_tab("/")
  tab.click("Try a sample list")
  expect not tab.is_visible("Try a sample list")
  tab.type("How many top places matter?", "1")
  expect tab.is_visible("About 11 questions, out of 66 possible pairs.")
}

test "with no capacity, pasted sizes show and nothing has a mark" {
  tab = open_tab("/")
  start_list(tab, "A | 3\nB\t5\n- C|8\nWindows 11\nE | 0\nF | 2.5\na | 4")
  expect entries(tab) == ["A 4 points", "B 5 points", "C 8 points", "E", "F", "Windows 11"]
  expect tab.count(css(".total")) == 0 and tab.count(css(".mark")) == 0
}

test "a new list's estimates stay out of its titles, whether or not they can be used" {
  tab = open_tab("/")
  tab.paste("Paste your ideas", "A | 3\nE | 0\nF | 2.5\nG | 1000\nH | XL\nWindows 11\n| ?")
  found = tab.texts(css(".found"))
  tab.click("Start comparing")
  expect entries(tab) == ["A 3 points", "E", "F", "G", "H | XL", "Windows 11"]
  expect found == [
    "6 ideas (1 with a size). Can't use 3 estimates, since a size is a whole number from 1 to 999.",
  ]
}
