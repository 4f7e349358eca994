// Which pairs the page asks about, and in what order.
import test_tabs { BrowserTab }
import ./steps { answer_next, marked, question, start_with }

with test_tabs

// The top is settled after these, and the rest are for the release.
const race_for_first = "EB HC AG DF BC AD BA"

fn start_shuffled(capacity: Str) -> BrowserTab {
  start_with("E|5 B|5 H|5 C|5 A|5 G|5 D|5 F|5", 1, capacity: capacity)
}

test "with room for a few ideas, the questions look for the first of them" {
  tab = start_shuffled("15")
  expect answer_next(tab, 11).join(" ") == "{race_for_first} GD BD EC CD" and question(tab) == ""
  expect marked(tab, "Fits") == "A B C" and tab.is_visible("15 of 15 points")
}

test "with room for most ideas, the questions look for the last of them" {
  tab = start_shuffled("30")
  expect answer_next(tab, 12).join(" ") == "{race_for_first} EG HG HF CG GF" and question(tab) == ""
  expect marked(tab, "Fits") == "A B C D E F" and marked(tab, "Won't fit") == "G H"
}

test "the questions go round a pair that's put off, and reach the same release" {
  tab = start_shuffled("30")
  expect answer_next(tab, 7).join(" ") == race_for_first and question(tab) == "EG"
  tab.click("Later")
  expect answer_next(tab, 6).join(" ") == "CD EH HG HF GF EG again" and question(tab) == ""
  expect marked(tab, "Fits") == "A B C D E F" and marked(tab, "Won't fit") == "G H"
}
