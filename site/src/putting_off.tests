// The Later button, and the pairs that wait.
import test_tabs { open_tab, wait }
import ./steps {
  answer_in_order, answer_next, change_answer, each_change, eight, entries, erase_list, make_change,
  pick, places, question, set_size, start_list, start_saved, start_with, unranked,
}

with test_tabs

test "a pair that's put off comes back after five answers, and Later is no answer" {
  tab = start_with(eight, 8)
  saved = tab.stored(:local, "backlog")
  expect question(tab) == "AB"
  tab.click("Later")
  expect question(tab) == "CD" and tab.is_disabled("Undo")
  expect unranked(tab) == eight.split(' ').list().map(title => "{title} 1st–8th")
  expect tab.is_visible("Answers (0)") and tab.stored(:local, "backlog") == saved
  expect answer_next(tab, 6) == ["CD", "EF", "GH", "CE", "CG", "AB again"]
  answer_in_order(tab)
  expect places(tab) == ["1 A", "2 B", "3 C", "4 D", "5 E", "6 F", "7 G", "8 H"]
}

test "two pairs wait at once, and come back in the order that they were put off" {
  tab = start_with(eight, 8)
  tab.click("Later")
  expect question(tab) == "CD"
  tab.click("Later")
  expect answer_next(tab, 5).all(it => not it.starts_with("AB") and not it.starts_with("CD"))
  expect answer_next(tab, 2) == ["AB again", "CD again"]
}

test "each pair has its own five answers, which start afresh if it's put off again" {
  tab = start_with(eight + " I J K L", 12)
  tab.click("Later")
  answer_next(tab, 2)
  expect question(tab) == "GH"
  tab.click("Later")
  answer_next(tab, 3)
  expect question(tab) == "AB again"
  tab.click("Later")
  seen = answer_next(tab, 6)
  expect seen.find("GH again") == 2 and seen.find("AB again") == 5
}

test "with nothing else to ask, the pair that has waited longest comes back early" {
  tab = start_with("A B C", 3)
  for next in ["AC", "BC", "AB again", "AC again", "BC again", "AB again"] {
    tab.click("Later")
    expect question(tab) == next and tab.is_visible("Answers (0)")
  }
}

test "the only pair that's left can't be put off" {
  tab = start_with("A B", 1)
  tab.press("l")
  expect tab.is_disabled("Later") and question(tab) == "AB"
  pick(tab, "A")
  tab.press("l")
  expect places(tab)[0] == "1 A"
}

test "a pair for the release gives way to another, and the marks stay" {
  tab = start_with("A|3 B|5 C|8 D|2", 1, capacity: "10")
  pick(tab, "A C")

  // The release has other pairs, but this is the last for the top.
  expect question(tab) == "AC" and tab.is_disabled("Later")
  pick(tab, "A")
  expect question(tab) == "BC"
  tab.click("Later")
  expect question(tab) == "BD" and tab.is_visible("3 of 10 points")
  expect entries(tab)
    == ["A 3 points Fits", "B 5 points May fit", "C 8 points Won't fit", "D 2 points Won't fit"]
  pick(tab, "B")
  expect question(tab) == "BC again" and tab.is_disabled("Later")
  pick(tab, "B")
  expect question(tab) == "" and tab.is_visible("8 of 10 points")
}

test "a pair doesn't come back once its order follows from other answers" {
  tab = start_with("A B C", 3)
  tab.click("Later")
  pick(tab, "A C")
  expect question(tab) == "" and places(tab) == ["1 A", "2 C", "3 B"]
}

test "a pair that drops out of the top comes back only if the release needs it" {
  has_release = each(false, true)
  tab = start_with("A|5 B|5 C|5", 1, capacity: if has_release { "10" } else { "" })
  tab.click("Later")
  pick(tab, "C C")
  expect question(tab) == if has_release { "AB again" } else { "" }
}

test "a reload, a size, or an answer that's undone forgets the waiting pair" {
  tab = start_with(eight, 8)
  tab.click("Later")
  match each(0..3) {
    0 => tab.reload()
    1 => set_size(tab, "H", "3")
    else => {
      answer_next(tab, 1)
      tab.click("Undo")
    }
  }

  expect question(tab) == "AB"
}

test "Redo and every other change to the list forget it too" {
  // An answer keeps it, and erasing leaves no question, so those two have tests of their own.
  change = each_change()
  if change is :answer | :erase { return }
  tab = start_saved(eight, "G>H", 7)
  set_size(tab, "G", "3")
  set_size(tab, "H", "3")
  tab.click("Undo")
  tab.click("Later")
  expect question(tab) == "CD"
  make_change(tab, change, "G", "H")
  expect question(tab) == "AB"
}

test "a new list has no waiting pairs" {
  tab = start_with(eight, 8)
  tab.click("Later")
  erase_list(tab)
  start_list(tab, "X\nY\nZ")
  expect question(tab) == "XY"
}

test "what doesn't change the list forgets nothing" {
  tab = start_saved("A B C D E F G", "E>F E>G F>G", 7)
  expect question(tab) == "AB"
  tab.click("Later")
  if each(true, false) {
    change_answer(tab, "“E” comes before “G”", "Put “G” first")
    tab.press("escape")
  } else {
    tab.press(each("ctrl+z", "ctrl+shift+z"))
    tab.hide()
    tab.show()
    wait(5s)
  }

  expect question(tab) == "CD"
}

test "each tab has its own waiting pairs, and forgets them when the other answers" {
  tab = start_with(eight, 8)
  tab.click("Later")
  other = open_tab("/")
  wait(5s)
  expect question(other) == "AB" and question(tab) == "CD"
  other.click("Later")
  other.click("Later")
  expect question(other) == "EF" and question(tab) == "CD"
  pick(other, "E")
  expect question(other) == "GH" and question(tab) == "AB"
}

test "an answer that's refused brings no waiting pair into the other tab's list" {
  tab = start_with(eight, 8)
  tab.click("Later")
  tab.store(:local, "backlog", `{"titles":["X","Y","Z"],"answers":[],"top":1}`, is_heard: false)
  pick(tab, "C")
  expect question(tab) == "XY"
}
