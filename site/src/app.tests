// Whole sessions. Each view's own tests are beside it.
import test_tabs { css, open_tab }
import ./steps {
  add_idea, answer_in_order, asked, change_answer, entries, open_idea, pick_earlier, places,
  start_list, start_saved, start_with, unranked_titles,
}

with test_tabs

test "the example in README.md runs as shown" {
  tab = open_tab("/")
  lines = "Dark mode | 3\nWork offline | 8\nCalendar sync | 5\nExport to PDF | 2"
  start_list(tab, lines, top: 2, capacity: "12")
  for (pair, picked) in [
    ("Dark mode or Work offline", "Work offline"),
    ("Calendar sync or Export to PDF", "Calendar sync"),
    ("Work offline or Calendar sync", "Work offline"),
    ("Dark mode or Calendar sync", "Dark mode"),
  ] {
    expect asked(tab).join(" or ") == pair
    tab.click(css(".pick .idea", text: picked))
  }

  tab.click("Copy the ranking")
  expect tab.copied() == """
    1. Work offline [8 points, Fits]
    2. Dark mode [3 points, Fits]
    3. Calendar sync [5 points, Won't fit]
    4. Export to PDF [2 points, Won't fit]
    """
}

test "sixty ideas are ranked, and each shows exactly once all the way" {
  set_time_limit(3m)

  // Each idea is named for its true place, and they're pasted out of order.
  titles = List.filled_by(60, i => "#{(i * 37 % 60 + 1).zero_pad(2)}")
  tab = start_with(titles.join(" "), 10)
  var seen = Set<List<Text>>()
  while asked(tab) is [left, right] {
    is_new = seen.add([left, right])
    expect is_new and tab.texts(css(".title")).sorted() == titles.sorted()
    pick_earlier(tab)

    // It takes 59 answers to put any one idea in order with all the others.
    expect (unranked_titles(tab).size == 60) == (seen.size <= 58)
    expect not tab.has_text(css(".board"), "may fall to")
  }

  expect places(tab)[..10] == List.filled_by(10, i => "{i + 1} #{(i + 1).zero_pad(2)}")
  expect seen.size <= 110 and tab.is_visible("Answers ({seen.size})")
}

test "a release of ten is chosen from sixty ideas within 115 questions" {
  set_time_limit(3m)
  lines = List.filled_by(60, i => "#{(i * 37 % 60 + 1).zero_pad(2)}|5")
  tab = start_with(lines.join(" "), 3, capacity: "50")
  count = answer_in_order(tab)
  expect count <= 115
    and places(tab)[..3] == List.filled_by(3, i => "{i + 1} #0{i + 1} 5 points Fits")
  expect entries(tab) == List.filled_by(
    60,
    i => "#{(i + 1).zero_pad(2)} 5 points {if i < 10 { "Fits" } else { "Won't fit" }}",
  )
}

test "a long title fits a phone's screen" {
  long = "Supercalifragilistic".repeat(6)
  tab = start_saved("{long} B C", "{long}>B {long}>C C>B", 2)
  add_idea(tab, "{long}2")
  tab.resize(360, 740)
  expect not tab.overflows_horizontally(css("html"))
  change_answer(tab, "“{long}” comes before “B”", "Put “B” first")
  expect not tab.overflows_horizontally(css("html"))
    and not tab.overflows_horizontally(css("dialog"))
  tab.press("escape")
  open_idea(tab, long)
  expect not tab.overflows_horizontally(css("dialog"))
}

test "random clicking never panics, or shows an idea twice" {
  set_time_limit(3m)
  tab = start_saved("A B C D E", "A>D A>B B>D A>C D=C", 3)
  for _ in 0..8 {
    tab.run_random_steps(15)
    shown = tab.texts(css(".title"))
    expect Set.of(shown).size == shown.size
  }
}

test "the paper fills a window that's taller than the page" {
  tab = start_with("A B", 1)
  tab.resize(1280, 1400)
  expect tab.bounding_box(css("body")).height >= 1400.0
}
