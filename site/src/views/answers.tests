import test_tabs { BrowserTab, css, open_tab, role, wait }
import ../steps {
  answer_next, answers_listed, asked, change_answer, open_answers, pick, remove_idea, sixteen,
  start_saved, start_with,
}

with test_tabs

test "answers are listed newest first, and can be searched" {
  tab = start_with("Search Export Themes Tags", 4)
  pick(tab, "Export")
  tab.click("They're equal")
  expect tab.texts(css("[role=tab]")) == ["Unranked (4)", "Answers (2)"]
  expect answers_listed(tab) == ["Themes is equal to Tags", "Export comes before Search"]
  open_answers(tab)
  tab.type(css("input[type=search]"), "tags")
  wait(1s)
  expect tab.count(css("tbody tr")) == 1
  tab.click("Change: “Themes” is equal to “Tags”")
  tab.click("Withdraw this answer")
  expect asked(tab) == ["Themes", "Tags"]
}

test "a withdrawn answer takes what followed from it along" {
  tab = start_with("A B C", 3)
  pick(tab, "A C")
  expect tab.texts(css(".board dd")) == ["2 pairs", "1 pair"]
  change_answer(tab, "“A” comes before “B”", "Withdraw this answer")
  expect tab.texts(css(".board dd")) == ["1 pair", "0 pairs"]
  expect answers_listed(tab) == ["C comes before A"] and asked(tab) == ["B", "C"]
}

test "moving between the tabs with the arrows answers nothing" {
  tab = start_with("A B C", 3)
  tab.press_in("Unranked (3)", each("left", "right"))
  expect tab.is_visible("Your answers will be listed here, to look over or change.")
  expect asked(tab) == ["A", "B"]
}

test "an open menu stays with its answer when another tab withdraws an earlier one" {
  tab = start_with("A B C D E F", 3)
  pick(tab, "A C E")
  open_answers(tab)
  tab.click("Change: “C” comes before “D”")
  change_answer(open_tab("/"), "“A” comes before “B”", "Withdraw this answer")
  tab.click("Withdraw this answer")
  expect answers_listed(tab) == ["E comes before F"]
}

test "however the answers shift, an open menu is about the pair that it was opened for, or closes" {
  tab = start_with("A B C D E F", 3)
  pick(tab, "A C E")
  change_answer(tab, "“A” comes before “B”", "Put “B” first")
  (first, second) = each(("B", "A"), ("C", "D"), ("E", "F"))
  tab.click("Change: “{first}” comes before “{second}”")
  other = open_tab("/")
  match each(0..3) {
    0 => tab.press("ctrl+z")
    1 => change_answer(other, "“C” comes before “D”", each("Put “D” first", "Withdraw this answer"))
    else => { remove_idea(other, each("A", "D")) }
  }

  offers = tab.texts(role(:menuitem)).filter(it => it.starts_with("Put"))
  expect offers.all(it => it == "Put “{first}” first" or it == "Put “{second}” first")
  expect offers.is_empty() == (tab.count(css("td", text: first)) == 0)
}

// Whether nothing in the table is cut off, or has to be scrolled to sideways.
fn table_fits(tab: BrowserTab) -> Bool {
  sheet = tab.bounding_box(css(".details"))
  not tab.overflows_horizontally(css("html, .details, div:has(> table), tbody td"))
    and tab.bounding_boxes(css("tbody button"))
      .all(it => sheet.x <= it.x and it.x + it.width <= sheet.x + sheet.width)
}

test "every Change button shows whole" {
  tab = start_with(sixteen, 16)
  answer_next(tab, 20)
  open_answers(tab)
  for width in [960, 375, 930] {
    tab.resize(width, 700)
    expect table_fits(tab)
  }
}

test "the table fits its box at every width, whatever its rows say" {
  set_time_limit(2m)
  title = each("A", "Supercalifragilistic".repeat(6))
  tab = start_saved("{title} B C D {title}2", "{title}>B B>C C={title}2 C>D", 5)
  remove_idea(tab, "B")
  open_answers(tab)
  expect tab.has_text(css("tbody"), "through a removed idea")
  for width in 320..=1280 by 16 {
    tab.resize(width, 700)
    expect table_fits(tab)
  }
}
