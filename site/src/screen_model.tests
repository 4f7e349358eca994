// No claim covers what's drawn. So these generated sessions read the answers off the screen, work
// out what follows without any of the rules' code, and hold the rest of the screen to that.
import test_tabs { BrowserTab, css }
import ./actions { Choice }
import ./steps {
  add_idea, answers_listed, asked, change_answer, download_rows, on_one_line, places, remove_idea,
  start_saved, unranked, unranked_titles,
}
import ./words { ordinal }

with test_tabs

type Step =
  | reply(Choice)
  | later
  | flip(answer: u8, link: u8)
  | level(answer: u8, link: u8)
  | withdraw(answer: u8)
  | remove(idea: u8)
  | add
  | reload

type Steps = List<Step> where it.size <= 10

data Said { first: Text, second: Text, is_tie: Bool }

// Reads a row such as "A comes before B". Each title is one capital letter.
fn read_said(row: Str) -> Said {
  [first, second] = letters_in(row) else panic("that isn't about two ideas")
  Said { first, second, is_tie: row.contains("is equal to") }
}

fn letters_in(row: Str) -> List<Text> {
  row.split(' ')
    .list()
    .filter(word => word.size == 1 and word[0] is 'A'..='Z')
    .map(word => "{word}")
}

fn Said.label(self) -> Text {
  "“{@first}” {if @is_tie { "is equal to" } else { "comes before" }} “{@second}”"
}

fn Said.turned(self) -> Said { Said { ..self, first: @second, second: @first } }

fn Said.is_same(self, other: Said) -> Bool { self == other or (@is_tie and @turned() == other) }

fn in_force(tab: BrowserTab) -> List<Said> { answers_listed(tab).map(row => read_said(row)) }

fn follows(answers: [Said], high: Text, low: Text) -> Bool {
  var reached = Set.of([high])
  for _ in answers {
    for it in answers {
      if reached.has(it.first) { _ = reached.add(it.second) }
      if it.is_tie and reached.has(it.second) { _ = reached.add(it.first) }
    }
  }

  reached.has(low)
}

// The best place that the idea could take, and the worst.
fn range_of(idea: Text, ideas: [Text], answers: [Said]) -> (Int, Int) {
  ahead = ideas.count(it => follows(answers, it, idea) and not follows(answers, idea, it))
  (1 + ahead, 1 + ideas.count(it => not follows(answers, idea, it)))
}

fn check_screen(tab: BrowserTab, ideas: [Text], answers: [Said]) {
  expect tab.texts(css(".title")).sorted() == ideas
  (question, shown, waiting) = (asked(tab), places(tab), unranked(tab))
  if question is [left, right] {
    expect not follows(answers, left, right) and not follows(answers, right, left)
  }

  for idea in ideas {
    (best, worst) = range_of(idea, ideas, answers)
    expect best == worst or best > 3 or not question.is_empty()
    if shown.first_where(row => letters_in(row).has(idea)) is some(row) {
      expect row.starts_with("{best} ")
      expect row.ends_with("may fall to {ordinal(worst)}") == (worst > best)
    } else {
      expect best < worst and waiting.has("{idea} {ordinal(best)}–{ordinal(worst)}")
    }
  }
}

fn check_download(tab: BrowserTab, ideas: [Text], answers: [Said]) {
  waiting = unranked_titles(tab)
  rows: List<Text> = ideas.map(idea => {
    (best, worst) = range_of(idea, ideas, answers)
    if waiting.has(idea) { return "|{idea}|unranked|{best}|{worst}||" }
    "{best}|{idea}|{if worst > best { "may fall" } else { "settled" }}|{best}|{worst}||"
  })

  expect download_rows(tab).sorted() == rows.sorted()
}

// Changes an answer, and drops a link from each circle. Returns the answers that should be left.
fn change_mind(tab: BrowserTab, before: [Said], at: u8, link: u8, makes_tie: Bool) -> List<Said> {
  given = pick_from(before, at) else return before
  if makes_tie and given.is_tie { return before }
  wanted = if makes_tie {
    Said { ..given, is_tie: true }
  } else {
    Said { ..given.turned(), is_tie: false }
  }

  change_answer(
    tab,
    given.label(),
    if makes_tie { "Make them equal" } else { "Put “{wanted.first}” first" },
  )

  var kept = before.filter(it => it != given)
  while closes_circle(kept, wanted) {
    circle = tab.texts(css(".said")).map(row => read_said(on_one_line(row)))
    expect circle.size >= 3 and circle[0].is_same(wanted)
    for i, it in circle {
      expect it.second == circle[(i + 1) % circle.size].first
      expect i == 0 or kept.any(other => other.is_same(it))
    }

    dropped = circle[(Int(link) + 1) % circle.size]
    tab.click("Drop: {dropped.label()}")
    if dropped.is_same(wanted) { return before }
    kept.retain(it => not it.is_same(dropped))
  }

  [wanted] + kept
}

fn closes_circle(answers: [Said], it: Said) -> Bool {
  goes_back = follows(answers, it.second, it.first)
  if it.is_tie { goes_back != follows(answers, it.first, it.second) } else { goes_back }
}

fn pick_from(answers: [Said], at: u8) -> Said? {
  if answers.is_empty() { none } else { answers[Int(at) % answers.size] }
}

test "whatever is done, the screen and the download agree with the answers listed" (steps: Steps) {
  set_time_limit(5m)
  tab = start_saved("A B C D E", "A>E E>B A>C D=C B>D A>B A>D", 3)
  var ideas: List<Text> = ["A", "B", "C", "D", "E"]
  var answers = in_force(tab)
  for number, step in steps {
    match step {
      :reply(choice) => if asked(tab) is [first, second] {
        tab.click(css(".cards .{choice.name}"))
        given = Said { first, second, is_tie: choice == :equal }
        answers.insert(0, if choice == :right { given.turned() } else { given })
      }
      :later => if not asked(tab).is_empty() {
        (pair, rows, can_go) = (asked(tab), places(tab), tab.is_enabled("Later"))

        // A disabled button can't be clicked, but its key can still be pressed.
        if can_go { tab.click("Later") } else { tab.press("l") }
        expect (asked(tab) != pair) == can_go and places(tab) == rows
      }
      :flip(at, link) => answers = change_mind(tab, answers, at, link, makes_tie: false)
      :level(at, link) => answers = change_mind(tab, answers, at, link, makes_tie: true)
      :withdraw(at) => if pick_from(answers, at) is some(given) {
        change_answer(tab, given.label(), "Withdraw this answer")
        answers.retain(it => it != given)
      }
      :remove(at) => if ideas.size > 1 {
        remove_idea(tab, ideas.remove(Int(at) % ideas.size))
        bridged = in_force(tab)
        expect ideas.all(a => ideas.all(b => follows(bridged, a, b) == follows(answers, a, b)))
        answers = bridged
      }
      :add => {
        ideas.push("{Char(u8('F' + number))}")
        add_idea(tab, ideas[ideas.size - 1])
      }
      :reload => tab.reload()
    }

    expect in_force(tab) == answers
    check_screen(tab, ideas, answers)
  }

  check_download(tab, ideas, answers)
}
