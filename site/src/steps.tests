// Things that a person does, for the page tests to share.
import csv
import json
import test_tabs { BrowserTab, TabStorageArea, css, open_tab }
import ./rules/answer { Answer }
import ./rules/backlog { Snapshot, Top }

pub const eight = "A B C D E F G H"
pub const sixteen = "A B C D E F G H I J K L M N O P"

// Fills in the first screen's form, with an idea on each line, and starts comparing.
pub fn start_list(tab: BrowserTab, lines: Str, top: Int? = none, capacity: Str = "") {
  tab.type("Paste your ideas", lines)
  if top is some(places) { tab.type("How many top places matter?", "{places}") }
  if not capacity.is_empty() { tab.type("Release capacity", capacity) }
  tab.click("Start comparing")
}

// Opens a tab and starts a list, whose ideas are one word each, as in "A|3 B".
pub fn start_with(words: Str, top: Int, capacity: Str = "") -> BrowserTab {
  tab = open_tab("/")
  start_list(tab, words.replace(" ", "\n"), top: top, capacity: capacity)
  tab
}

// Opens the page on a backlog that was saved with these answers, written as in "A>B B=C".
pub fn start_saved(list: Str, said: Str, top: Top) -> BrowserTab {
  titles: List<Text> = list.split(' ').list().map(title => "{title}")
  answers = said.split(' ').list().map(word => read_answer(word, titles))
  tab = open_tab("/")
  tab.store(:local, "backlog", json.encode(Snapshot { titles, answers, top }))
  tab.reload()
  tab
}

fn read_answer(word: Str, titles: [Text]) -> Answer {
  [first, second] = word.replace("=", ">").split('>').list().filter_map(title => titles.find(title))
    else panic("that isn't about two of the titles")
  Answer { first, second, is_tie: word.has('=') }
}

pub fn unranked_titles(tab: BrowserTab) -> List<Text> {
  tab.texts(css(".running .title, .out .title"))
}

// Each unranked idea with its range, as in "A 1st–3rd".
pub fn unranked(tab: BrowserTab) -> List<Text> {
  tab.texts(css(".running li, .out li")).map(on_one_line)
}

// Every idea, ranked or not, in order of title, as in "A 3 points".
pub fn entries(tab: BrowserTab) -> List<Text> { tab.texts(css(".entry")).map(on_one_line).sorted() }

// The titles that have this mark, as in "A B".
pub fn marked(tab: BrowserTab, mark: Str) -> Text {
  entries(tab).filter(it => it.ends_with(" {mark}")).map(it => "{it.cut(' ').0}").join(" ")
}

pub fn asked(tab: BrowserTab) -> List<Text> { tab.texts(css(".pick .idea")) }

// The pair on show, as in "AB", or "AB again" if the page says that it was put off.
pub fn question(tab: BrowserTab) -> Text {
  asked(tab).join("") + if tab.is_visible("You put this pair off earlier") { " again" } else { "" }
}

// Picks each of these ideas in turn, as in "B C B".
pub fn pick(tab: BrowserTab, titles: Str) {
  for title in titles.split(' ') { tab.click(css(".pick .idea", text: title)) }
}

// Answers by the order of the titles until the questions stop, and returns how many there were.
pub fn answer_in_order(tab: BrowserTab) -> ignorable Int {
  var count = 0
  while not asked(tab).is_empty() {
    pick_earlier(tab)
    count += 1
  }

  count
}

// Answers this many questions by the order of the titles, and returns them.
pub fn answer_next(tab: BrowserTab, count: Int) -> ignorable List<Text> {
  var seen = List<Text>()
  for _ in 0..count {
    seen.push(question(tab))
    pick_earlier(tab)
  }

  seen
}

pub fn pick_earlier(tab: BrowserTab) {
  [left, right] = asked(tab) else panic("there's no question")
  tab.click(css(if left < right { ".pick.left" } else { ".pick.right" }))
}

pub fn places(tab: BrowserTab) -> List<Text> { tab.texts(css(".place")).map(on_one_line) }

pub fn on_one_line(text: Str) -> Text { text.replace("\n", " ") }

pub fn open_answers(tab: BrowserTab) { tab.click(css("[role=tab]:last-child")) }

// Reads the table of answers, and then shows the unranked ideas again.
pub fn answers_listed(tab: BrowserTab) -> List<Text> {
  open_answers(tab)
  rows = tab.texts(css("tbody tr")).map(row => on_one_line(row).replace(" Change", ""))
  tab.click(css("[role=tab]:first-child"))
  rows
}

pub fn change_answer(tab: BrowserTab, said: Str, choice: Str) {
  open_answers(tab)
  tab.click("Change: {said}")
  tab.click(choice)
}

pub fn add_idea(tab: BrowserTab, title: Str) {
  tab.click("Add ideas")
  tab.type("New ideas", title)
  tab.click("Add to the list")
}

pub fn open_idea(tab: BrowserTab, title: Str) { tab.click(css(".title", text: title)) }

// On an idea's sheet, picks the first of the others whose title has these letters.
pub fn compare_with(tab: BrowserTab, letters: Str) {
  tab.type("How does it compare with…", letters)
  tab.press("enter")
}

// Leaves the idea's sheet open.
pub fn rename_idea(tab: BrowserTab, title: Str, new_title: Str) {
  open_idea(tab, title)
  tab.type("Title", new_title)
  tab.click("Rename")
}

pub fn remove_idea(tab: BrowserTab, title: Str) {
  open_idea(tab, title)
  tab.click("Remove this idea")
}

pub fn set_size(tab: BrowserTab, title: Str, points: Str) {
  open_idea(tab, title)
  tab.type("Size in points", points)
  tab.click("Set the size")
  tab.click("Close")
}

pub fn set_capacity(tab: BrowserTab, points: Str) {
  tab.type("Release capacity", points)
  tab.click("Set the capacity")
}

pub fn ask_to_erase(tab: BrowserTab) {
  tab.click("More")
  tab.click("Start a new list")
}

pub fn erase_list(tab: BrowserTab) {
  ask_to_erase(tab)
  tab.click("Erase")
}

// Every kind of change to a list.
pub type Change =
  | answer
  | add
  | paste_size
  | capacity
  | top
  | revise
  | withdraw
  | rename
  | remove
  | undo
  | redo
  | erase

// The page must have an idea D, an answer that `winner` comes before `loser`, and steps to undo and
// to redo.
pub fn make_change(tab: BrowserTab, change: Change, winner: Str, loser: Str) {
  said = "“{winner}” comes before “{loser}”"
  match change {
    :answer => tab.click(css(".pick.right"))
    :add => add_idea(tab, "New")
    :paste_size => add_idea(tab, "D | 3")
    :capacity => set_capacity(tab, "10")
    :top => tab.click("One more place")
    :revise => change_answer(tab, said, "Put “{loser}” first")
    :withdraw => change_answer(tab, said, "Withdraw this answer")
    :rename => rename_idea(tab, "D", "Z")
    :remove => remove_idea(tab, "D")
    :undo => tab.click("Undo")
    :redo => tab.click("Redo")
    :erase => erase_list(tab)
  }
}

pub fn each_change() -> Change { Change.all[each(0..Change.all.size)] }

pub fn copy_text(tab: BrowserTab) -> Text? {
  tab.click("More")
  tab.click("Copy as text")
  tab.copied()
}

// The rows below the CSV's heading, as in "1|C|settled|1|1||".
pub fn download_rows(tab: BrowserTab) -> List<Text> {
  tab.click("More")
  tab.click("Download as CSV")
  file = tab.downloads().last() else panic("nothing was downloaded")
  csv.rows(file.text(), ',')[1..].map(row => row.join("|"))
}

// Kills the browser before what these steps stored has reached the disk, and opens the page again.
// Stet then puts back what was in `:unsent`, and nothing else.
pub fn crash_after(tab: BrowserTab, steps: fn()) {
  areas: List<TabStorageArea> = [:local, :unsent]
  on_disk = areas.map(area => stored_in(tab, area))
  steps()
  rescued = stored_in(tab, :unsent)
  for i, area in areas {
    for key in tab.stored_keys(area) { tab.store(area, key, on_disk[i].get(key), is_heard: false) }
  }

  tab.reload()
  for key, text in rescued { tab.store(:unsent, key, text) }
}

fn stored_in(tab: BrowserTab, area: TabStorageArea) -> Map<Text, Text> {
  Map.of(tab.stored_keys(area), key => (key, tab.stored(area, key) else panic("a key has no text")))
}
