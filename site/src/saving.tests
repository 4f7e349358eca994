// What's been saved outlasts other tabs, a full store, a crash and a new version of the page.
import test_tabs { BrowserTab, css, open_blank_tab, open_tab }
import ./steps {
  answers_listed, asked, copy_text, crash_after, each_change, make_change, pick, places, start_list,
  start_with, unranked,
}

with test_tabs

const newer_list = `{"titles":["X","Y"],"answers":[],"top":1}`
const warning = "The list has changed in another tab, so that wasn't done."

// There's one answer in force, and another to redo.
fn start_work() -> BrowserTab {
  tab = start_with("A B C D", 2)
  pick(tab, "A C")
  tab.click("Undo")
  tab
}

test "two tabs share the work, and neither can undo the other's" {
  tab = start_with("A B C D", 4)
  other = open_tab("/")
  pick(tab, "B")
  pick(other, "D")
  expect asked(tab) == ["B", "D"] and tab.is_disabled("Undo")
}

test "no change is saved over a list that this tab hasn't shown" {
  tab = start_work()
  tab.store(:local, "backlog", newer_list, is_heard: false)
  make_change(tab, each_change(), "A", "B")
  expect tab.stored(:local, "backlog") == newer_list and asked(tab) == ["X", "Y"]
  expect tab.is_visible(warning) and tab.is_disabled("Undo") and tab.is_disabled("Redo")
  for report in ["Added", "Removed", "comes before"] {
    expect not tab.has_text(css("body"), report)
  }
}

test "a new list isn't started over one that this tab hasn't shown" {
  tab = open_tab("/")
  tab.type("Paste your ideas", "A\nB")
  tab.store(:local, "backlog", newer_list, is_heard: false)
  tab.click("Start comparing")
  expect asked(tab) == ["X", "Y"] and tab.is_visible(warning)
}

test "an answer that can't be saved still counts, and the person is told" {
  tab = start_with("A B C", 3)
  tab.set_storage_full(true)
  pick(tab, "A")
  expect asked(tab) == ["A", "C"]
    and tab.is_visible("Your changes couldn't be saved on this device.")
}

test "work goes on while the store is full, and is all saved once there's room" {
  tab = start_with("A B C D", 4)
  tab.set_storage_full(true)
  pick(tab, "A C A")
  tab.click("Undo")
  tab.set_storage_full(false)
  pick(tab, "C")
  tab.reload()
  expect answers_listed(tab) == ["C comes before A", "C comes before D", "A comes before B"]
}

test "a damaged save is reported, and isn't mended from the spare copy" {
  tab = start_with("A B", 1)
  tab.store(:local, "backlog", `{"titles":["A","B"],"answers":[{"first":0,"second":7}],"top":1}`)
  tab.reload()
  expect tab.is_visible("The list that was saved here couldn't be read.")
  expect tab.stored(:unsent, "spare") is not none and asked(tab).is_empty()
}

test "a new list can be started over a damaged one, whose text is kept" {
  tab = open_tab("/")
  tab.store(:local, "backlog", "damaged")
  start_list(tab, "A\nB")
  expect asked(tab) == ["A", "B"] and tab.stored(:local, "backlog.unread") == "damaged"
}

test "answers outlast a browser that's killed" {
  tab = start_with("A B C D", 4)
  crash_after(tab, () => pick(tab, "A C"))
  expect answers_listed(tab) == ["C comes before D", "A comes before B"]
}

test "every kind of change outlasts a crash" {
  tab = start_work()
  var latest: Text? = none
  crash_after(tab, () => {
    make_change(tab, each_change(), "A", "B")
    latest = tab.stored(:local, "backlog")
  })

  expect tab.stored(:local, "backlog") == latest
}

test "tabs that are reopened together after a crash have every answer, and no warning" {
  tab = start_with("A B C D E F G H", 8)
  pick(tab, "A C")
  on_disk = (tab.stored(:local, "backlog"), tab.stored(:unsent, "spare"))
  pick(tab, "E G A")
  latest = (tab.stored(:local, "backlog"), tab.stored(:unsent, "spare"))
  tab.store(:local, "backlog", on_disk.0, is_heard: false)
  tab.store(:unsent, "spare", on_disk.1, is_heard: false)
  tab.reload()
  tabs = [tab, open_tab("/"), open_tab("/")]

  // A quicker tab has put the list back, and these hear of the spare copy first.
  tab.store(:local, "backlog", latest.0, is_heard: false)
  tab.store(:unsent, "spare", latest.1)
  for it in tabs {
    expect it.is_visible("Answers (5)") and not it.is_visible(warning)
  }
}

type Version = u8 where it < 3

// What can happen to a tab with nobody touching its controls.
type Happening =
  | list_saved(Version, is_heard: Bool)
  | spare_saved(Version, is_heard: Bool)
  | hidden_and_shown
  | reloaded

type Happenings = List<Happening> where it.size <= 6

fn list_of(version: Version) -> Text {
  `{"answers":[],"top":1,"titles":["X` + "{version}" + `","Y"]}`
}

test "whatever other tabs and crashes do, the warning is only for a change that's refused" (
  happenings: Happenings,
) {
  tab = open_blank_tab()
  tab.store(:local, "backlog", list_of(0))
  tab.visit("/")
  for happening in happenings {
    match happening {
      :list_saved(version, is_heard) =>
        tab.store(:local, "backlog", list_of(version), is_heard: is_heard)
      :spare_saved(version, is_heard) =>
        tab.store(:unsent, "spare", list_of(version), is_heard: is_heard)
      :hidden_and_shown => {
        tab.hide()
        tab.show()
      }
      :reloaded => tab.reload()
    }

    expect not tab.is_visible(warning)
  }

  (shown, before) = (asked(tab)[0], tab.stored(:local, "backlog") else "")
  pick(tab, shown)
  is_refused = tab.stored(:local, "backlog") == before
  expect tab.is_visible(warning) == is_refused and is_refused == not before.contains(shown)
}

test "another tab's spare copy that's heard late doesn't take back a newer answer" {
  tab = start_with("A B C D", 4)
  watcher = open_tab("/")
  pick(tab, "A")
  earlier = tab.stored(:unsent, "spare")
  pick(tab, "C")
  watcher.store(:unsent, "spare", earlier)
  expect asked(watcher) == ["A", "C"] and asked(tab) == ["A", "C"] and tab.is_enabled("Undo")
}

test "a list that the first version saved opens with its ideas and answers" {
  first = `{"first":0,"second":1,"is_tie":false,"is_inherited":false}`
  second = `{"first":2,"second":3,"is_tie":false,"is_inherited":false}`
  old_text = `{"titles":["A","B","C","D"],"answers":[` + "{first},{second}" + `],"top":3}`
  tab = open_tab("/")
  tab.store(:local, "backlog", old_text)
  tab.reload()
  expect answers_listed(tab) == ["C comes before D", "A comes before B"]
  expect places(tab) == ["1 Still open", "2 Still open", "3 Still open"]
  expect unranked(tab) == ["A 1st–3rd", "C 1st–3rd", "B 2nd–4th", "D 2nd–4th"]
}

// The saved text, and all that's expected of it, were taken from the page before it had sizes.
test "a list that was saved before there were sizes opens as it did, from the spare copy too" {
  answers = [(0, 1), (0, 2), (1, 2), (4, 3)].map(
    ((a, b)) => `{"first":` + "{a}" + `,"second":` + "{b}" + `,"is_tie":false,"is_inherited":false}`
  )
  old_text = `{"titles":["A","B","C","D | 5","E"],"answers":[`
    + answers.join(",")
    + `],"top":3,"certainties":[{"idea":0,"among":3},{"idea":1,"among":3},{"idea":2,"among":3}]}`
  tab = open_tab("/")
  if each(true, false) {
    tab.store(:local, "backlog", old_text)
  } else {
    tab.store(:unsent, "spare", old_text)
  }

  tab.reload()
  expect places(tab) == ["1 A may fall to 3rd", "2 B may fall to 4th", "3 C may fall to 5th"]
  expect asked(tab) == ["A", "E"] and tab.is_visible("Answers (4)")
  expect copy_text(tab) == """
    1. A (may fall to 3rd)
    2. B (may fall to 4th)
    3. C (may fall to 5th)

    Unranked
    - E (1st–4th)
    - D | 5 (2nd–5th)
    """
}
