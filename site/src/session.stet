// The page's state. Every change to the backlog goes through here, and is saved at once.
import storage
import extra/undo
import widgets/toasts
import ./rules/answer { Answer }
import ./rules/backlog { Backlog, Snapshot, Top }
import ./rules/later { Waiting }
import ./rules/paste { Pasted }
import ./rules/places { lay_out }
import ./rules/points { Capacity, Points }
import ./rules/progress { measure }
import ./rules/ranking { rank }
import ./rules/release { plan }
import ./rules/revision { Revision }
import ./words { sentence }

pub type Choice = left | equal | right

// The answer that was just given, and how many other pairs it put in order.
pub data News { given: Answer, inferred_pairs: Int }

live saved = storage.slot("backlog", Backlog(), on.outside_change: catch_up())

// A browser that's killed can lose a minute of saves, except in `:unsent`, which Stet puts back a
// moment after the page opens. So a spare copy goes there. The list itself stays where earlier
// versions of the page look for it.
live spare = storage.slot(
  "spare",
  Backlog().snapshot(),
  area: :unsent,
  shows_notice: false,
  on.outside_change: recover(),
)

var has_changed_since_opening = false

// Ideas that have been typed in this tab, and aren't in the list yet.
live draft = storage.slot<Text>("draft", "", area: :session)

var history = undo.History<Snapshot>.new(max_steps: 300)
pub var news: News? = none

// A revision that has made a circle, and is waiting for a link to be dropped.
pub var pending: Revision? = none

// The pairs that have been put off in this tab.
var waits = Waiting()

// The idea whose sheet is open.
pub var opened: Size? = none

pub live on_screen = @saved.value.snapshot()
pub live typed = @draft.value
pub live titles = @saved.value.titles
pub live sizes = @saved.value.sizes
pub live known = @saved.value.order
pub live top = @saved.value.top
pub live capacity = @saved.value.capacity
pub live planned = @capacity.map(it => plan(@known, @sizes, it))
pub live undecided_count = @planned?.count(:may_fit) else 0
pub live lists = rank(@known, @top, @saved.value.certainties)
pub live board = lay_out(@lists.ranked, @top_places)
pub live turn = @waits.next_turn(@known, @top, @sizes, @capacity)
pub live figures = measure(@known, @top)
pub live is_unreadable = @saved.is_unreadable
pub live can_undo = @history.can_undo()
pub live can_redo = @history.can_redo()

// A short list has fewer places than were asked for.
pub live top_places = min(Int(@top), Int(@titles.size))

pub fn set_typed(text: Text) { @draft.set(text) }

pub fn start(pasted: Pasted, places: Top, points: Capacity?) {
  if not @titles.is_empty() {
    panic("only `erase` may wipe a list, since that's asked about")
  }

  var fresh = Backlog()
  fresh.paste(pasted)
  fresh.set_top(places)
  fresh.set_capacity(points)
  if not save_or_warn(fresh, copy @on_screen) { return }
  @history.clear()
  @draft.set("")
}

// `asked_about` is the list that was showing when the person was asked.
pub fn erase(asked_about: Snapshot) {
  var empty = Backlog()
  empty.set_top(asked_about.top)
  if save_or_warn(empty, asked_about) { @history.clear() }
}

pub fn paste(pasted: Pasted) {
  done = match (pasted.titles.size, pasted.count_resized(@sizes)) {
    (added, 0) => "Added {added.with_noun("idea")}"
    (0, resized) => "Changed {resized.with_noun("size")}"
    (added, resized) => "Added {added.with_noun("idea")} and changed {resized.with_noun("size")}"
  }

  if not change((edit it) => it.paste(pasted)) { return }
  toasts.show("{done}. Your answers all still stand.")
  @draft.set("")
}

pub fn open_idea(idea: Size) { @opened = idea }

pub fn close_idea() { @opened = none }

pub fn rename(idea: Size, title: Str) { change((edit it) => it.rename(idea, title)) }

pub fn set_size(idea: Size, points: Points?) { change((edit it) => it.set_size(idea, points)) }

pub fn remove_idea(idea: Size) {
  title = copy @titles[idea]
  @opened = none
  if change((edit it) => it.remove_idea(idea)) { toasts.show("Removed “{title}”.") }
}

pub fn set_top(places: Top) { change((edit it) => it.set_top(places)) }

pub fn set_capacity(points: Capacity?) { change((edit it) => it.set_capacity(points)) }

pub fn choose(choice: Choice) {
  asked = copy (@turn?.pair else return)
  given = match choice {
    :left => Answer { first: asked.left, second: asked.right }
    :equal => Answer { first: asked.left, second: asked.right, is_tie: true }
    :right => Answer { first: asked.right, second: asked.left }
  }

  inferred_before = @figures.inferred_pairs
  kept_waits = copy @waits
  if not change((edit it) => it.add_answer(given)) { return }

  // Saving forgets the waiting pairs, and an answer is the one change that shouldn't.
  @waits = kept_waits
  @news = News { given, inferred_pairs: @figures.inferred_pairs - inferred_before }
}

pub fn put_off() {
  // The answers, places and marks all come from what's saved.
  claim save never called
  claim never uses Storage

  shown = copy (@turn else return)
  if shown.can_put_off { @waits.put_off(shown.pair, @known) }
}

pub fn withdraw(given: Answer) {
  change((edit it) => it.set_order(it.order.without(given.first, given.second)))
}

pub fn revise(wanted: Answer) { advance(Revision(@known, wanted)) }

pub fn drop_link(link: Answer) {
  var next = copy (@pending else return)
  if link.is_about(next.wanted.first, next.wanted.second) { return cancel_revision() }
  next.drop_link(link)
  advance(next)
}

pub fn cancel_revision() { @pending = none }

fn advance(next: Revision) {
  if next.finish() is some(revised) {
    if not change((edit it) => it.set_order(revised)) { return }
    toasts.show("Now {sentence(next.wanted, @titles)}.")
  } else {
    @pending = next
  }
}

pub fn step_back() {
  var snapshot = copy @on_screen
  if @history.undo(edit snapshot) { restore(snapshot) }
}

pub fn step_forward() {
  var snapshot = copy @on_screen
  if @history.redo(edit snapshot) { restore(snapshot) }
}

fn restore(snapshot: Snapshot) {
  _ = save_or_warn(snapshot.restore() else panic("Undo kept a bad snapshot"), copy @on_screen)
}

// Returns whether the list was changed.
fn change(make_change: fn(edit Backlog)) -> ignorable Bool {
  before = copy @on_screen
  var changed = copy @saved.value
  make_change(edit changed)
  if changed.snapshot() == before or not save_or_warn(changed, before) { return false }
  @history.record(before)
  true
}

// For a change that the person asked for. Returns false if it was refused.
fn save_or_warn(changed: Backlog, seen: Snapshot) -> Bool {
  if save(changed, seen) { return true }
  toasts.show("The list has changed in another tab, so that wasn't done.", kind: :warning)
  false
}

// Returns false, and saves nothing, if the list is no longer the one that the person had seen.
fn save(changed: Backlog, seen: Snapshot) -> Bool {
  is_current = @saved.change(stored => {
    if stored.snapshot() != seen { return false }
    stored = copy changed
    true
  })

  if is_current {
    @spare.set(changed.snapshot())
    @has_changed_since_opening = true
    (@news, @pending, @waits) = (none, none, Waiting())
  } else {
    catch_up()
  }

  is_current
}

// Another tab has changed the backlog, and an Undo here would erase its work.
fn catch_up() {
  @has_changed_since_opening = true
  @history.clear()
  (@news, @pending, @opened, @waits) = (none, none, none, Waiting())
}

// Other tabs write the spare too, but only after the list, so theirs may be the older of the two.
fn recover() {
  if @has_changed_since_opening { return }
  rescued = @spare.found?.restore() else return

  // If another tab has put the list back first, this one just catches up.
  _ = save(rescued, copy @on_screen)
}
