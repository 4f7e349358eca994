// What a person can do to the list and its question. Every change is saved at once.
import widgets/toasts
import ./current
import ./draft
import ./history
import ./rules/answer { Answer }
import ./rules/backlog { Backlog, Snapshot, Top }
import ./rules/points { Capacity, Points }
import ./rules/revision { Revision }
import ./saving
import ./session { Cause, News }
import ./words { sentence }

pub type Choice = left | equal | right

// Starts a list with the draft's ideas.
pub fn start(places: Top, points: Capacity?) {
  if not current.titles.is_empty() {
    panic("only `erase` may wipe a list, since that's asked about")
  }

  var fresh = Backlog()
  fresh.paste(draft.pasted)
  fresh.set_top(places)
  fresh.set_capacity(points)
  if save_or_warn(fresh, copy saving.snapshot, :new_list) { draft.set_text("") }
}

// `asked_about` is the list that was showing when the person was asked.
pub fn erase(asked_about: Snapshot) {
  var empty = Backlog()
  empty.set_top(asked_about.top)
  save_or_warn(empty, asked_about, :new_list)
}

pub fn add_draft() {
  done = match (draft.preview.added, draft.preview.resized) {
    (added, 0) => "Added {added.with_noun("idea")}"
    (0, resized) => "Changed {resized.with_noun("size")}"
    (added, resized) => "Added {added.with_noun("idea")} and changed {resized.with_noun("size")}"
  }

  if not change((edit it) => it.paste(draft.pasted)) { return }
  toasts.show("{done}. Your answers all still stand.")
  draft.set_text("")
}

pub fn rename(idea: Size, title: Str) { change((edit it) => it.rename(idea, title)) }

pub fn set_size(idea: Size, points: Points?) { change((edit it) => it.set_size(idea, points)) }

pub fn remove_idea(idea: Size) {
  title = copy current.titles[idea]
  session.close_idea()
  if change((edit it) => it.remove_idea(idea)) { toasts.show("Removed “{title}”.") }
}

pub fn set_top(places: Top) { change((edit it) => it.set_top(places)) }

pub fn set_capacity(points: Capacity?) { change((edit it) => it.set_capacity(points)) }

pub fn choose(choice: Choice) {
  asked = copy (current.turn?.pair else return)
  given = match choice {
    :left => Answer { first: asked.left, second: asked.right }
    :equal => Answer { first: asked.left, second: asked.right, is_tie: true }
    :right => Answer { first: asked.right, second: asked.left }
  }

  inferred_before = current.progress.inferred_pairs
  if not change((edit it) => it.add_answer(given), cause: :answer) { return }
  session.report(News { given, inferred_pairs: current.progress.inferred_pairs - inferred_before })
}

pub fn put_off() {
  // The answers, places and marks all come from what's saved.
  claim saving.save never called
  claim never uses Storage

  shown = copy (current.turn else return)
  if shown.can_put_off { session.add_waiting(shown.pair, current.order) }
}

pub fn withdraw(given: Answer) {
  change((edit it) => it.set_order(it.order.without(given.first, given.second)))
}

pub fn revise(wanted: Answer) { advance(Revision(current.order, wanted)) }

pub fn drop_link(link: Answer) {
  var next = copy (session.revision else return)
  if link.is_about(next.wanted.first, next.wanted.second) { return session.cancel_revision() }
  next.drop_link(link)
  advance(next)
}

fn advance(next: Revision) {
  if next.finish() is some(revised) {
    if not change((edit it) => it.set_order(revised)) { return }
    toasts.show("Now {sentence(next.wanted, current.titles)}.")
  } else {
    session.hold_revision(next)
  }
}

pub fn undo() {
  earlier = history.step_back(saving.snapshot) else return
  save_or_warn(earlier, copy saving.snapshot, :other_edit)
}

pub fn redo() {
  later = history.step_forward(saving.snapshot) else return
  save_or_warn(later, copy saving.snapshot, :other_edit)
}

// Makes a change that Undo can take back. Returns whether the list was changed.
fn change(make_change: fn(edit Backlog), cause: Cause = :other_edit) -> ignorable Bool {
  before = copy saving.snapshot
  var changed = copy saving.backlog
  make_change(edit changed)
  if changed.snapshot() == before or not save_or_warn(changed, before, cause) { return false }
  history.record(before)
  true
}

// Returns false if the change was refused.
fn save_or_warn(changed: Backlog, seen: Snapshot, cause: Cause) -> ignorable Bool {
  if saving.save(changed, seen, cause) { return true }
  toasts.show("The list has changed in another tab, so that wasn't done.", kind: :warning)
  false
}
