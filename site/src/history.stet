// The lists that Undo and Redo can bring back.
import extra/undo
import ./rules/backlog { Backlog, Snapshot }

var steps = undo.History<Snapshot>.new(max_steps: 300)

pub live can_undo = @steps.can_undo()
pub live can_redo = @steps.can_redo()

pub fn record(before: Snapshot) { @steps.record(before) }

pub fn clear() { @steps.clear() }

// Each of these takes the list as it is now, and returns the one to put in its place, if any.

pub fn step_back(take now: Snapshot) -> Backlog? {
  if @steps.undo(edit now) { reopen(now) } else { none }
}

pub fn step_forward(take now: Snapshot) -> Backlog? {
  if @steps.redo(edit now) { reopen(now) } else { none }
}

fn reopen(kept: Snapshot) -> Backlog { kept.restore() else panic("Undo kept a bad snapshot") }
