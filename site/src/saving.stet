// Keeps the list in the browser, where other tabs share it and it outlasts a crash.
import storage
import ./rules/backlog { Backlog, Snapshot }
import ./session { Cause }

live saved = storage.slot("backlog", Backlog(), on.outside_change: note_change(:other_tab))

// A browser that's killed can lose a minute of saves, except in `:unsent`, which Stet puts back a
// moment after the page opens. So a spare copy goes there. The list itself stays where earlier
// versions of the page look for it.
live spare = storage.slot(
  "spare",
  Backlog().snapshot(),
  area: :unsent,
  shows_notice: false,
  on.outside_change: recover(),
)

var has_changed_since_opening = false

pub live backlog = @saved.value
pub live snapshot = @saved.value.snapshot()
pub live is_unreadable = @saved.is_unreadable

// Returns false, and saves nothing, if the list is no longer the one that the person had seen.
pub fn save(changed: Backlog, seen: Snapshot, cause: Cause) -> Bool {
  is_current = @saved.change(stored => {
    if stored.snapshot() != seen { return false }
    stored = copy changed
    true
  })

  if is_current { @spare.set(changed.snapshot()) }
  note_change(if is_current { cause } else { :other_tab })
  is_current
}

fn note_change(cause: Cause) {
  @has_changed_since_opening = true
  session.forget_after(cause)
}

// Other tabs write the spare too, but only after the list, so theirs may be the older of the two.
fn recover() {
  if @has_changed_since_opening { return }
  rescued = @spare.found?.restore() else return

  // If another tab has put the list back first, this one just catches up.
  _ = save(rescued, copy @snapshot, :recovery)
}
