// What this tab holds beside the list, and how much of that a change forgets. None of it is saved.
import ./history
import ./rules/answer { Answer }
import ./rules/later { Waiting }
import ./rules/order { Order }
import ./rules/question { Question }
import ./rules/revision { Revision }

// The answer that was just given, and how many other pairs it put in order.
pub data News { given: Answer, inferred_pairs: Int }

pub var news: News? = none

// A revision that has made a circle, and is waiting for a link to be dropped.
pub var revision: Revision? = none

// The pairs that have been put off.
pub var waiting = Waiting()

// The idea whose sheet is open.
pub var opened_idea: Size? = none

// Why the list has changed. After another tab's change, an Undo here would erase its work, and an
// open sheet's position might be another idea's.
pub table Cause | keeps_waiting: Bool | keeps_undo: Bool | keeps_sheet: Bool {
  answer        | true                | true             | true
  other_edit    | false               | true             | true
  recovery      | false               | true             | true
  new_list      | false               | false            | true
  other_tab     | false               | false            | false
}

pub fn forget_after(cause: Cause) {
  (@news, @revision) = (none, none)
  if not cause.keeps_waiting { @waiting = Waiting() }
  if not cause.keeps_undo { history.clear() }
  if not cause.keeps_sheet { close_idea() }
}

pub fn report(news: News) { @news = news }

pub fn hold_revision(revision: Revision) { @revision = revision }

pub fn cancel_revision() { @revision = none }

pub fn add_waiting(pair: Question, order: Order) { @waiting.put_off(pair, order) }

pub fn open_idea(idea: Size) { @opened_idea = idea }

pub fn close_idea() { @opened_idea = none }
