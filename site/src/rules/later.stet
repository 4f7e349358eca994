// The pairs that have been put off, and which question that leaves to ask.
import ./deciding { usual_question }
import ./order { Order }
import ./pool { Pool }
import ./question { Question, Situation, is_worth_asking }

const answers_to_wait = 5

// `since` is how many answers there were when the pair was put off. That can time the wait, because
// any change but a further answer forgets the waiting pairs.
data Wait { pair: Question, since: Size }

fn Wait.is_due(self, order: Order) -> Bool { order.answers.size - @since >= answers_to_wait }

// The pair that has waited longest is first.
pub type Waiting { waits: List<Wait> }
  claim every later in 0..@waits.size {
    every earlier in 0..later { @waits[earlier].pair != @waits[later].pair }
  }

pub data Turn { pair: Question, was_put_off: Bool, can_put_off: Bool }

pub fn Waiting.new() -> Waiting {
  claim result.waits.is_empty()

  Waiting { waits: [] }
}

pub fn Waiting.put_off(edit self, pair: Question, order: Order) {
  // Its wait starts afresh, behind the others, whose waits go on.
  claim @waits
    == (old @waits).filter(it => it.pair != pair) + [Wait { pair, since: order.answers.size }]

  @waits.retain(it => it.pair != pair)
  @waits.push(Wait { pair, since: order.answers.size })
}

// The question that the page asks.
pub fn Waiting.next_turn(self, now: Situation) -> Turn? {
  claim never panics

  // Later changes neither when the questions stop, nor what may be asked.
  claim (result is none) == (usual_question(now) is none)
  claim if result is some(turn) { is_worth_asking(turn.pair, now) }

  // With nothing put off, the questions are the usual ones.
  claim if @waits.is_empty() { result?.pair == usual_question(now) }

  // A pair isn't asked during its wait while there's another question to ask, and none that has
  // waited longer is passed by.
  claim every at, wait in @waits {
    if result?.pair == wait.pair and now.order.answers.size < wait.since + 5 {
      every other: Question {
        if is_worth_asking(other, now) {
          any theirs in @waits[at..] {
            theirs.pair == other and now.order.answers.size < theirs.since + 5
          }
        }
      }
    }
  }

  // After five answers it's the question, if it's still worth asking, unless one that has waited
  // longer is.
  claim every at, wait in @waits {
    if now.order.answers.size >= wait.since + 5 and is_worth_asking(wait.pair, now) {
      any theirs in @waits[..=at] { result?.pair == theirs.pair }
    }
  }

  claim if result is some(turn) {
    turn.was_put_off == any wait in @waits { wait.pair == turn.pair }
  }

  // Later is disabled just when there's no other pair to ask.
  claim if result is some(turn) {
    turn.can_put_off == any other: Question { other != turn.pair and is_worth_asking(other, now) }
  }

  usual = try usual_question(now)
  pool = Pool(now)
  pairs = @waits.map(it => it.pair)

  // The answers since may have put a waiting pair in order, or made it needless.
  needed = @waits.filter(it => pool.has(now.order, it.pair))
  pair = if needed.first_where(it => it.is_due(now.order)) is some(due) {
    due.pair
  } else if not pairs.has(usual) {
    usual
  } else {
    pool.other_than(now.order, pairs) else needed[0].pair
  }

  Turn {
    pair,
    was_put_off: pairs.has(pair),
    can_put_off: pool.other_than(now.order, [pair]) is not none,
  }
}

// Nobody is stuck on a hard pair: if Later can be pressed, it brings a different question.
pub proof fn always_moves_on(waiting: Waiting, now: Situation) {
  claim if waiting.next_turn(now) returns shown
      and shown is some(turn)
      and turn.can_put_off
      and after_putting_off(waiting, turn.pair, now.order) returns after
      and after.next_turn(now) returns next {
    next is some(it) and it.pair != turn.pair
  }
}

fn after_putting_off(waiting: Waiting, pair: Question, order: Order) -> Waiting {
  var after = waiting
  after.put_off(pair, order)
  after
}
