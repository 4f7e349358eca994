// The pairs that have been put off, and which question that leaves to ask.
import ./deciding { question_to_ask }
import ./order { Order }
import ./points { Capacity, Points }
import ./pool { Pool }
import ./question { Question }

const answers_to_wait = 5

// `since` is how many answers there were when the pair was put off. That can time the wait, because
// any change but a further answer forgets the waiting pairs.
data Wait { pair: Question, since: Size }

fn Wait.is_due(self, order: Order) -> Bool { order.answers.size - @since >= answers_to_wait }

// The pair that has waited longest is first.
pub type Waiting { waits: List<Wait> }

pub data Turn { pair: Question, was_put_off: Bool, can_put_off: Bool }

pub fn Waiting.new() -> Waiting { Waiting { waits: [] } }

pub fn Waiting.put_off(edit self, pair: Question, order: Order) {
  @waits.retain(it => it.pair != pair)
  @waits.push(Wait { pair, since: order.answers.size })
}

pub fn Waiting.next_turn(
  self,
  order: Order,
  top: Int,
  sizes: [Points?],
  capacity: Capacity?,
) -> Turn? {
  require sizes.size == order.size

  usual = try question_to_ask(order, top, sizes, capacity)
  pool = Pool(order, top, sizes, capacity)
  pairs = @waits.map(it => it.pair)

  // The answers since may have put a waiting pair in order, or made it needless.
  needed = @waits.filter(it => pool.has(order, it.pair))
  pair = if needed.first_where(it => it.is_due(order)) is some(due) {
    due.pair
  } else if not pairs.has(usual) {
    usual
  } else {
    pool.other_than(order, pairs) else needed[0].pair
  }

  Turn {
    pair,
    was_put_off: pairs.has(pair),
    can_put_off: pool.other_than(order, [pair]) is not none,
  }
}
