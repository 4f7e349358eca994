// Takes an idea out of an order, and keeps all that was known about the others.
import ./answer { Answer }
import ./order { Order }

// If A came before the removed idea and that came before B, then A still comes before B. That's
// kept as an answer of its own, so that the pair isn't asked.
pub fn without_idea(order: Order, removed: Size) -> Order {
  require removed < order.size
  claim result.size == order.size - 1

  kept = order.answers.filter(it => not it.mentions(removed)).map(it => close_gap(it, removed))
  var smaller = Order.from_answers(order.size - 1, kept) else panic("fewer answers made a circle")
  for bridge in bridges_over(order, removed) {
    answer = close_gap(bridge, removed)
    if answer.is_within(smaller.size) and not smaller.knows(answer.first, answer.second) {
      smaller.add(answer)
    }
  }

  smaller
}

// Joins each idea that an answer put ahead of this one to each that an answer put behind it.
fn bridges_over(order: Order, idea: Size) -> List<Answer> {
  ahead = order.ideas().filter(other => order.answers.any(it => it.leads(other, idea)))
  behind = order.ideas().filter(other => order.answers.any(it => it.leads(idea, other)))
  var bridges = List<Answer>()
  for first in ahead {
    for second in behind {
      bridges.push(Answer { first, second, is_tie: order.leads(second, first), is_inherited: true })
    }
  }

  bridges
}

// The ideas after the removed one each move up a position.
fn close_gap(answer: Answer, removed: Size) -> Answer {
  Answer {
    ..answer,
    first: answer.first - Int(answer.first > removed),
    second: answer.second - Int(answer.second > removed),
  }
}
