// Takes an idea out of an order, and keeps all that was known about the others.
import ./answer { Answer, is_possible }
import ./order { Order, best_places, can_be_finished, needs_a_chain }

part proofs/removal

// The position that an idea had before the removal.
pub spec fn former(idea: Int, removed: Int) -> Int {
  if idea < removed { idea } else { idea + 1 }
}

// If A came before the removed idea and that came before B, then A still comes before B. That's
// kept as an answer of its own, so that the pair isn't asked.
pub fn without_idea(order: Order, removed: Size) -> Order {
  require removed < order.size
  claim result.size == order.size - 1
  claim keeps_order(result, order, removed)
  claim keeps_answers(result.answers, order.answers, removed)

  kept = order.answers.filter(it => not it.mentions(removed)).map(it => close_gap(it, removed))
  proof can_be_finished(order, order.size)
  spec places =
    List.filled_by(order.size - 1, it => best_places(order, order.size)[former(it, removed)])
  prove is_possible(places, order.size - 1, kept)
  var smaller = Order.from_answers(order.size - 1, kept) else panic("fewer answers made a circle")
  prove every it in order.answers { it.mentions(removed) or kept.has(close_gap(it, removed)) }
  bridges = bridges_over(order, removed)
  for at, bridge in bridges {
    invariant smaller.size == order.size - 1
    invariant every it in kept { smaller.answers.has(it) }
    invariant every it in smaller.answers {
      was_known(it, order, removed) and (it.is_inherited or kept.has(it))
    }

    invariant every it in bridges[..at] {
      smaller.leads(moved(it.first, removed), moved(it.second, removed))
    }

    proof makes_nothing_up(order, smaller, removed)
    answer = close_gap(bridge, removed)
    if answer.is_within(smaller.size) and not smaller.knows(answer.first, answer.second) {
      smaller.add(answer)
    }
  }

  proof makes_nothing_up(order, smaller, removed)
  prove keeps_steps(order, smaller, removed)
  prove every a in 0..smaller.size {
    every b in 0..smaller.size {
      if order.leads(former(a, removed), former(b, removed)) { smaller.leads(a, b) }
    }
  } by {
    forgets_nothing(order, smaller, removed, a)
  }

  smaller
}

// Whether the others have just the order that they had, with nothing forgotten or made up.
pub spec fn keeps_order(later: Order, earlier: Order, removed: Size) -> Bool {
  every a in 0..later.size {
    every b in 0..later.size {
      later.leads(a, b) == earlier.leads(former(a, removed), former(b, removed))
    }
  }
}

// Whether the answers about the others are all still in force, and any new one is marked inherited.
pub spec fn keeps_answers(later: [Answer], earlier: [Answer], removed: Size) -> Bool {
  none_is_lost = every was in earlier {
    was.first == removed
      or was.second == removed
      or any now in later { is_renumbered(now, was, removed) }
  }

  none_is_lost and every now in later {
    now.is_inherited or any was in earlier { is_renumbered(now, was, removed) }
  }
}

spec fn is_renumbered(now: Answer, was: Answer, removed: Size) -> Bool {
  former(now.first, removed) == was.first
    and former(now.second, removed) == was.second
    and now.is_tie == was.is_tie
    and now.is_inherited == was.is_inherited
}

// Joins each idea that an answer put ahead of this one to each that an answer put behind it.
fn bridges_over(order: Order, idea: Size) -> List<Answer> {
  claim every it in result { is_bridge(it, order, idea) }
  claim every a in 0..order.size {
    every b in 0..order.size {
      if is_step(order, a, idea) and is_step(order, idea, b) { joins(result, a, b) }
    }
  }

  ahead = order.ideas().filter(other => order.answers.any(it => it.leads(other, idea)))
  behind = order.ideas().filter(other => order.answers.any(it => it.leads(idea, other)))
  var bridges = List<Answer>()
  for row, first in ahead {
    invariant every it in bridges { is_bridge(it, order, idea) }
    invariant every a in ahead[..row] {
      every b in behind { joins(bridges, a, b) }
    }

    for column, second in behind {
      invariant every it in bridges { is_bridge(it, order, idea) }
      invariant every a in ahead[..row] {
        every b in behind { joins(bridges, a, b) }
      }

      invariant every b in behind[..column] { joins(bridges, first, b) }

      bridges.push(Answer { first, second, is_tie: order.leads(second, first), is_inherited: true })
    }
  }

  bridges
}

// The ideas after the removed one each move up a position.
fn close_gap(answer: Answer, removed: Size) -> Answer {
  Answer {
    ..answer,
    first: answer.first - Int(answer.first > removed),
    second: answer.second - Int(answer.second > removed),
  }
}
