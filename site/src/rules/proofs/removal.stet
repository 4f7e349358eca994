// Why the answers that are kept, with the bridges, give just the order that there was.
part of removal

// The position that an idea has after the removal.
spec fn moved(idea: Int, removed: Int) -> Int {
  if idea > removed { idea - 1 } else { idea }
}

// Whether a single answer puts `high` ahead of `low` or level with it.
spec fn is_step(order: Order, high: Size, low: Size) -> Bool {
  any it in order.answers { it.leads(high, low) }
}

spec fn is_bridge(it: Answer, order: Order, idea: Size) -> Bool {
  is_step(order, it.first, idea)
    and is_step(order, idea, it.second)
    and it.is_tie == order.leads(it.second, it.first)
    and it.is_inherited
}

spec fn joins(bridges: [Answer], high: Size, low: Size) -> Bool {
  any it in bridges { it.first == high and it.second == low }
}

// Whether this answer about the remaining ideas was already true of them.
spec fn was_known(it: Answer, order: Order, removed: Size) -> Bool {
  (first, second) = (former(it.first, removed), former(it.second, removed))
  order.leads(first, second) and order.leads(second, first) == it.is_tie
}

// Whether `high` led `low` before the removal, and they're still equal if they were.
spec fn led_before(order: Order, smaller: Order, removed: Size, high: Size, low: Size) -> Bool {
  (first, second) = (former(high, removed), former(low, removed))
  order.leads(first, second) and (smaller.leads(low, high) or not order.leads(second, first))
}

// If each answer was already true, then so is all that follows from them.
proof fn makes_nothing_up(order: Order, smaller: Order, removed: Size) {
  require removed < order.size and smaller.size == order.size - 1
  require every it in smaller.answers { was_known(it, order, removed) }
  claim every a in 0..smaller.size {
    every b in 0..smaller.size {
      if smaller.leads(a, b) { led_before(order, smaller, removed, a, b) }
    }
  } by {
    needs_a_chain(
      smaller,
      List.filled_by(smaller.size, it => led_before(order, smaller, removed, a, it)),
    )
  }
}

// Whether `from` still leads this idea. For the removed one, it has to lead one just ahead of it.
spec fn still_leads(order: Order, smaller: Order, removed: Size, from: Size, idea: Size) -> Bool {
  if idea != removed { return smaller.leads(from, moved(idea, removed)) }
  any last in 0..order.size {
    last != removed and is_step(order, last, removed) and smaller.leads(from, moved(last, removed))
  }
}

// Whether all is still known that one answer said, or that two said by way of the removed idea.
spec fn keeps_steps(order: Order, smaller: Order, removed: Size) -> Bool {
  every a in 0..order.size {
    every b in 0..order.size {
      if is_step(order, a, b) or (is_step(order, a, removed) and is_step(order, removed, b)) {
        a == removed or b == removed or smaller.leads(moved(a, removed), moved(b, removed))
      }
    }
  }
}

// Every chain is made of those steps, so its ends are still in order.
proof fn forgets_nothing(order: Order, smaller: Order, removed: Size, from: Size) {
  require removed < order.size and from < smaller.size and smaller.size == order.size - 1
  require keeps_steps(order, smaller, removed)
  claim every to in 0..smaller.size {
    if order.leads(former(from, removed), former(to, removed)) { smaller.leads(from, to) }
  }

  // No answer leads out of the ideas that `from` still leads.
  led = List.filled_by(order.size, it => still_leads(order, smaller, removed, from, it))
  needs_a_chain(order, led)
}
