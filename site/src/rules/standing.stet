// The places that each idea could still take. Equal ideas share a place, as in 1, 2, 2, 4.
import ./answer { is_possible }
import ./order { Order, never_guesses }

pub data Standing { key idea: Size, best: Int, worst: Int }

pub fn Standing.is_settled(self) -> Bool { @best == @worst }

// Returns each idea's standing, at that idea's position.
pub fn standings(order: Order) -> List<Standing> {
  claim are_standings(result, order)

  // However the ranking is finished, each idea's place will be in its range.
  claim every places: List<Int> {
    if is_possible(places, order.size, order.answers) {
      every it in result {
        it.best <= 1 + order.ideas().count(other => is_ahead(places, other, it.idea)) <= it.worst
      }
    }
  }

  ideas = order.ideas()
  found = ideas.map(idea => standing(order, ideas, idea))
  prove every a in 0..order.size {
    every b in 0..order.size {
      if order.leads(a, b) { found[a].best + Int(not order.leads(b, a)) <= found[b].best }
    }
  } by {
    more_are_before(order, ideas, a, b)
  }

  found
}

pub spec fn are_standings(found: [Standing], order: Order) -> Bool {
  found.size == order.size and every a in 0..order.size {
    found[a].idea == a
      and found[a].is_settled() == is_known_against_all(order, a)
      and every b in 0..order.size {
        if order.leads(a, b) { found[a].best + Int(not order.leads(b, a)) <= found[b].best }
      }
  }
}

pub spec fn is_known_against_all(order: Order, idea: Int) -> Bool {
  every other in 0..order.size { order.knows(idea, other) }
}

fn standing(order: Order, ideas: [Size], idea: Size) -> Standing {
  claim every places: List<Int> {
    if is_possible(places, order.size, order.answers)
        and idea < order.size
        and every other in ideas { other < order.size } {
      result.best <= 1 + ideas.count(other => is_ahead(places, other, idea)) <= result.worst
    }
  } by {
    never_guesses(order)
    range_holds_place(order, ideas, idea, places)
  }

  best = 1 + ideas.count(other => order.is_before(other, idea))
  Standing { idea, best, worst: best + ideas.count(other => not order.knows(idea, other)) }
}

// Whatever is before a is before b as well, and so is a itself unless the two are equal.
proof fn more_are_before(order: Order, ideas: [Size], a: Size, b: Size) {
  require order.leads(a, b)
  claim ideas.count(other => order.is_before(other, a))
      + Int(ideas.has(a) and not order.leads(b, a))
    <= ideas.count(other => order.is_before(other, b))

  if ideas.size > 0 { more_are_before(order, ideas[..ideas.size - 1], a, b) }
}

spec fn is_ahead(places: [Int], a: Size, b: Size) -> Bool {
  a < places.size and b < places.size and places[a] < places[b]
}

// The ideas that end up ahead include all that are known to be, and none that's known not to be.
proof fn range_holds_place(order: Order, ideas: [Size], idea: Size, places: [Int]) {
  require every other in ideas {
    if order.knows(idea, other) {
      order.is_before(other, idea) == is_ahead(places, other, idea)
    }
  }

  claim ideas.count(other => order.is_before(other, idea))
    <= ideas.count(other => is_ahead(places, other, idea))
    <= ideas.count(other => order.is_before(other, idea))
      + ideas.count(other => not order.knows(idea, other))

  if ideas.size > 0 {
    range_holds_place(order, ideas[..ideas.size - 1], idea, places)
  }
}
