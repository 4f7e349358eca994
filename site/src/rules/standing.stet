// The places that each idea could still take. Equal ideas share a place, as in 1, 2, 2, 4.
import ./order { Order }

pub data Standing { key idea: Size, best: Int, worst: Int }

pub fn Standing.is_settled(self) -> Bool { @best == @worst }

// Returns each idea's standing, at that idea's position.
pub fn standings(order: Order) -> List<Standing> {
  claim are_standings(result, order)

  ideas = order.ideas()
  found = ideas.map(idea => standing(order, ideas, idea))
  prove every a in 0..order.size {
    every b in 0..order.size {
      if order.leads(a, b) { found[a].best + Int(not order.leads(b, a)) <= found[b].best }
    }
  } by {
    more_are_before(order, ideas, a, b)
  }

  found
}

pub spec fn are_standings(found: [Standing], order: Order) -> Bool {
  found.size == order.size and every a in 0..order.size {
    found[a].idea == a
      and found[a].is_settled() == is_known_against_all(order, a)
      and every b in 0..order.size {
        if order.leads(a, b) { found[a].best + Int(not order.leads(b, a)) <= found[b].best }
      }
  }
}

pub spec fn is_known_against_all(order: Order, idea: Int) -> Bool {
  every other in 0..order.size { order.knows(idea, other) }
}

fn standing(order: Order, ideas: [Size], idea: Size) -> Standing {
  best = 1 + ideas.count(other => order.is_before(other, idea))
  Standing { idea, best, worst: best + ideas.count(other => not order.knows(idea, other)) }
}

// Whatever is before a is before b as well, and so is a itself unless the two are equal.
proof fn more_are_before(order: Order, ideas: [Size], a: Size, b: Size) {
  require order.leads(a, b)
  claim ideas.count(other => order.is_before(other, a))
      + Int(ideas.has(a) and not order.leads(b, a))
    <= ideas.count(other => order.is_before(other, b))

  if ideas.size > 0 { more_are_before(order, ideas[..ideas.size - 1], a, b) }
}
