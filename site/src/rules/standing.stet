// The places that each idea could still take. Equal ideas share a place, as in 1, 2, 2, 4.
import ./answer { is_possible }
import ./order { Order }

pub data Standing { key idea: Size, best: Int, worst: Int }

pub fn Standing.is_settled(self) -> Bool { @best == @worst }

// Sorts those that could come highest first, and among them, those that have beaten the fewest. So
// in a knockout, like meets like.
pub fn Standing.seeding(self) -> (Int, Int) { (@best, -@worst) }

// Returns each idea's standing, at that idea's position.
pub fn standings(order: Order) -> List<Standing> {
  claim are_standings(result, order)

  // The range is no wider than the answers leave it.
  claim every it in result { is_exact(it, order) }

  // However the ranking is finished, each idea's place will be in its range.
  claim every places: List<Int> {
    if is_possible(places, order.size, order.answers) {
      every it in result {
        it.best <= 1 + order.ideas().count(other => is_ahead(places, other, it.idea)) <= it.worst
      }
    }
  }

  ideas = order.ideas()
  ideas.map(idea => standing(order, ideas, idea))
}

// The best places follow the order, since whatever is before an idea is also before all that it
// leads.
pub spec fn are_standings(found: [Standing], order: Order) -> Bool {
  found.size == order.size and every a in 0..order.size {
    found[a].idea == a
      and found[a].is_settled() == is_known_against_all(order, a)
      and every b in 0..order.size {
        if order.leads(a, b) { found[a].best + Int(not order.leads(b, a)) <= found[b].best }
      }
  }
}

// At best, an idea comes after just those that are known to be before it. At worst, it comes after
// all that it isn't known to lead.
pub spec fn is_exact(it: Standing, order: Order) -> Bool {
  it.best == 1 + order.ideas().count(other => order.is_before(other, it.idea))
    and it.worst == 1 + order.ideas().count(other => not order.leads(it.idea, other))
}

pub spec fn is_known_against_all(order: Order, idea: Int) -> Bool {
  every other in 0..order.size { order.knows(idea, other) }
}

fn standing(order: Order, ideas: [Size], idea: Size) -> Standing {
  claim every places: List<Int> {
    if is_possible(places, order.size, order.answers)
        and idea < order.size
        and every other in ideas { other < order.size } {
      result.best <= 1 + ideas.count(other => is_ahead(places, other, idea)) <= result.worst
    }
  }

  best = 1 + ideas.count(other => order.is_before(other, idea))
  Standing { idea, best, worst: best + ideas.count(other => not order.knows(idea, other)) }
}

spec fn is_ahead(places: [Int], a: Size, b: Size) -> Bool {
  a < places.size and b < places.size and places[a] < places[b]
}
