// Splits the ideas into those that have been put in order and those that haven't.
import ./answer { is_possible }
import ./certainty { Certainty }
import ./order { Order }
import ./standing { Standing, are_standings, is_known_against_all, standings }

// Each list is in order of the best place that its ideas could take. That's the place that a ranked
// idea is shown in, in pencil until it's settled.
pub data Ranking { ranked: List<Standing>, unranked: List<Standing> }

pub fn rank(order: Order, top: Int, certainties: [Certainty]) -> Ranking {
  // Each idea appears exactly once.
  claim is_permutation(result.ranked + result.unranked, standings(order))

  // The places agree with every answer in force.
  claim every answer in order.answers {
    every a in result.ranked + result.unranked {
      every b in result.ranked + result.unranked {
        if a.idea == answer.first and b.idea == answer.second {
          if answer.is_tie { a.best == b.best } else { a.best < b.best }
        }
      }
    }
  }

  // No order is made up: the answers put each ranked idea ahead of the later ones, or level.
  claim every later in 0..result.ranked.size {
    every earlier in 0..later {
      order.leads(result.ranked[earlier].idea, result.ranked[later].idea)
    }
  }

  // An idea whose place is certain is never left unranked.
  claim every left in result.unranked { not is_known_against_all(order, left.idea) }

  // Any other idea is ranked just when it may be pencilled in.
  claim every it in result.ranked {
    is_known_against_all(order, it.idea) or may_be_pencilled(it, order, top, certainties)
  }

  claim every left in result.unranked { not may_be_pencilled(left, order, top, certainties) }

  // Only an idea that was added since a place was certain can change it. Every other idea is on the
  // same side of a ranked one, however the ranking is finished.
  claim every places: List<Int> {
    if is_possible(places, order.size, order.answers) {
      every it in result.ranked {
        every other in 0..order.size {
          order.is_before(other, it.idea) == (places[other] < places[it.idea])
            or any was in certainties { was.idea == it.idea and other >= was.among }
        }
      }
    }
  }

  var ranking = split(order, standings(order), top)
  ranking.ranked.sort_by(it => it.best)
  ranking.unranked.sort_by(it => (it.best, it.worst))
  ranking
}

// Older ideas are tried first, so the order holds still while a new one is being slotted in.
fn split(order: Order, all: [Standing], top: Int) -> Ranking {
  proved require are_standings(all, order)
  claim is_permutation(result.ranked + result.unranked, all)
  claim are_in_order(result.ranked, order)
  claim every left in result.unranked { not is_known_against_all(order, left.idea) }

  var ranked = List<Standing>(), unranked = List<Standing>()
  for at, candidate in all {
    invariant is_permutation(ranked + unranked, all[..at])

    fits = ranked.all(other => order.knows(candidate.idea, other.idea))
    if fits and deserves_place(candidate, order.size, top) {
      ranked.push(candidate)
    } else {
      unranked.push(candidate)
    }
  }

  Ranking { ranked, unranked }
}

spec fn are_in_order(ranked: [Standing], order: Order) -> Bool {
  every a in ranked {
    every b in ranked { order.knows(a.idea, b.idea) }
  }
}

// So that adding ideas doesn't blank the order, a top place that was certain is kept for as long as
// only the newer ideas could change it.
fn may_be_pencilled(it: Standing, order: Order, top: Int, certainties: [Certainty]) -> Bool {
  it.best <= top
    and certainties.any(was => was.idea == it.idea and was.still_holds(order))
    and order.answers.any(answer => answer.mentions(it.idea))
}

// Only the top places are pencilled in, and never with an idea that nothing is known about.
fn deserves_place(candidate: Standing, size: Int, top: Int) -> Bool {
  is_compared = candidate.best > 1 or candidate.worst < size
  candidate.is_settled() or (is_compared and candidate.best <= top)
}
