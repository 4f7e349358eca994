// Splits the ideas into those that have been put in order and those that haven't.
import ./answer { is_possible }
import ./certainty { Certainty }
import ./order { Order, needs_a_mention }
import ./standing { Standing, are_standings, is_exact, is_known_against_all, standings }

part proofs/ranking

// Each list is in order of the best place that its ideas could take. That's the place that a ranked
// idea is shown in, in pencil until it's settled.
pub type Ranking { pub readonly ranked: List<Standing>, pub readonly unranked: List<Standing> }
  claim is_numbered(@ranked)

// Whether the places go down the list as in 1, 2, 2, 4, perhaps with gaps. Ideas that share a place
// share their range.
pub spec fn is_numbered(ranked: [Standing]) -> Bool {
  is_sorted = every later in 0..ranked.size {
    every earlier in 0..=later { 1 <= ranked[earlier].best <= ranked[later].best }
  }

  is_sorted and every high in ranked {
    every low in ranked { leaves_room(ranked, high, low) }
  }
}

spec fn leaves_room(ranked: [Standing], high: Standing, low: Standing) -> Bool {
  if high.best == low.best { return high.worst == low.worst }
  low.best < high.best or low.best >= high.best + ranked.count(it => it.best == high.best)
}

pub fn rank(order: Order, top: Int, certainties: [Certainty]) -> Ranking {
  claim never panics

  // Each idea appears exactly once.
  claim is_permutation(result.ranked + result.unranked, standings(order))
  claim is_permutation(
    result.ranked.map(it => it.idea) + result.unranked.map(it => it.idea),
    order.ideas(),
  )

  // The places agree with every answer in force.
  claim every answer in order.answers {
    every a in result.ranked + result.unranked {
      every b in result.ranked + result.unranked {
        if a.idea == answer.first and b.idea == answer.second {
          if answer.is_tie { a.best == b.best } else { a.best < b.best }
        }
      }
    }
  }

  // No order is made up: the answers put each ranked idea ahead of the later ones, or level.
  claim every later in 0..result.ranked.size {
    every earlier in 0..later {
      order.leads(result.ranked[earlier].idea, result.ranked[later].idea)
    }
  }

  // An idea whose place is certain is never left unranked, or shown with any doubt.
  claim every left in result.unranked { not is_known_against_all(order, left.idea) }
  claim every it in result.ranked {
    (it.best == it.worst) == is_known_against_all(order, it.idea)
  }

  // Any other idea is ranked just when it may be pencilled in.
  claim every it in result.ranked {
    is_known_against_all(order, it.idea) or deserves_pencil(it, order, top, certainties)
  }

  claim every left in result.unranked { not deserves_pencil(left, order, top, certainties) }

  // An idea that no answer mentions is unranked, unless it's the only one.
  claim every it in result.ranked {
    if every answer in order.answers { answer.first != it.idea and answer.second != it.idea } {
      order.size == 1
    }
  } by {
    needs_a_mention(order, it.idea)
    prove order.knows(it.idea, 0) and order.knows(it.idea, order.size - 1)
  }

  // Only an idea that was added since a place was certain can change it. Every other idea is on the
  // same side of a ranked one, however the ranking is finished.
  claim every places: List<Int> {
    if is_possible(places, order.size, order.answers) {
      every it in result.ranked {
        every other in 0..order.size {
          order.is_before(other, it.idea) == (places[other] < places[it.idea])
            or any was in certainties { was.idea == it.idea and other >= was.among }
        }
      }
    }
  }

  all = standings(order)
  prove all.map(it => it.idea) == order.ideas()
  var ranked = List<Standing>(), unranked = List<Standing>()
  for at, it in all {
    invariant is_permutation(ranked + unranked, all[..at])

    if it.is_settled() or may_be_pencilled(it, order, top, certainties) {
      ranked.push(it)
    } else {
      unranked.push(it)
    }
  }

  // Of any two ranked ideas, the older was already there when the newer one's place was certain.
  prove every it in ranked {
    every older in 0..=it.idea { order.knows(it.idea, older) }
  }

  ranked.sort_by(it => it.best)
  unranked.sort_by(it => (it.best, it.worst))
  prove every it in ranked { all.has(it) and is_exact(it, order) }
  prove every a in ranked {
    every b in ranked { is_placed_truly(order, a, b) }
  }

  prove every high in ranked {
    every low in ranked { leaves_room(ranked, high, low) }
  } by {
    ties_leave_room(order, all, ranked, unranked, high, low)
  }

  Ranking { ranked, unranked }
}

// The rule for the pencil, as README.md gives it. Keep it apart from `may_be_pencilled` and that
// function's helpers, so that one slip can't change both.
pub spec fn deserves_pencil(
  it: Standing,
  order: Order,
  top: Int,
  certainties: [Certainty],
) -> Bool {
  could_make_top = it.best <= top
  has_come_up = any answer in order.answers { answer.first == it.idea or answer.second == it.idea }
  only_newer_are_open = any was in certainties {
    was.idea == it.idea and every other in 0..order.size {
      order.leads(it.idea, other) or order.leads(other, it.idea) or other >= was.among
    }
  }

  could_make_top and has_come_up and only_newer_are_open
}

// So that adding ideas doesn't blank the order, a top place that was certain is kept for as long as
// only the newer ideas could change it.
fn may_be_pencilled(it: Standing, order: Order, top: Int, certainties: [Certainty]) -> Bool {
  it.best <= top
    and certainties.any(was => was.idea == it.idea and was.still_holds(order))
    and order.answers.any(answer => answer.mentions(it.idea))
}
