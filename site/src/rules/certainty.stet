// Remembers whose places were certain when ideas were added, since only those may be pencilled in.
import json { Json }
import ./order { Order }
import ./removal { former }
import ./standing { standings }

// Says that this idea's place was certain among the first `among` ideas. New ideas go at the end of
// the backlog, so all the others have been added since.
pub data Certainty is Json { idea: Size, among: Size } where idea < among

pub fn Certainty.still_holds(self, order: Order) -> Bool {
  claim result == every other in 0..order.size { other >= @among or order.knows(@idea, other) }

  order.ideas().all(other => other >= @among or order.knows(@idea, other))
}

// What to remember as ideas are added to this order. Each idea keeps only its latest certainty.
pub fn after_adding(earlier: [Certainty], order: Order) -> List<Certainty> {
  fresh = standings(order)
    .filter(it => it.is_settled())
    .map(it => Certainty { idea: it.idea, among: order.size })
  earlier.filter(it => not fresh.any(other => other.idea == it.idea)) + fresh
}

// The ideas after the removed one each move up a position.
pub fn after_removing(earlier: [Certainty], removed: Size) -> List<Certainty> {
  claim are_carried_over(result, earlier, removed)

  earlier.filter(it => it.idea != removed).map(it => Certainty {
    idea: it.idea - Int(it.idea > removed),
    among: it.among - Int(it.among > removed),
  })
}

// Whether the other ideas have just the certainties that they had before the removal.
pub spec fn are_carried_over(later: [Certainty], earlier: [Certainty], removed: Size) -> Bool {
  none_is_lost = every was in earlier {
    was.idea == removed or any now in later { means_the_same(now, was, removed) }
  }

  none_is_lost and every now in later {
    any was in earlier { means_the_same(now, was, removed) }
  }
}

// Whether both are about the same idea, and count the same ideas as added since.
spec fn means_the_same(now: Certainty, was: Certainty, removed: Size) -> Bool {
  former(now.idea, removed) == was.idea and every other: Size {
    (other >= now.among) == (former(other, removed) >= was.among)
  }
}
