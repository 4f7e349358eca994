// Remembers whose places were certain when ideas were added, since only those may be pencilled in.
import json { Json }
import ./order { Order }
import ./standing { standings }

// Says that this idea's place was certain among the first `among` ideas. New ideas go at the end of
// the backlog, so all the others have been added since.
pub data Certainty is Json { idea: Size, among: Size } where idea < among

pub fn Certainty.still_holds(self, order: Order) -> Bool {
  claim result == every other in 0..order.size { other >= @among or order.knows(@idea, other) }

  order.ideas().all(other => other >= @among or order.knows(@idea, other))
}

// What to remember as ideas are added to this order. Each idea keeps only its latest certainty.
pub fn after_adding(earlier: [Certainty], order: Order) -> List<Certainty> {
  fresh = standings(order)
    .filter(it => it.is_settled())
    .map(it => Certainty { idea: it.idea, among: order.size })
  earlier.filter(it => not fresh.any(other => other.idea == it.idea)) + fresh
}

// The ideas after the removed one each move up a position.
pub fn after_removing(earlier: [Certainty], removed: Size) -> List<Certainty> {
  earlier.filter(it => it.idea != removed).map(it => Certainty {
    idea: it.idea - Int(it.idea > removed),
    among: it.among - Int(it.among > removed),
  })
}
