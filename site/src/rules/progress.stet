// The figures that say how far the work has got.
import ./knockout { contenders }
import ./order { Order }
import ./standing { Standing, standings }

pub data Progress {
  // How many of the top places are certain, including those that a tie has used up.
  settled_places: Int,
  // The highest top place that isn't certain, and how many ideas could take it.
  contested_place: Int?,
  contender_count: Int,
  // Every pair whose order is known is counted in one of these two.
  answered_pairs: Int,
  inferred_pairs: Int,
}

pub fn measure(order: Order, top: Int) -> Progress {
  all = standings(order)
  racing = contenders(all, top)

  // Each idea that's in no order with this one widens its range by a place.
  known_pairs = all.sum(it => order.size - 1 - (it.worst - it.best)) / 2
  answered_pairs = order.answers.count(it => not it.is_inherited)
  Progress {
    settled_places: count_settled_places(all, top),
    contested_place: racing.first()?.best,
    contender_count: racing.size,
    answered_pairs,
    inferred_pairs: known_pairs - answered_pairs,
  }
}

// Equal ideas use up a place each, which may take some of them past the top.
fn count_settled_places(all: [Standing], top: Int) -> Int {
  settled = all.filter(it => it.is_settled())
  settled.count(it => {
    equals_above = settled.count(other => other.best == it.best and other.idea < it.idea)
    it.best + equals_above <= top
  })
}
