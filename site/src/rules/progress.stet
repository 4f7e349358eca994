// The figures that say how far the work has got.
import ./order { Order }
import ./question { contenders }
import ./standing { standings }

pub data Progress {
  // How many of the top places are certain, counting down from first place.
  settled_places: Int,
  // How many ideas could take the place after those.
  contender_count: Int,
  // Every pair whose order is known is counted in one of these two.
  answered_pairs: Int,
  inferred_pairs: Int,
}

pub fn measure(order: Order, top: Int) -> Progress {
  all = standings(order)
  racing = contenders(all, top)

  // Each idea that's in no order with this one widens its range by a place.
  known_pairs = all.sum(it => order.size - 1 - (it.worst - it.best)) / 2
  answered_pairs = order.answers.count(it => not it.is_inherited)
  Progress {
    settled_places: if racing.first() is some(first) {
      first.best - 1
    } else {
      min(top, Int(order.size))
    },
    contender_count: racing.size,
    answered_pairs,
    inferred_pairs: known_pairs - answered_pairs,
  }
}
