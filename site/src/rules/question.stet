// Chooses the next pair to ask about.
//
// It runs a knockout for the highest place that's still open. The winner's place is then settled,
// and only the ideas that lost directly to it can be next, so each later place costs a few
// questions. An idea that can no longer reach the top is never asked about again.
import ./order { Order }
import ./standing { Standing, standings }

pub data Question { left: Size, right: Size }

pub fn next_question(order: Order, top: Int) -> Question? {
  // A pair whose order follows from the answers is never asked.
  claim if result is some(pair) {
    pair.left < pair.right < order.size and not order.knows(pair.left, pair.right)
  }

  // No question is spent on an idea that can't reach the top.
  claim if result is some(pair) {
    standings(order)[pair.left].best <= top and standings(order)[pair.right].best <= top
  }

  claim never panics

  // The questions stop just when every idea that could be in the top has a certain place.
  claim (result is none) == every idea in standings(order) { idea.best > top or idea.is_settled() }

  all = standings(order)

  // Like meets like: the challenger and its rival are the two that have beaten the fewest.
  challenger = try open_ideas(all, top).min_by(it => (it.best, -it.worst))
  strangers = all.filter(it => not order.knows(challenger.idea, it.idea))
  opponent = choose_opponent(all, challenger, strangers, top, (a, b) => order.leads(a, b))

  // All that's before the best of the strangers is before the challenger too.
  prove if every it in strangers { opponent.best <= it.best } {
    opponent.best <= challenger.best
  } by {
    prove every it in all {
      if order.is_before(it.idea, opponent.idea) { order.is_before(it.idea, challenger.idea) }
    }

    prove every other in order.ideas() {
      all[other].idea == other
        and if order.is_before(other, opponent.idea) { order.is_before(other, challenger.idea) }
    }
  }

  Question { left: min(challenger.idea, opponent.idea), right: max(challenger.idea, opponent.idea) }
}

// The ideas that are competing for the highest place that's still open.
pub fn contenders(all: [Standing], top: Int) -> List<Standing> {
  open = open_ideas(all, top)
  place = open.map(it => it.best).min() else return []
  open.filter(it => it.best == place)
}

fn open_ideas(all: [Standing], top: Int) -> List<Standing> {
  all.filter(it => it.best <= top and not it.is_settled())
}

// Usually that's another contender. But if that one heads a long line of ideas that are already in
// order, the challenger goes straight to where it's likely to belong in the line. So a new idea
// first meets the last of the top, and if it wins, finds its place by halving.
pub fn choose_opponent(
  all: [Standing],
  challenger: Standing,
  strangers: [Standing],
  top: Int,
  leads: fn(Size, Size) -> Bool,
) -> Standing {
  proved require not strangers.is_empty()
  claim strangers.has(result)
  claim result.best <= top or every it in strangers { result.best <= it.best }

  rival = strangers.min_by(it => (it.best, -it.worst)) else panic("there's no rival")
  camp = strangers.filter(it => leads(rival.idea, it.idea))
  var line = camp.filter(
    it => it.best <= top
      and camp.all(other => leads(it.idea, other.idea) or leads(other.idea, it.idea))
  )
  line.sort_by(it => it.best)

  followers = all.count(it => leads(challenger.idea, it.idea) and not leads(rival.idea, it.idea))
  depth = (camp.size - 1) / (1 + followers)
  line.get(min(depth, line.size - 1)) else rival
}

// Roughly how many questions a new list takes, if none of its ideas are equal.
pub fn estimate_questions(size: Size, top: Int) -> Int {
  var total = F64(max(size - 1, 0))
  for place in 2..=min(top, size - 1) { total += max(F64(size - place + 1).log2() - 0.85, 0.5) }

  total.round().to_int_clamped(0, Int.max_value())
}
