// Pairs ideas off in a knockout for the highest place that's still open.
//
// The winner's place is then settled, and only the ideas that lost directly to it can be next, so
// each later place costs a few questions.
import ./order { Order }
import ./question { Question }
import ./standing { Standing, standings }

// Which end of the order a knockout looks for.
pub type Seeking = first | last

// The next question for the top. An idea that can no longer reach it is never asked about again.
pub fn top_question(order: Order, top: Int) -> Question? {
  // A pair whose order follows from the answers is never asked.
  claim if result is some(pair) {
    pair.left < pair.right < order.size and not order.knows(pair.left, pair.right)
  }

  // No question is spent on an idea that can't reach the top.
  claim if result is some(pair) {
    standings(order)[pair.left].best <= top and standings(order)[pair.right].best <= top
  }

  claim never panics

  // The questions stop just when every idea that could be in the top has a certain place.
  claim (result is none) == every idea in standings(order) { idea.best > top or idea.is_settled() }

  all = standings(order)
  (challenger, opponent) = try next_match(order, all, top, :first)

  // All that's before the best of the strangers is before the challenger too.
  prove if every it in all {
    order.knows(challenger.idea, it.idea) or opponent.best <= it.best
  } {
    opponent.best <= challenger.best
  } by {
    prove every it in all {
      if order.is_before(it.idea, opponent.idea) { order.is_before(it.idea, challenger.idea) }
    }

    prove every other in order.ideas() {
      all[other].idea == other
        and if order.is_before(other, opponent.idea) { order.is_before(other, challenger.idea) }
    }
  }

  Question.between(challenger.idea, opponent.idea)
}

// The next question for these ideas, as if there were no others and all their places mattered.
pub fn question_among(order: Order, ideas: [Size], seeking: Seeking) -> Question {
  proved require any a in ideas {
    any b in ideas { not order.knows(a, b) }
  }

  claim never panics
  claim ideas.has(result.left) and ideas.has(result.right)
  claim result.left <= result.right and not order.knows(result.left, result.right)

  field = ideas.map(idea => {
    best =
      1 + ideas.count(it => seeking.leads(order, it, idea) and not seeking.leads(order, idea, it))
    Standing { idea, best, worst: best + ideas.count(it => not order.knows(idea, it)) }
  })

  prove every at, idea in ideas { field[at].idea == idea }
  (challenger, opponent) =
    next_match(order, field, ideas.size, seeking) else panic("they're all in order")
  Question.between(challenger.idea, opponent.idea)
}

// To seek the last, a knockout turns the order upside down.
fn Seeking.leads(self, order: Order, a: Size, b: Size) -> Bool {
  match self {
    :first => order.leads(a, b)
    :last => order.leads(b, a)
  }
}

// Returns a challenger and its opponent, or none if the field's top places are settled.
fn next_match(
  order: Order,
  field: [Standing],
  top: Int,
  seeking: Seeking,
) -> (Standing, Standing)? {
  proved require every it in field { it.worst >= 0 }
  proved require every it in field {
    it.is_settled() or any other in field { not order.knows(it.idea, other.idea) }
  }

  claim never panics
  claim (result is none) == every it in field { it.best > top or it.is_settled() }
  claim if result is some((one, other)) {
    field.has(one)
      and field.has(other)
      and one.best <= top
      and not order.knows(one.idea, other.idea)
  }

  // The opponent could make the top, or else it's the best of those that the challenger could meet.
  claim if result is some((one, other)) {
    other.best <= top
      or every it in field { order.knows(one.idea, it.idea) or other.best <= it.best }
  }

  challenger = try open_ideas(field, top).min_by(it => it.seeding())
  strangers = field.filter(it => not order.knows(challenger.idea, it.idea))
  opponent =
    choose_opponent(field, challenger, strangers, top, (a, b) => seeking.leads(order, a, b))
  (challenger, opponent)
}

// The ideas that are competing for the highest place that's still open.
pub fn contenders(all: [Standing], top: Int) -> List<Standing> {
  open = open_ideas(all, top)
  place = open.map(it => it.best).min() else return []
  open.filter(it => it.best == place)
}

fn open_ideas(all: [Standing], top: Int) -> List<Standing> {
  all.filter(it => it.best <= top and not it.is_settled())
}

// Usually that's another contender. But if that one heads a long line of ideas that are already in
// order, the challenger goes straight to where it's likely to belong in the line. So a new idea
// first meets the last of the top, and if it wins, finds its place by halving.
fn choose_opponent(
  field: [Standing],
  challenger: Standing,
  strangers: [Standing],
  top: Int,
  leads: fn(Size, Size) -> Bool,
) -> Standing {
  proved require not strangers.is_empty()
  claim strangers.has(result)
  claim result.best <= top or every it in strangers { result.best <= it.best }

  rival = strangers.min_by(it => it.seeding()) else panic("there's no rival")
  camp = strangers.filter(it => leads(rival.idea, it.idea))
  var line = camp.filter(
    it => it.best <= top
      and camp.all(other => leads(it.idea, other.idea) or leads(other.idea, it.idea))
  )
  line.sort_by(it => it.best)

  // The challenger is the best of its followers, itself included. They cut the rival's camp into
  // one more part than there are of them, and it's likely to belong at the end of the first. That's
  // the middle of the camp for a lone idea, and the rival itself if the two sides are of a size.
  followers = field.count(it => leads(challenger.idea, it.idea) and not leads(rival.idea, it.idea))
  depth = (camp.size - 1) / (1 + followers)
  line.get(min(depth, line.size - 1)) else rival
}

// The winner among n ideas has beaten about log2(n) of them, and it takes one question fewer than
// that to find the best of those. The rounds aren't quite even, so this is measured: it comes to
// about 0.7 for a dozen ideas, and 0.9 for sixty.
const questions_saved_per_place = 0.85

// Roughly how many questions a new list takes, if none of its ideas are equal.
pub fn estimate_questions(size: Size, top: Int) -> Int {
  var total = F64(max(size - 1, 0))
  for place in 2..=min(top, size - 1) {
    total += max(F64(size - place + 1).log2() - questions_saved_per_place, 0.5)
  }

  total.round().to_int_clamped(0, Int.max_value())
}
