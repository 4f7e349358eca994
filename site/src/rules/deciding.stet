// Chooses the questions that decide the release, once the top is settled.
//
// The ideas that may fit hold a knockout of their own. Each drops out as soon as it's known to fit
// or not to, so the release isn't put in order for its own sake.
import ./order { Order }
import ./points { Capacity, Points }
import ./question { Question, choose_opponent, next_question }
import ./release { Mark, plan, room_taken }
import ./standing { Standing, standings }

pub fn question_to_ask(order: Order, top: Int, sizes: [Points?], capacity: Capacity?) -> Question? {
  require sizes.size == order.size
  claim never panics

  // A pair whose order follows from the answers is never asked.
  claim if result is some(pair) {
    pair.left < pair.right < order.size and not order.knows(pair.left, pair.right)
  }

  // The top is settled first, by the same questions as if there were no capacity.
  claim if capacity is none or not is_top_settled(order, top) {
    result == next_question(order, top)
  }

  // The questions stop just when the top is settled and no idea may fit.
  claim (result is none)
    == (is_top_settled(order, top)
      and if capacity is some(points) { not plan(order, sizes, points).marks.has(:may_fit) })

  // Each further question includes an idea that may fit, and none that's passed over.
  claim if is_top_settled(order, top) and capacity is some(points) and result is some(pair) {
    helps_decide(pair, plan(order, sizes, points).marks)
  }

  claim if result is some(pair) { is_worth_asking(pair, order, top, sizes, capacity) }

  if next_question(order, top) is some(pair) { return pair }
  release_question(order, sizes, try capacity)
}

// Whether the rules allow a question about this pair now. Keep it apart from `Pool`, so that one
// slip can't change both.
pub spec fn is_worth_asking(
  pair: Question,
  order: Order,
  top: Int,
  sizes: [Points?],
  capacity: Capacity?,
) -> Bool {
  sizes.size == order.size
    and pair.left < pair.right < order.size
    and not order.knows(pair.left, pair.right)
    and if is_top_settled(order, top) {
      capacity is some(points) and helps_decide(pair, plan(order, sizes, points).marks)
    } else {
      standings(order)[pair.left].best <= top and standings(order)[pair.right].best <= top
    }
}

spec fn is_top_settled(order: Order, top: Int) -> Bool {
  every it in standings(order) { it.best > top or it.best == it.worst }
}

spec fn helps_decide(pair: Question, marks: [Mark]) -> Bool {
  both = [marks.get(pair.left), marks.get(pair.right)]
  both.has(:may_fit) and not both.has(:too_big) and not both.has(:no_size)
}

fn release_question(order: Order, sizes: [Points?], capacity: Capacity) -> Question? {
  proved require sizes.size == order.size

  release = plan(order, sizes, capacity)
  open = order.ideas().filter(it => release.marks[it] == :may_fit)
  if open.is_empty() { return none }

  // If there's room for most of them, it's quicker to look for those that are left out.
  seeks_last = 2 * (capacity - release.points) > open.sum(it => room_taken(sizes[it], capacity))
  if open.any(it => has_stranger(order, it, open)) { return knockout(order, open, seeks_last) }

  // They're all in order, so they meet the strongest idea that could still push one of them out.
  outsider = standings(order)
      .filter(
        it => not release.marks[it.idea].is_passed_over and has_stranger(order, it.idea, open)
      )
      .min_by(it => (it.best, -it.worst))
    else panic("an idea may fit, but nothing could push it out")
  knockout(order, open + [outsider.idea], seeks_last)
}

fn has_stranger(order: Order, idea: Size, others: [Size]) -> Bool {
  others.any(other => not order.knows(idea, other))
}

// Pairs these ideas as `next_question` would if there were no others. To seek the last of them, it
// turns the order upside down.
fn knockout(order: Order, ideas: [Size], seeks_last: Bool) -> Question {
  proved require any a in ideas {
    any b in ideas { not order.knows(a, b) }
  }

  claim ideas.has(result.left) and ideas.has(result.right)
  claim result.left <= result.right and not order.knows(result.left, result.right)

  field = ideas.map(idea => {
    best = 1 + ideas.count(it => if seeks_last {
      order.is_before(idea, it)
    } else {
      order.is_before(it, idea)
    })

    Standing { idea, best, worst: best + ideas.count(it => not order.knows(idea, it)) }
  })

  prove every at, idea in ideas { field[at].idea == idea }
  challenger = field.filter(it => not it.is_settled()).min_by(it => (it.best, -it.worst))
    else panic("they're all in order")
  prove any other in ideas { not order.knows(challenger.idea, other) }
  strangers = field.filter(it => not order.knows(challenger.idea, it.idea))
  opponent = choose_opponent(field, challenger, strangers, ideas.size, (a, b) => if seeks_last {
    order.leads(b, a)
  } else {
    order.leads(a, b)
  })

  Question { left: min(challenger.idea, opponent.idea), right: max(challenger.idea, opponent.idea) }
}
