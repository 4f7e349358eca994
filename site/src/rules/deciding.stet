// Chooses the questions that decide the release, once the top is settled.
//
// The ideas that may fit hold a knockout of their own. Each drops out as soon as it's known to fit
// or not to, so the release isn't put in order for its own sake.
import ./knockout { Seeking, question_among, top_question }
import ./order { Order }
import ./points { Capacity, Points }
import ./question { Question }
import ./release { Mark, plan, room_taken }
import ./standing { standings }

pub fn question_to_ask(order: Order, top: Int, sizes: [Points?], capacity: Capacity?) -> Question? {
  require sizes.size == order.size
  claim never panics

  // A pair whose order follows from the answers is never asked.
  claim if result is some(pair) {
    pair.left < pair.right < order.size and not order.knows(pair.left, pair.right)
  }

  // The top is settled first, by the same questions as if there were no capacity.
  claim if capacity is none or not is_top_settled(order, top) { result == top_question(order, top) }

  // The questions stop just when the top is settled and no idea may fit.
  claim (result is none)
    == (is_top_settled(order, top)
      and if capacity is some(points) { not plan(order, sizes, points).marks.has(:may_fit) })

  // Each further question includes an idea that may fit, and none that's passed over.
  claim if is_top_settled(order, top) and capacity is some(points) and result is some(pair) {
    helps_decide(pair, plan(order, sizes, points).marks)
  }

  claim if result is some(pair) { is_worth_asking(pair, order, top, sizes, capacity) }

  if top_question(order, top) is some(pair) { return pair }
  release_question(order, sizes, try capacity)
}

// Whether the rules allow a question about this pair now. Keep it apart from `Pool`, so that one
// slip can't change both.
pub spec fn is_worth_asking(
  pair: Question,
  order: Order,
  top: Int,
  sizes: [Points?],
  capacity: Capacity?,
) -> Bool {
  sizes.size == order.size
    and pair.left < pair.right < order.size
    and not order.knows(pair.left, pair.right)
    and if is_top_settled(order, top) {
      capacity is some(points) and helps_decide(pair, plan(order, sizes, points).marks)
    } else {
      standings(order)[pair.left].best <= top and standings(order)[pair.right].best <= top
    }
}

spec fn is_top_settled(order: Order, top: Int) -> Bool {
  every it in standings(order) { it.best > top or it.best == it.worst }
}

spec fn helps_decide(pair: Question, marks: [Mark]) -> Bool {
  both = [marks.get(pair.left), marks.get(pair.right)]
  both.has(:may_fit) and not both.has(:too_big) and not both.has(:no_size)
}

fn release_question(order: Order, sizes: [Points?], capacity: Capacity) -> Question? {
  proved require sizes.size == order.size

  release = plan(order, sizes, capacity)
  open = order.ideas().filter(it => release.marks[it] == :may_fit)
  if open.is_empty() { return none }

  // If there's room for most of them, it's quicker to look for those that are left out.
  wanted = open.sum(it => room_taken(sizes[it], capacity))
  seeking = if 2 * (capacity - release.points) > wanted { Seeking.last } else { :first }
  if open.any(it => has_stranger(order, it, open)) { return question_among(order, open, seeking) }

  // They're all in order, so they meet the strongest idea that could still push one of them out.
  outsider = standings(order)
      .filter(
        it => not release.marks[it.idea].is_passed_over and has_stranger(order, it.idea, open)
      )
      .min_by(it => it.seeding())
    else panic("an idea may fit, but nothing could push it out")
  question_among(order, open + [outsider.idea], seeking)
}

fn has_stranger(order: Order, idea: Size, others: [Size]) -> Bool {
  others.any(other => not order.knows(idea, other))
}
