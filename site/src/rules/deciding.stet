// Chooses the questions that settle the top, and then those that decide the release.
import ./knockout { Seeking, question_among, top_question }
import ./order { Order }
import ./question { Question, Situation, helps_decide, is_top_settled, is_worth_asking }
import ./release { plan, room_taken }
import ./standing { standings }

// The question to ask if nothing has been put off.
pub fn usual_question(now: Situation) -> Question? {
  claim never panics

  // A pair whose order follows from the answers is never asked.
  claim if result is some(pair) {
    pair.left < pair.right < now.order.size and not now.order.knows(pair.left, pair.right)
  }

  // The top is settled first, by the same questions as if there were no capacity.
  claim if now.capacity is none or not is_top_settled(now) {
    result == top_question(now.order, now.top)
  }

  // The questions stop just when the top is settled and no idea may fit.
  claim (result is none)
    == (is_top_settled(now)
      and if now.capacity is some(points) {
        not plan(now.order, now.sizes, points).marks.has(:may_fit)
      })

  // Each further question includes an idea that may fit, and none that's passed over.
  claim if is_top_settled(now) and now.capacity is some(points) and result is some(pair) {
    helps_decide(pair, plan(now.order, now.sizes, points).marks)
  }

  claim if result is some(pair) { is_worth_asking(pair, now) }

  if top_question(now.order, now.top) is some(pair) { return pair }
  release_question(now)
}

// The ideas that may fit hold a knockout of their own. Each drops out as soon as it's known to fit
// or not to, so the release isn't put in order for its own sake.
fn release_question(now: Situation) -> Question? {
  claim never panics

  order = now.order
  release = plan(order, now.sizes, try now.capacity)
  open = order.ideas().filter(it => release.marks[it] == :may_fit)
  if open.is_empty() { return none }

  // If there's room for most of them, it's quicker to look for those that are left out.
  wanted = open.sum(it => room_taken(now.sizes[it], release.capacity))
  seeking = if 2 * (release.capacity - release.points) > wanted { Seeking.last } else { :first }
  if open.any(it => has_stranger(order, it, open)) { return question_among(order, open, seeking) }

  // They're all in order, so they meet the strongest idea that could still push one of them out.
  outsider = standings(order)
      .filter(
        it => not release.marks[it.idea].is_passed_over and has_stranger(order, it.idea, open)
      )
      .min_by(it => it.seeding())
    else panic("an idea may fit, but nothing could push it out")
  question_among(order, open + [outsider.idea], seeking)
}

fn has_stranger(order: Order, idea: Size, others: [Size]) -> Bool {
  others.any(other => not order.knows(idea, other))
}
