// What a question is, and which ones the rules allow. Other files choose among those:
//
// - knockout.stet pairs ideas off, and has the top's question.
// - deciding.stet has the usual question, which is the top's and then the release's.
// - later.stet has the one that's asked, which is the usual one unless a pair has been put off.
// - pool.stet has every pair that could be asked in place of one that's waiting.
import ./order { Order }
import ./points { Capacity, Points }
import ./release { Mark, plan }
import ./standing { standings }

pub data Question { left: Size, right: Size }

// The idea that's earlier in the backlog goes on the left, so a pair always looks the same.
pub fn Question.between(a: Size, b: Size) -> Question {
  Question { left: min(a, b), right: max(a, b) }
}

// All that the choice of a question depends on, apart from the pairs that have been put off.
pub data Situation { order: read Order, top: Int, sizes: [Points?], capacity: Capacity? }
  where sizes.size == order.size

// Whether the rules allow a question about this pair now. Keep it apart from `Pool`, so that one
// slip can't change both.
pub spec fn is_worth_asking(pair: Question, now: Situation) -> Bool {
  pair.left < pair.right < now.order.size
    and not now.order.knows(pair.left, pair.right)
    and if is_top_settled(now) {
      now.capacity is some(points) and helps_decide(pair, plan(now.order, now.sizes, points).marks)
    } else {
      standings(now.order)[pair.left].best <= now.top
        and standings(now.order)[pair.right].best <= now.top
    }
}

pub spec fn is_top_settled(now: Situation) -> Bool {
  every it in standings(now.order) { it.best > now.top or it.best == it.worst }
}

pub spec fn helps_decide(pair: Question, marks: [Mark]) -> Bool {
  both = [marks.get(pair.left), marks.get(pair.right)]
  both.has(:may_fit) and not both.has(:too_big) and not both.has(:no_size)
}
