import ./certainty { Certainty }
import ./examples { Attempt, few, order_from }
import ./ranking { rank }

test "every ranked idea is laid out once, in its own place" (attempts: List<Attempt>) {
  top = each(1, 3, few)
  certainties = List.filled_by(few, idea => Certainty { idea, among: idea + 1 })
  ranked = rank(order_from(attempts), top, certainties).ranked
  laid_out =
    lay_out(ranked, top).flat_map(it => it.ideas.map(idea => (idea, it.number, it.is_settled())))
  expect laid_out == ranked.map(it => (it.idea, it.best, it.is_settled()))
}
