// A change of mind that's under way. It works on a copy of the order, so giving up loses nothing,
// even after some links have been dropped.
import ./answer { Answer }
import ./chain { shortest_chain }
import ./order { Order }

pub type Revision {
  pub readonly wanted: Answer,
  pub readonly others: Order,
  pub readonly dropped_count: Int = 0,
}
  claim @wanted.is_within(@others.size)

// Whether every answer that names an idea outside `pair` is still there. It calls none of the code.
spec fn loses_only(before: [Answer], after: [Answer], pair: Answer) -> Bool {
  ends = [pair.first, pair.second]
  every it in before {
    after.has(it) or (ends.has(it.first) and ends.has(it.second))
  }
}

// The new answer takes the place of any earlier one about the same pair.
pub fn Revision.new(order: Order, wanted: Answer) -> Revision {
  require wanted.is_within(order.size)
  claim result.wanted == wanted and result.others.size == order.size
  claim result.others.answers
    == order.answers.filter(it => not it.is_about(wanted.first, wanted.second))
  claim loses_only(order.answers, result.others.answers, wanted)

  Revision { wanted, others: order.without(wanted.first, wanted.second) }
}

pub fn Revision.drop_link(edit self, link: Answer) {
  claim @wanted == old @wanted and @others.size == old @others.size
  claim @others.answers
    == (old @others).answers.filter(it => not it.is_about(link.first, link.second))
  claim loses_only((old @others).answers, @others.answers, link)

  @others = @others.without(link.first, link.second)
  @dropped_count += 1
}

// Returns none while the new answer still closes a circle.
pub fn Revision.finish(self) -> Order? {
  claim (result is none) == @others.contradicts(@wanted)
  claim if result is some(order) {
    order.size == @others.size and order.answers == @others.answers + [@wanted]
  }

  if @others.contradicts(@wanted) { return none }
  var order = copy @others
  order.add(@wanted)
  order
}

// The shortest circle that the new answer closes, starting with that answer. Each link ends where
// the next begins. It's empty if there's no circle.
pub fn Revision.circle(self) -> List<Answer> {
  if not @others.contradicts(@wanted) { return [] }
  start = if @others.leads(@wanted.second, @wanted.first) { @wanted } else { @wanted.reversed() }
  [start] + shortest_chain(@others, start.second, start.first)
}
