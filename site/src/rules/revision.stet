// A change of mind that's under way. It works on a copy of the order, so giving up loses nothing,
// even after some links have been dropped.
import ./answer { Answer }
import ./chain { is_path, is_said, shortest_chain, ties_lead_back }
import ./order { Order }

pub type Revision {
  pub readonly wanted: Answer,
  pub readonly others: Order,
  pub readonly dropped_count: Int = 0,
}
  claim @wanted.is_within(@others.size)
  claim every it in @others.answers { not it.is_about(@wanted.first, @wanted.second) }

// Whether every answer that names an idea outside `pair` is still there. It calls none of the code.
spec fn loses_only(before: [Answer], after: [Answer], pair: Answer) -> Bool {
  ends = [pair.first, pair.second]
  every it in before {
    after.has(it) or (ends.has(it.first) and ends.has(it.second))
  }
}

// The new answer takes the place of any earlier one about the same pair.
pub fn Revision.new(order: Order, wanted: Answer) -> Revision {
  require wanted.is_within(order.size)
  claim result.wanted == wanted and result.others.size == order.size
  claim result.others.answers
    == order.answers.filter(it => not it.is_about(wanted.first, wanted.second))
  claim loses_only(order.answers, result.others.answers, wanted)

  Revision { wanted, others: order.without(wanted.first, wanted.second) }
}

pub fn Revision.drop_link(edit self, link: Answer) {
  claim @wanted == old @wanted and @others.size == old @others.size
  claim @others.answers
    == (old @others).answers.filter(it => not it.is_about(link.first, link.second))
  claim loses_only((old @others).answers, @others.answers, link)

  // Each link that's dropped from a circle leaves fewer answers, so the circles run out.
  claim if is_said(link, (old @others).answers) {
    @others.answers.size < (old @others).answers.size
  }

  @others = @others.without(link.first, link.second)
  @dropped_count += 1
}

// Returns none while the new answer still closes a circle.
pub fn Revision.finish(self) -> Order? {
  claim never panics
  claim (result is none) == @others.contradicts(@wanted)
  claim if result is some(order) {
    order.size == @others.size and order.answers == @others.answers + [@wanted]
  }

  if @others.contradicts(@wanted) { return none }
  var order = copy @others
  order.add(@wanted)
  order
}

// The shortest circle that the new answer closes, starting with that answer. Each link ends where
// the next begins. It's empty if there's no circle.
pub fn Revision.circle(self) -> List<Answer> {
  claim never panics

  // There's a circle to show just when the revision can't finish.
  claim result.is_empty() == (@finish() is not none)

  // Its links join up. The first is the new answer, and the others are answers still in force.
  claim if not result.is_empty() {
    is_said(result[0], [@wanted])
      and is_path(result[1..], result[0].second, result[0].first, @others.answers)
  }

  // They can't all be true, as they could if they were all ties.
  claim result.is_empty() or (result.size >= 3 and any link in result { not link.is_tie })

  if not @others.contradicts(@wanted) { return [] }
  start = if @others.leads(@wanted.second, @wanted.first) { @wanted } else { @wanted.reversed() }
  way_back = shortest_chain(@others, start.second, start.first)
  proof ties_lead_back(@others, way_back, start.second, start.first)
  [start] + way_back
}
