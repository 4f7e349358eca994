import ./examples { Attempt, beats, order_from, order_of, ties }

test "a revision that fits replaces the earlier answer" {
  revision = Revision(order_of(3, [beats(0, 1), beats(1, 2)]), beats(1, 0))
  expect revision.circle().is_empty()
  expect revision.finish() is some(order) and order.answers == [beats(1, 2), beats(1, 0)]
}

test "circles are shown one at a time, shortest first, until none is left" {
  answers = [beats(0, 4), beats(0, 1), beats(1, 2), beats(2, 4), beats(0, 3), beats(3, 4)]
  var revision = Revision(order_of(5, answers), beats(4, 0))
  expect revision.circle() == [beats(4, 0), beats(0, 3), beats(3, 4)]
  revision.drop_link(beats(3, 4))
  expect revision.finish() is none
  expect revision.circle() == [beats(4, 0), beats(0, 1), beats(1, 2), beats(2, 4)]
  revision.drop_link(beats(0, 1))
  expect revision.finish() is some(order)
    and order.answers == [beats(1, 2), beats(2, 4), beats(0, 3), beats(4, 0)]
}

test "a tie can close a circle or be part of one, whichever way it was written" {
  order = order_of(3, [beats(0, 1), ties(2, 1)])
  wanted = each(ties(0, 2), ties(2, 0))
  expect Revision(order, wanted).circle() == [ties(2, 0), beats(0, 1), ties(1, 2)]
}

test "each circle is real, and dropping links always ends" (
  attempts: List<Attempt>,
  last: Attempt,
) {
  order = order_from(attempts)
  if not last.answer().is_within(order.size) { return }
  var revision = Revision(order, last.answer())
  while revision.finish() is none {
    circle = revision.circle()
    expect circle.size >= 3 and circle.any(link => not link.is_tie)
    expect last.answer().leads(circle[0].first, circle[0].second)
    for i, link in circle {
      expect link.second == circle[(i + 1) % circle.size].first
      expect i == 0
        or revision.others.answers.any(
          it => it.is_tie == link.is_tie and it.leads(link.first, link.second)
        )
    }

    revision.drop_link(circle[1 + Int(last.kind) % (circle.size - 1)])
  }
}
