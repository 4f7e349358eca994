import ./examples { Attempt, beats, few, order_of, ties }
import ./places { lay_out }
import ./ranking { rank }

test "the figures match a plain count" (attempts: List<Attempt>) {
  top = each(1, 3, few, few + 2)

  // As on the page, a pair is answered only while its order isn't known.
  var order = Order(few), given = 0
  for attempt in attempts {
    var answer = attempt.answer()
    answer.is_inherited = attempt.kind % 7 == 6
    if not answer.is_within(order.size) or order.knows(answer.first, answer.second) { continue }
    order.add(answer)
    given += Int(not answer.is_inherited)
  }

  var known = 0, open_places = List<Int>()
  for idea in order.ideas() {
    known += order.ideas().count(it => it < idea and order.knows(it, idea))
    if order.ideas().any(it => not order.knows(it, idea)) {
      open_places.push(1 + order.ideas().count(it => order.is_before(it, idea)))
    }
  }

  // With nothing in pencil, each top place is settled unless the board shows it open.
  board = lay_out(rank(order, top, []).ranked, min(top, few))
  expect measure(order, top) == Progress {
    settled_places: min(top, few) - board.count(place => place.ideas.is_empty()),
    contested_place: open_places.filter(place => place <= top).min(),
    contender_count: open_places.count(place => place == open_places.min() and place <= top),
    answered_pairs: given,
    inferred_pairs: known - given,
  }
}

test "a finished list has as many places settled as it has, or as matter" {
  order = order_of(3, [ties(2, 0), beats(0, 1)])
  (top, settled_places) = each((1, 1), (3, 3), (9, 3))
  expect measure(order, top) == Progress {
    settled_places,
    contested_place: none,
    contender_count: 0,
    answered_pairs: 2,
    inferred_pairs: 1,
  }
}
