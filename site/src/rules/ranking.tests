import ./examples { Attempt, beats, few, order_from, order_of, ties }

fn rows(list: [Standing]) -> List<(Int, Int, Int)> {
  list.map(it => (Int(it.idea), it.best, it.worst))
}

test "nothing is ranked before the first answer" {
  ranking = rank(Order(3), 2)
  expect ranking.ranked.is_empty()
  expect rows(ranking.unranked) == [(0, 1, 3), (1, 1, 3), (2, 1, 3)]
}

test "an empty backlog has no ranking, and a lone idea comes first" {
  expect rank(Order(0), 5) == Ranking { ranked: [], unranked: [] }
  expect rows(rank(Order(1), 5).ranked) == [(0, 1, 1)]
}

test "of two ideas in no order, only one is pencilled in" {
  ranking = rank(order_of(4, [beats(2, 0), beats(2, 1)]), 3)
  expect rows(ranking.ranked) == [(2, 1, 2), (0, 2, 4)]
  expect rows(ranking.unranked) == [(3, 1, 4), (1, 2, 4)]
}

test "equal ideas share a place, and the next place is skipped" {
  ranking = rank(order_of(4, [beats(3, 1), ties(1, 2), beats(2, 0)]), 4)
  expect rows(ranking.ranked) == [(3, 1, 1), (1, 2, 2), (2, 2, 2), (0, 4, 4)]
}

test "below the top, an idea is ranked only if its place is certain" {
  ranking = rank(order_of(4, [beats(0, 1), beats(1, 2), beats(1, 3)]), 1)
  expect rows(ranking.ranked) == [(0, 1, 1), (1, 2, 2)]
  expect rows(ranking.unranked) == [(2, 3, 4), (3, 3, 4)]
}

test "the order holds still while a new idea is slotted in" {
  ranking = rank(order_of(4, [beats(0, 1), beats(1, 2), beats(3, 1)]), 4)
  expect rows(ranking.ranked) == [(0, 1, 2), (1, 3, 3), (2, 4, 4)]
  expect rows(ranking.unranked) == [(3, 1, 2)]
}

test "each idea is listed once, and unranked if no answer mentions it" (attempts: List<Attempt>) {
  order = order_from(attempts)
  ranking = rank(order, each(1, 3, few))
  expect (ranking.ranked + ranking.unranked).map(it => it.idea).sorted() == [0, 1, 2, 3, 4, 5, 6]
  expect ranking.ranked.all(it => order.answers.any(answer => answer.mentions(it.idea)))
}
