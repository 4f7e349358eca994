import ./examples { Attempt, FewIdea, beats, order_from, order_of }

test "the gap in a chain is bridged" {
  order = without_idea(order_of(3, [beats(2, 1), beats(1, 0)]), 1)
  expect order.answers == [Answer { first: 1, second: 0, is_inherited: true }]
}

test "no bridge is added where the order still follows" {
  order = without_idea(order_of(3, [beats(0, 2), beats(0, 1), beats(1, 2)]), 1)
  expect order.answers == [beats(0, 1)]
}

test "exactly the same is known of the others" (attempts: List<Attempt>, removed: FewIdea) {
  before = order_from(attempts)
  after = without_idea(before, removed)
  others = before.ideas().filter(idea => idea != removed)
  for new_a, a in others {
    for new_b, b in others { expect after.leads(new_a, new_b) == before.leads(a, b) }
  }
}
