import ./examples { beats, order_of, ties }

test "joining two chains orders everything along them" {
  order = order_of(5, [beats(0, 1), beats(2, 3), beats(1, 2)])
  expect order.is_before(0, 3) and not order.leads(3, 0)
  expect not order.knows(0, 4)
}

test "two ideas that lost to the same one are in no order" {
  expect not order_of(3, [beats(0, 1), beats(0, 2)]).knows(1, 2)
}

test "equal ideas share what's known of each" {
  order = order_of(4, [beats(0, 2), beats(1, 3), ties(1, 2)])
  expect order.is_before(0, 1) and order.is_before(2, 3) and order.is_before(0, 3)
  expect order.knows(1, 2) and not order.is_before(1, 2) and not order.is_before(2, 1)
}

test "a circle is refused, unless all of it is ties" {
  expect Order.from_answers(3, [beats(0, 1), beats(1, 2), beats(2, 0)]) is none
  expect Order.from_answers(3, [beats(0, 1), ties(1, 2), ties(0, 2)]) is none
  expect Order.from_answers(3, [ties(0, 1), ties(1, 2), beats(0, 2)]) is none
  expect Order.from_answers(3, [ties(0, 1), ties(1, 2), ties(0, 2)]) is not none
}

test "an answer has to be about two ideas that are there" {
  expect Order.from_answers(2, [beats(0, 2)]) is none
  expect Order.from_answers(2, [ties(1, 1)]) is none
}
