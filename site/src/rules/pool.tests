import ./examples { beats, order_of }
import ./points { Capacity, Points }

// Takes every pair from the pool, as in "01 23".
fn drain(order: Order, top: Int, sizes: [Points?], capacity: Capacity?) -> Text {
  pool = Pool(Situation { order, top, sizes, capacity })
  var found = List<Question>()
  while pool.other_than(order, found) is some(pair) {
    expect pool.has(order, pair)
    found.push(pair)
  }

  found.map(it => "{it.left}{it.right}").join(" ")
}

const no_sizes: List<Points?> = [none, none, none, none]

test "every pair is found once, and ideas that haven't come up yet are tried first" {
  expect drain(Order(4), 1, no_sizes, none) == "01 23 02 13 03 12"
}

test "a pair that's known, or has an idea that can't reach the top, is left out" {
  order = order_of(4, [beats(0, 1), beats(1, 2)])
  expect drain(order, 1, no_sizes, none) == "03"
  expect drain(order, 2, no_sizes, none) == "03 13"
  expect drain(order, 3, no_sizes, none) == "03 13 23"
}

test "the release has no pairs until the top is settled" {
  expect drain(order_of(4, [beats(0, 1), beats(2, 3)]), 1, [3, 5, 8, 2], 10) == "02"
}

test "a pair for the release has an idea that may fit, and none that's passed over" {
  order = order_of(4, [beats(0, 1), beats(0, 2), beats(0, 3)])
  expect drain(order, 1, [3, 5, 8, 9], 10) == "12 13"
  expect drain(order, 1, [3, 5, 8, each(none, some(11))], 10) == "12"
  expect drain(order, 1, [3, 5, 8, 9], each(none, some(25))) == ""
}
