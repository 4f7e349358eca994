import ./examples { Attempt, Small, answer_by, beats, few, order_from, order_of, shuffled }

// Returns the number of questions.
fn answer_all(edit order: Order, truth: [Int], top: Int) -> Int {
  before = order.answers.size
  while top_question(order, top) is some(pair) { answer_by(edit order, truth, pair) }

  order.answers.size - before
}

fn questions_for(truth: [Int], top: Int) -> Int {
  var order = Order(truth.size)
  answer_all(edit order, truth, top)
}

type Levels = List<Small> where it.size <= 14

test "the top comes out true, and every range holds the true place" (levels: Levels, top: Small) {
  truth = levels.map(level => Int(level))
  var order = Order(truth.size)
  _ = answer_all(edit order, truth, top)
  for found in standings(order) {
    place = 1 + truth.count(level => level < truth[found.idea])
    expect found.best <= place <= found.worst
    expect found.is_settled() or place > top
  }
}

test "both ideas in a question could still reach the top" (attempts: List<Attempt>) {
  (order, top) = (order_from(attempts), each(1, 2, 4, few))
  pair = top_question(order, top) else return
  all = standings(order)
  expect all[pair.left].best <= top and all[pair.right].best <= top
}

test "winners meet winners" {
  order = order_of(4, [beats(1, 0), beats(2, 3)])
  expect top_question(order, 4) == Question { left: 1, right: 2 }
  expect contenders(standings(order), 4).map(it => it.idea) == [1, 2]
}

test "the best of sixty takes 59 questions, which is the least possible" {
  expect questions_for(shuffled(60, 1), 1) == 59
}

test "the top ten of sixty takes at most 110 questions, shuffled or pasted in order" {
  for seed in 0..10 { expect questions_for(shuffled(60, u64(seed)), 10) <= 110 }
  in_order = shuffled(60, 0).sorted()
  expect questions_for(in_order, 10) <= 110 and questions_for(in_order.reversed(), 10) <= 110
}

test "a new idea takes one question if it misses the top ten, and at most five if it doesn't" {
  truth = shuffled(60, 7)
  var done = Order(60)
  _ = answer_all(edit done, truth, 10)
  for ahead in 0..=12 {
    var order = order_of(61, done.answers)
    asked = answer_all(edit order, truth + [2 * ahead - 1], 10)
    expect if ahead < 10 {
      asked <= 5 and standings(order)[60].best == ahead + 1
    } else {
      asked == 1
    }
  }
}

test "the estimate is within a tenth of the average" {
  (size, top) = each((2, 5), (12, 5), (20, 20), (30, 3), (60, 10))
  asked = List.filled_by(10, seed => questions_for(shuffled(Size(size), u64(seed)), top)).sum()
  expect (10 * estimate_questions(Size(size), top) - asked).abs() * 10 <= asked
}
