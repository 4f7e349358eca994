import ./examples { Attempt, beats, few, order_from, order_of, ties }

test "the short way is found, whether it was answered first or last" {
  answers: List<Answer> = [beats(0, 1), beats(1, 2), beats(2, 4), beats(0, 3), ties(4, 3)]
  order = order_of(5, each(answers, answers.reversed()))
  expect shortest_chain(order, 0, 4) == [beats(0, 3), ties(3, 4)]
}

// Whether one idea leads to the other by at most this many answers.
fn reaches(answers: [Answer], from: Size, to: Size, steps: Int) -> Bool {
  var reached = Set.of([from])
  for _ in 0..steps {
    before = copy reached
    for it in answers {
      if before.has(it.first) { _ = reached.add(it.second) }
      if it.is_tie and before.has(it.second) { _ = reached.add(it.first) }
    }
  }

  reached.has(to)
}

test "no chain is shorter than the one that's found" (attempts: List<Attempt>) {
  order = order_from(attempts)
  for from in 0..few {
    for to in 0..few {
      if from == to or not order.leads(from, to) { continue }
      steps = shortest_chain(order, from, to).size
      expect reaches(order.answers, from, to, steps)
      expect not reaches(order.answers, from, to, steps - 1)
    }
  }
}
