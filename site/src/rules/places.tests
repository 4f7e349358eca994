import ./certainty { Certainty }
import ./examples { Attempt, beats, few, order_from, order_of, ties }
import ./ranking { rank }

test "an empty board has each top place open" {
  expect lay_out([], 0).is_empty()
  expect lay_out([], 2)
    == [Place { number: 1, ideas: [], worst: none }, Place { number: 2, ideas: [], worst: none }]
}

test "a tie uses up the next place, and an open place below the top is left out" {
  order = order_of(5, [ties(0, 1), beats(1, 2), beats(1, 3), beats(2, 4), beats(3, 4)])
  expect lay_out(rank(order, 3, []).ranked, 3) == [
    Place { number: 1, ideas: [0, 1], worst: 1 },
    Place { number: 3, ideas: [], worst: none },
    Place { number: 5, ideas: [4], worst: 5 },
  ]
}

test "every ranked idea is laid out once, in its own place" (attempts: List<Attempt>) {
  top = each(1, 3, few)
  certainties = List.filled_by(few, idea => Certainty { idea, among: idea + 1 })
  ranked = rank(order_from(attempts), top, certainties).ranked
  laid_out =
    lay_out(ranked, top).flat_map(it => it.ideas.map(idea => (idea, it.number, it.is_settled())))
  expect laid_out == ranked.map(it => (it.idea, it.best, it.is_settled()))
}
