// The answers in force, and everything that follows from them.
import ./answer { Answer, is_chain, is_closed, is_possible, obeys }

// `grid[a][b]` says that idea a is known to be ahead of idea b or level with it.
type Grid = List<List<Bool>>

pub type Order { pub readonly size: Size, pub readonly answers: List<Answer>, grid: Grid }
  claim is_square(@grid, @size)
  claim every a in 0..@size { @grid[a][a] }
  claim is_transitive(@grid, @size)
  // Every answer is known, and none is contradicted, so the answers in force have no circle.
  claim every answer in @answers {
    answer.is_within(@size)
      and @grid[answer.first][answer.second]
      and @grid[answer.second][answer.first] == answer.is_tie
  }
  // What's known is true of every ranking that agrees with the answers.
  claim every places: List<Int> {
    if is_possible(places, @size, @answers) { is_true_of(@grid, places) }
  }
  // Nothing is known unless a chain of answers leads to it.
  claim every marked: List<Bool> {
    if marked.size == @size and is_closed(marked, @answers) { stays_within(@grid, marked) }
  }

spec fn is_square(grid: [List<Bool>], size: Int) -> Bool {
  grid.size == size and every a in 0..size { grid[a].size == size }
}

spec fn is_transitive(grid: [List<Bool>], size: Int) -> Bool {
  is_square(grid, size) and every a in 0..size {
    every b in 0..size {
      every c in 0..size {
        if grid[a][b] and grid[b][c] { grid[a][c] }
      }
    }
  }
}

spec fn is_true_of(grid: [List<Bool>], places: [Int]) -> Bool {
  is_square(grid, places.size) and every a in 0..places.size {
    every b in 0..places.size {
      if grid[a][b] {
        places[a] < places[b] or (places[a] == places[b] and grid[b][a])
      }
    }
  }
}

spec fn stays_within(grid: [List<Bool>], marked: [Bool]) -> Bool {
  is_square(grid, marked.size) and every a in 0..marked.size {
    every b in 0..marked.size {
      if grid[a][b] and marked[a] { marked[b] }
    }
  }
}

pub fn Order.new(size: Size) -> Order {
  claim result.size == size and result.answers.is_empty()

  Order { size, answers: [], grid: List.filled_by(size, a => List.filled_by(size, b => a == b)) }
}

// Returns none if the answers go round in a circle, or name an idea that isn't there.
pub fn Order.from_answers(size: Size, answers: [Answer]) -> Order? {
  claim if result is some(order) { order.size == size and order.answers == answers }
  claim every places: List<Int> {
    if is_possible(places, size, answers) { result is not none }
  }

  var order = Order(size)
  for at, answer in answers {
    invariant order.size == size and order.answers == answers[..at]

    if not answer.is_within(size) or order.contradicts(answer) { return none }
    order.add(answer)
  }

  order
}

pub fn Order.ideas(self) -> List<Size> {
  claim result.size == @size and every at, idea in result { idea == at }

  List.filled_by(@size, idea => idea)
}

// Whether a is known to be ahead of b or level with it.
pub fn Order.leads(self, a: Int, b: Int) -> Bool {
  0 <= a < @size and 0 <= b < @size and @grid[a][b]
}

pub fn Order.is_before(self, a: Int, b: Int) -> Bool {
  claim result == (Int(@leads(a, b)) > Int(@leads(b, a)))

  @leads(a, b) and not @leads(b, a)
}

pub fn Order.knows(self, a: Int, b: Int) -> Bool {
  // One comes before the other, or they're equal.
  claim result == (@is_before(a, b) or @is_before(b, a) or (@leads(a, b) and @leads(b, a)))

  @leads(a, b) or @leads(b, a)
}

// Whether adding this answer would close a circle.
pub fn Order.contradicts(self, answer: Answer) -> Bool {
  (a, b) = (answer.first, answer.second)
  if answer.is_tie { @is_before(a, b) or @is_before(b, a) } else { @leads(b, a) }
}

pub fn Order.add(edit self, answer: Answer) {
  proved require answer.is_within(@size) and not @contradicts(answer)
  claim @size == old @size and @answers == old @answers + [answer]

  link(edit @grid, answer.first, answer.second)
  if answer.is_tie { link(edit @grid, answer.second, answer.first) }
  @answers.push(answer)
}

// The order that's left once any answer about this pair is withdrawn.
pub fn Order.without(self, a: Size, b: Size) -> Order {
  claim result.size == @size and result.answers == @answers.filter(it => not it.is_about(a, b))
  claim never panics

  proof can_be_finished(self, @size)
  Order.from_answers(@size, @answers.filter(it => not it.is_about(a, b)))
    else panic("fewer answers can't make a circle")
}

// Whatever leads `high` now also leads whatever `low` leads.
fn link(edit grid: Grid, high: Size, low: Size) {
  proved require is_transitive(grid, grid.size) and high < grid.size and low < grid.size
  claim is_transitive(grid, old grid.size)
  claim every a in 0..grid.size {
    every b in 0..grid.size {
      grid[a][b] == ((old grid)[a][b] or ((old grid)[a][high] and (old grid)[low][b]))
    }
  }

  behind = copy grid[low]
  for edit row in grid {
    // A row that already leads `low` has nothing to learn.
    if row[high] and not row[low] { row = List.filled_by(row.size, b => row[b] or behind[b]) }
  }
}

// Nothing is missed: however long a chain of answers is, the order of its two ends is known.
pub proof fn follows_chains(order: Order, ideas: [Size]) {
  require ideas.size >= 2 and is_chain(ideas, order.answers)
  claim order.leads(ideas[0], ideas[ideas.size - 1])

  if ideas.size > 2 { follows_chains(order, ideas[..ideas.size - 1]) }
}

// The converse: where no chain of answers leads out of the marked ideas, nothing that's known does.
pub proof fn needs_a_chain(order: Order, marked: List<Bool>) {
  require marked.size == order.size and is_closed(marked, order.answers)
  claim every a in 0..order.size {
    every b in 0..order.size {
      if order.leads(a, b) and marked[a] { marked[b] }
    }
  }
}

// An idea that no answer mentions is in no order with any other.
pub proof fn needs_a_mention(order: Order, idea: Size) {
  require every answer in order.answers { answer.first != idea and answer.second != idea }
  claim every other in 0..order.size { other == idea or not order.knows(idea, other) }

  needs_a_chain(order, List.filled_by(order.size, it => it == idea))
  needs_a_chain(order, List.filled_by(order.size, it => it != idea))
}

// Puts each of `size` ideas after just those that are known to come before it.
pub spec fn best_places(order: Order, size: Size) -> List<Int> {
  List.filled_by(size, idea => Int(order.ideas().count(other => order.is_before(other, idea))))
}

// Some ranking always agrees with all the answers, even after more ideas are added. So the claims
// about every such ranking are never empty.
pub proof fn can_be_finished(order: Order, size: Size) {
  require size >= order.size
  claim is_possible(best_places(order, size), size, order.answers)
}

// An answer is never taken for a circle if some ranking agrees with it and with all the others.
pub proof fn allows_what_is_possible(order: Order, answer: Answer) {
  claim every places: List<Int> {
    if is_possible(places, order.size, order.answers) and obeys(places, answer) {
      not order.contradicts(answer)
    }
  }
}

// Nothing is guessed: a pair that's known has the same order in every ranking that could be true.
pub proof fn never_guesses(order: Order) {
  claim every places: List<Int> {
    if is_possible(places, order.size, order.answers) {
      every a in 0..order.size {
        every b in 0..order.size {
          if order.knows(a, b) { order.is_before(b, a) == (places[b] < places[a]) }
        }
      }
    }
  }
}
