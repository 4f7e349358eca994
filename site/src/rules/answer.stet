// One answer about two ideas. An idea is known by its position in the backlog.
import json { Json }

// Says that `first` comes before `second`, or else that the two are equal. An inherited answer
// stands in for two answers about an idea that has been removed.
pub data Answer is Json {
  first: Size,
  second: Size,
  is_tie: Bool = false,
  is_inherited: Bool = false,
}

// Other claims call these methods just as the code does, so a slip in one would change both sides.
// That's why each has a claim of its own, which calls none of the others.

pub fn Answer.reversed(self) -> Answer {
  claim result.first == @second and result.second == @first
  claim result.is_tie == @is_tie and result.is_inherited == @is_inherited

  Answer { ..self, first: @second, second: @first }
}

pub fn Answer.mentions(self, idea: Int) -> Bool {
  claim result == any end in [@first, @second] { end == idea }

  @first == idea or @second == idea
}

pub fn Answer.is_about(self, a: Int, b: Int) -> Bool {
  claim result == (min(@first, @second) == min(a, b) and max(@first, @second) == max(a, b))

  (@first == a and @second == b) or (@first == b and @second == a)
}

// Whether it's about two different ideas in a backlog of this size.
pub fn Answer.is_within(self, size: Int) -> Bool {
  claim result == (min(@first, @second) < max(@first, @second) < size)

  @first < size and @second < size and @first != @second
}

// Whether this answer by itself puts `high` ahead of `low` or level with it.
pub fn Answer.leads(self, high: Int, low: Int) -> Bool {
  claim result
    == if @is_tie {
      min(@first, @second) == min(high, low) and max(@first, @second) == max(high, low)
    } else {
      @first == high and @second == low
    }

  (@first == high and @second == low) or (@is_tie and @first == low and @second == high)
}

// Whether giving each idea these places would agree with the answer.
pub spec fn obeys(places: [Int], answer: Answer) -> Bool {
  answer.is_within(places.size)
    and if answer.is_tie {
      places[answer.first] == places[answer.second]
    } else {
      places[answer.first] < places[answer.second]
    }
}

// Whether `places` is one way to rank all of `size` ideas that agrees with every answer.
pub spec fn is_possible(places: [Int], size: Int, answers: [Answer]) -> Bool {
  places.size == size and every answer in answers { obeys(places, answer) }
}

// Whether no answer leads from an idea that's marked to one that isn't. Then no chain does either.
pub spec fn is_closed(marked: [Bool], answers: [Answer]) -> Bool {
  every answer in answers {
    answer.is_within(marked.size)
      and (if marked[answer.first] { marked[answer.second] })
      and (if answer.is_tie and marked[answer.second] { marked[answer.first] })
  }
}

// Whether some answer puts each of these ideas ahead of the next one or level with it.
pub spec fn is_chain(ideas: [Size], answers: [Answer]) -> Bool {
  every i in 1..ideas.size {
    any answer in answers { answer.leads(ideas[i - 1], ideas[i]) }
  }
}
