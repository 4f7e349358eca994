// A pair of ideas to ask about.

pub data Question { left: Size, right: Size }

// The idea that's earlier in the backlog goes on the left, so a pair always looks the same.
pub fn Question.between(a: Size, b: Size) -> Question {
  Question { left: min(a, b), right: max(a, b) }
}
