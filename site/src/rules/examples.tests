// Short ways for the rules' tests to write answers and orders.
import random
import ./answer { Answer }
import ./order { Order }
import ./question { Question }

pub const few = 7

pub type FewIdea = Int where 0 <= it < few
pub data Attempt { first: FewIdea, second: FewIdea, kind: u8 }

// Small numbers, so that ideas often tie and a release is often just full. A size of nought stands
// for none.
pub type Small = Int where 0 <= it < 12
pub type Room = Int where 1 <= it <= 40
pub data Drawn { level: Small, size: Small }

pub fn beats(first: Size, second: Size) -> Answer { Answer { first, second } }

pub fn ties(first: Size, second: Size) -> Answer { Answer { first, second, is_tie: true } }

pub fn order_of(size: Size, answers: [Answer]) -> Order {
  Order.from_answers(size, answers) else panic("these answers have a circle")
}

pub fn Attempt.answer(self) -> Answer {
  Answer { first: @first, second: @second, is_tie: @kind % 5 == 4 }
}

// Keeps those of the generated answers that fit with the ones before.
pub fn order_from(attempts: [Attempt]) -> Order {
  var order = Order(few)
  for attempt in attempts {
    answer = attempt.answer()
    if answer.is_within(order.size) and not order.contradicts(answer) { order.add(answer) }
  }

  order
}

// Answers as someone would whose mind is made up. The lower an idea's number, the sooner it comes.
pub fn answer_by(edit order: Order, truth: [Int], pair: Question) {
  (left, right) = (pair.left, pair.right)
  answer = if truth[left] == truth[right] {
    ties(left, right)
  } else if truth[left] < truth[right] {
    beats(left, right)
  } else {
    beats(right, left)
  }

  if not answer.is_within(order.size) or order.knows(left, right) { panic("a needless question") }
  order.add(answer)
}

pub fn shuffled(size: Size, seed: u64) -> List<Int> {
  var truth = List.filled_by(size, i => 2 * Int(i)), rng = random.new(seed)
  rng.shuffle(edit truth)
  truth
}
