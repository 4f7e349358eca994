// Short ways for the rules' tests to write answers and orders.
import ./answer { Answer }
import ./order { Order }

pub const few = 7

pub type FewIdea = Int where 0 <= it < few
pub data Attempt { first: FewIdea, second: FewIdea, kind: u8 }

pub fn beats(first: Size, second: Size) -> Answer { Answer { first, second } }

pub fn ties(first: Size, second: Size) -> Answer { Answer { first, second, is_tie: true } }

pub fn order_of(size: Size, answers: [Answer]) -> Order {
  Order.from_answers(size, answers) else panic("these answers have a circle")
}

pub fn Attempt.answer(self) -> Answer {
  Answer { first: @first, second: @second, is_tie: @kind % 5 == 4 }
}

// Keeps those of the generated answers that fit with the ones before.
pub fn order_from(attempts: [Attempt]) -> Order {
  var order = Order(few)
  for attempt in attempts {
    answer = attempt.answer()
    if answer.is_within(order.size) and not order.contradicts(answer) { order.add(answer) }
  }

  order
}
