import ./examples { Drawn, Room, answer_by, shuffled }
import ./points { Capacity, Points }
import ./release { plan }
import ./standing { standings }

// Every pair that's worth asking about, found the slow way from the words in README.md.
fn worth_asking(order: Order, top: Int, sizes: [Points?], capacity: Capacity?) -> List<Question> {
  unknown = order.ideas()
    .flat_map(right => order.ideas()[..right].map(left => Question { left, right }))
    .filter(it => not order.knows(it.left, it.right))
  all = standings(order)
  if all.any(it => it.best <= top and it.best < it.worst) {
    return unknown.filter(it => all[it.left].best <= top and all[it.right].best <= top)
  }

  marks = plan(order, sizes, capacity else return []).marks
  unknown.filter(it => {
    both = [marks[it.left], marks[it.right]]
    both.has(:may_fit) and not both.has(:too_big) and not both.has(:no_size)
  })
}

data Countdown { pair: Question, answers_left: Int }

test "each turn agrees with a model that counts the waits down" (
  drawn: [Drawn; 9],
  room: Room,
  presses: List<Bool>,
) {
  (ideas, top) = (drawn[..each(4, 9)], each(1, 3, 9))
  (sizes, capacity) = (ideas.map(it => Points.of(it.size)), each(none, Capacity.of(room)))
  var order = Order(ideas.size), waiting = Waiting(), model = List<Countdown>(), step = 0
  while waiting.next_turn(Situation { order, top, sizes, capacity }) is some(turn) {
    open = worth_asking(order, top, sizes, capacity)
    needed = model.filter(it => open.has(it.pair))
    expect open.has(turn.pair) and turn.can_put_off == (open.size > 1)
    expect turn.was_put_off == model.any(it => it.pair == turn.pair)
    if needed.first_where(it => it.answers_left <= 0) is some(due) {
      expect turn.pair == due.pair
    } else if needed.size == open.size {
      expect turn.pair == needed[0].pair
    } else {
      expect not turn.was_put_off
      expect not needed.is_empty()
        or turn.pair == usual_question(Situation { order, top, sizes, capacity })
    }

    model.retain(it => it.pair != turn.pair)
    if turn.can_put_off and presses.get(step) == true {
      waiting.put_off(turn.pair, order)
      model.push(Countdown { pair: turn.pair, answers_left: 5 })
    } else {
      answer_by(edit order, ideas.map(it => Int(it.level)), turn.pair)
      for edit it in model { it.answers_left -= 1 }
    }

    step += 1
  }

  expect worth_asking(order, top, sizes, capacity).is_empty()
}

// Answers by the truth, but puts off every tenth new question. Returns the number of answers.
fn answers_needed(truth: [Int], top: Int, capacity: Capacity?) -> Int {
  sizes: List<Points?> = List.filled(truth.size, 5)
  var order = Order(truth.size), waiting = Waiting(), seen = 0
  while waiting.next_turn(Situation { order, top, sizes, capacity }) is some(turn) {
    seen += Int(not turn.was_put_off)
    if seen % 10 == 0 and turn.can_put_off and not turn.was_put_off {
      waiting.put_off(turn.pair, order)
    } else {
      answer_by(edit order, truth, turn.pair)
    }
  }

  order.answers.size
}

test "putting off one question in ten wastes few answers, and none in the race for first" {
  (top, room, most) = each((10, 0, 140), (3, 50, 140), (1, 0, 59))
  expect answers_needed(shuffled(60, u64(each(0..3))), top, Capacity.of(room)) <= most
}
