import ./examples { Drawn, Room, answer_by, order_of, shuffled }
import ./points { Capacity, Points }

// Checks each question against the rules, and returns how many there were.
fn answer_all(
  edit order: Order,
  truth: [Int],
  top: Int,
  sizes: [Points?],
  capacity: Capacity,
) -> Int {
  before = order.answers.size
  var marks = plan(order, sizes, capacity).marks
  while usual_question(Situation { order, top, sizes, capacity }) is some(pair) {
    if top_question(order, top) is some(for_top) {
      expect pair == for_top
    } else {
      both = [marks[pair.left], marks[pair.right]]
      expect both.has(:may_fit) and not both.has(:too_big) and not both.has(:no_size)
    }

    answer_by(edit order, truth, pair)
    later = plan(order, sizes, capacity).marks
    expect order.ideas().all(it => marks[it] == :may_fit or later[it] == marks[it])
    marks = later
  }

  expect not marks.has(:may_fit) and top_question(order, top) is none
  order.answers.size - before
}

type Ideas = List<Drawn> where it.size <= 14

test "the release comes out true, whatever the sizes and the ties" (ideas: Ideas, capacity: Room) {
  var order = Order(ideas.size)
  sizes = ideas.map(it => Points.of(it.size))
  _ = answer_all(edit order, ideas.map(it => Int(it.level)), each(1, 3), sizes, capacity)
  for idea, own in ideas {
    load = ideas.filter(it => it.size <= capacity and it.level <= own.level).sum(it => Int(it.size))
    expect (plan(order, sizes, capacity).marks[idea] == :fits)
      == (1 <= own.size <= capacity and load <= capacity)
  }
}

fn fives(count: Size) -> List<Points?> { List.filled(count, 5) }

test "ten of sixty are chosen within 115 questions, with the top three settled" {
  in_order = shuffled(60, 0).sorted()
  truth = match each(0..12) {
    0 => in_order
    1 => in_order.reversed()
    seed => shuffled(60, u64(seed))
  }

  var order = Order(60)
  asked = answer_all(edit order, truth, 3, fives(60), 50)
  expect asked <= 115
  marks = plan(order, fives(60), 50).marks
  for it in standings(order) {
    place = 1 + truth.count(level => level < truth[it.idea])
    expect place > 3 or (it.best == place and it.worst == place)
    expect marks[it.idea] == if place <= 10 { :fits } else { :wont_fit }
  }
}

test "a release with room for all or nearly all takes few questions too" {
  (capacity, most) = each((300, 59), (295, 89), (290, 95))
  var order = Order(60)
  asked = answer_all(edit order, shuffled(60, 1), 1, fives(60), Capacity(capacity))
  expect asked <= most
}

test "a large new idea finds its place in a long release by halving" {
  truth = shuffled(40, 7)
  var done = Order(40)
  _ = answer_all(edit done, truth, 40, fives(40), 200)
  for ahead in 0..=40 {
    var order = order_of(41, done.answers)
    asked = answer_all(edit order, truth + [2 * ahead - 1], 1, fives(40) + [some(150)], 200)
    expect asked <= 7
  }
}
