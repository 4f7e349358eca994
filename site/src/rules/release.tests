import ./answer { Answer }
import ./examples { Attempt, Room, Small, beats, order_from, order_of, ties }

test "a small idea doesn't jump the queue" {
  release = plan(order_of(4, [beats(0, 1), beats(1, 2), beats(2, 3)]), [3, 5, 8, 2], 10)
  expect release.marks == [:fits, :fits, :wont_fit, :wont_fit] and release.points == 8
}

test "equal ideas go in together or not at all" {
  order = order_of(3, [beats(0, 1), ties(1, 2)])
  expect plan(order, [3, 5, 8], 15).marks == [:fits, :wont_fit, :wont_fit]
  expect plan(order, [3, 5, 8], 16).marks == [:fits, :fits, :fits]
}

test "an idea that's passed over takes no room, but still puts others in order" {
  release = plan(order_of(4, [beats(0, 1), beats(1, 2), beats(2, 3)]), [11, 10, none, 1], 10)
  expect release.marks == [:too_big, :fits, :no_size, :wont_fit] and release.points == 10
}

test "an empty list makes an empty release" {
  expect plan(Order(0), [], 1) == Release { capacity: 1, marks: [], points: 0 }
}

// Tries every way to give five ideas a place each.
fn finished_rankings(answers: [Answer]) -> List<List<Int>> {
  all = List.filled_by(3125, code => [1, 5, 25, 125, 625].map(unit => Int(code) / unit % 5))
  all.filter(places => answers.all(it => {
    if it.is_tie {
      places[it.first] == places[it.second]
    } else {
      places[it.first] < places[it.second]
    }
  }))
}

// Fills the release a place at a time, until the ideas in one place don't all fit.
fn shipped(places: [Int], sizes: [Int], capacity: Int) -> List<Int> {
  var taken = List<Int>(), room = capacity
  for place in 0..5 {
    here = [0, 1, 2, 3, 4].filter(it => places[it] == place and 1 <= sizes[it] <= capacity)
    room -= here.sum(it => sizes[it])
    if room >= 0 { taken.extend(here) }
  }

  taken
}

test "the marks match a trial of every way to finish" (
  attempts: List<Attempt>,
  drawn: [Small; 5],
  capacity: Room,
) {
  answers = order_from(attempts).answers.filter(it => it.is_within(5))
  sizes = drawn.map(it => Int(it))
  outcomes = finished_rankings(answers).map(places => shipped(places, sizes, capacity))
  release = plan(order_of(5, answers), sizes.map(it => Points.of(it)), capacity)
  var total = 0
  for idea, size in sizes {
    times = outcomes.count(it => it.has(idea))
    if times == outcomes.size { total += size }
    expect release.marks[idea].label == match times {
      _ if size == 0 => "No size"
      _ if size > capacity => "Too big"
      _ if times == outcomes.size => "Fits"
      0 => "Won't fit"
      else => "May fit"
    }
  }

  expect release.points == total and total <= capacity
}
