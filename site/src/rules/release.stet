// Works out which ideas fit in the release.
import ./answer { is_possible }
import ./order { Order, best_places, can_be_finished }
import ./points { Capacity, Points }

part proofs/release

pub table Mark | label: Str  | is_passed_over: Bool {
  fits         | "Fits"      | false
  may_fit      | "May fit"   | false
  wont_fit     | "Won't fit" | false
  too_big      | "Too big"   | true
  no_size      | "No size"   | true
}

// Each idea's mark is at that idea's position. `points` is the total of those that fit.
pub data Release { capacity: Capacity, marks: List<Mark>, points: Int }

pub fn Release.count(self, mark: Mark) -> Int { @marks.count(it => it == mark) }

// The rules for the marks, as README.md gives them. Keep these four apart from `mark_for` and
// `room_taken`, so that one slip can't change both.

spec fn total_of(sizes: [Points?], is_counted: fn(Int) -> Bool) -> Int {
  range_list(0, sizes.size).sum(it => if is_counted(it) { size_of(sizes, it) } else { 0 })
}

spec fn size_of(sizes: [Points?], idea: Int) -> Int {
  if 0 <= idea < sizes.size and sizes[idea] is some(points) { points } else { 0 }
}

// Whether the idea fits, if the ranking is finished with these places.
spec fn fits_in(places: [Int], sizes: [Points?], capacity: Int, idea: Int) -> Bool {
  0 <= idea < places.size
    and capacity >= total_of(
      sizes,
      it => 0 <= it < places.size and places[it] <= places[idea] and size_of(sizes, it) <= capacity,
    )
}

pub spec fn deserves(mark: Mark, order: Order, sizes: [Points?], capacity: Int, idea: Int) -> Bool {
  if size_of(sizes, idea) == 0 { return mark == :no_size }
  if size_of(sizes, idea) > capacity { return mark == :too_big }
  can_fit = any places: List<Int> {
    is_possible(places, order.size, order.answers) and fits_in(places, sizes, capacity, idea)
  }

  can_miss = any places: List<Int> {
    is_possible(places, order.size, order.answers) and not fits_in(places, sizes, capacity, idea)
  }

  mark == if not can_miss { Mark.fits } else if can_fit { Mark.may_fit } else { Mark.wont_fit }
}

pub fn plan(order: Order, sizes: [Points?], capacity: Capacity) -> Release {
  require sizes.size == order.size
  claim never panics

  // Each idea has one mark, and it's the right one.
  claim result.marks.size == order.size and result.capacity == capacity
  claim every idea, mark in result.marks { deserves(mark, order, sizes, capacity, idea) }

  // The ideas that fit never add up to more than the capacity.
  claim result.points == total_of(sizes, it => result.marks.get(it) == :fits)
  claim result.points <= capacity

  // There's always something to ask about an idea that may fit.
  claim every idea, mark in result.marks {
    mark != :may_fit or any other, theirs in result.marks {
      not theirs.is_passed_over and not order.knows(idea, other)
    }
  }

  ideas = order.ideas()
  marks = ideas.map(idea => mark_for(order, sizes, capacity, idea))
  points = ideas.sum(it => if marks[it] == :fits { room_taken(sizes[it], capacity) } else { 0 })
  prove every idea, mark in marks { deserves(mark, order, sizes, capacity, idea) } by {
    mark_is_deserved(mark, order, sizes, capacity, idea)
  }

  proof fits_stay_within(order, sizes, capacity, marks)
  Release { capacity, marks, points }
}

// At best, an idea shares the release with just those that are known to lead it. At worst, it's
// with all that aren't known to come after it.
fn mark_for(order: Order, sizes: [Points?], capacity: Capacity, idea: Size) -> Mark {
  proved require sizes.size == order.size and idea < order.size
  claim follows_loads(result, order, sizes, capacity, idea)

  // Only an idea that takes room, and is in no order with this one, can leave it in doubt.
  claim if result == :may_fit {
    any other in order.ideas() {
      not order.knows(idea, other) and 0 < size_of(sizes, other) <= capacity
    }
  }

  own = sizes[idea] else return :no_size
  if own > capacity { return :too_big }

  ideas = order.ideas()
  least = ideas.sum(it => if order.leads(it, idea) { room_taken(sizes[it], capacity) } else { 0 })
  most =
    ideas.sum(it => if order.is_before(idea, it) { 0 } else { room_taken(sizes[it], capacity) })
  prove least == least_load(order, sizes, capacity, idea)
  prove most == most_load(order, sizes, capacity, idea)
  if most <= capacity { :fits } else if least <= capacity { :may_fit } else { :wont_fit }
}

pub fn room_taken(size: Points?, capacity: Capacity) -> Int {
  if size is some(points) and points <= capacity { points } else { 0 }
}

// However many more answers are given, only a "May fit" can change.
pub proof fn answers_keep_marks(
  earlier: Order,
  later: Order,
  sizes: [Points?],
  capacity: Capacity,
) {
  require sizes.size == earlier.size and later.size == earlier.size
  require every answer in earlier.answers { later.answers.has(answer) }
  claim if plan(earlier, sizes, capacity) returns was and plan(later, sizes, capacity) returns now {
    every idea, mark in was.marks { mark == :may_fit or now.marks[idea] == mark }
  }

  can_be_finished(later, later.size)
  prove every places: List<Int> {
    if is_possible(places, later.size, later.answers) {
      is_possible(places, earlier.size, earlier.answers)
    }
  }
}
