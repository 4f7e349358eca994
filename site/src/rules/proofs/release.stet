// Why an idea's best and worst cases give its mark, and why all that fit do so together.
part of release

spec fn least_load(order: Order, sizes: [Points?], capacity: Int, idea: Int) -> Int {
  total_of(sizes, it => order.leads(it, idea) and size_of(sizes, it) <= capacity)
}

spec fn most_load(order: Order, sizes: [Points?], capacity: Int, idea: Int) -> Int {
  total_of(sizes, it => not order.is_before(idea, it) and size_of(sizes, it) <= capacity)
}

spec fn follows_loads(
  mark: Mark,
  order: Order,
  sizes: [Points?],
  capacity: Int,
  idea: Int,
) -> Bool {
  if size_of(sizes, idea) == 0 { return mark == :no_size }
  if size_of(sizes, idea) > capacity { return mark == :too_big }
  if most_load(order, sizes, capacity, idea) <= capacity { return mark == :fits }
  mark
    == if least_load(order, sizes, capacity, idea) <= capacity {
      Mark.may_fit
    } else {
      Mark.wont_fit
    }
}

// A finished ranking in which this idea comes as early as it can.
spec fn earliest(order: Order, idea: Size) -> List<Int> {
  List.filled_by(
    order.size,
    it => best_places(order, order.size)[it]
      + if order.leads(it, idea) { 0 } else { order.size + 1 },
  )
}

// One in which it comes as late as it can.
spec fn latest(order: Order, idea: Size) -> List<Int> {
  List.filled_by(
    order.size,
    it => best_places(order, order.size)[it]
      + if order.leads(idea, it) { order.size + 1 } else { 0 },
  )
}

proof fn best_case_can_happen(order: Order, sizes: [Points?], capacity: Capacity, idea: Size) {
  require sizes.size == order.size and idea < order.size
  claim is_possible(earliest(order, idea), order.size, order.answers)
  claim fits_in(earliest(order, idea), sizes, capacity, idea)
    == (least_load(order, sizes, capacity, idea) <= capacity)

  can_be_finished(order, order.size)
}

proof fn worst_case_can_happen(order: Order, sizes: [Points?], capacity: Capacity, idea: Size) {
  require sizes.size == order.size and idea < order.size
  claim is_possible(latest(order, idea), order.size, order.answers)
  claim fits_in(latest(order, idea), sizes, capacity, idea)
    == (most_load(order, sizes, capacity, idea) <= capacity)

  can_be_finished(order, order.size)
}

proof fn lies_between(
  order: Order,
  sizes: [Points?],
  capacity: Capacity,
  idea: Size,
  places: List<Int>,
) {
  require sizes.size == order.size and idea < order.size
  claim if is_possible(places, order.size, order.answers) {
    if fits_in(places, sizes, capacity, idea) {
      least_load(order, sizes, capacity, idea) <= capacity
    } else {
      most_load(order, sizes, capacity, idea) > capacity
    }
  }

  if not is_possible(places, order.size, order.answers) { return }

  // The ranking keeps whatever is known to be on either side of the idea.
  prove every it in 0..order.size {
    (if order.leads(it, idea) { places[it] <= places[idea] })
      and if order.is_before(idea, it) { places[idea] < places[it] }
  }
}

proof fn mark_is_deserved(
  mark: Mark,
  order: Order,
  sizes: [Points?],
  capacity: Capacity,
  idea: Size,
) {
  require sizes.size == order.size and idea < order.size
  require follows_loads(mark, order, sizes, capacity, idea)
  claim deserves(mark, order, sizes, capacity, idea)

  best_case_can_happen(order, sizes, capacity, idea)
  worst_case_can_happen(order, sizes, capacity, idea)
  prove every places: List<Int> {
    if is_possible(places, order.size, order.answers) {
      if fits_in(places, sizes, capacity, idea) {
        least_load(order, sizes, capacity, idea) <= capacity
      } else {
        most_load(order, sizes, capacity, idea) > capacity
      }
    }
  } by {
    lies_between(order, sizes, capacity, idea, places)
  }
}

// Finish the ranking in any way. The last of the ideas that fit has left room for all the others.
proof fn fits_stay_within(order: Order, sizes: [Points?], capacity: Capacity, marks: [Mark]) {
  require sizes.size == order.size and marks.size == order.size
  require every idea, mark in marks { deserves(mark, order, sizes, capacity, idea) }
  claim total_of(sizes, it => marks.get(it) == :fits) <= capacity

  can_be_finished(order, order.size)
  places = best_places(order, order.size)
  last = order.ideas().filter(it => marks[it] == :fits).max_by(it => places[it]) else return
  prove fits_in(places, sizes, capacity, last)
}
