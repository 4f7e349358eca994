// Works out which ideas fit in the release.
import ./order { Order }
import ./points { Capacity, Points }

pub table Mark | label: Str  | is_passed_over: Bool {
  fits         | "Fits"      | false
  may_fit      | "May fit"   | false
  wont_fit     | "Won't fit" | false
  too_big      | "Too big"   | true
  no_size      | "No size"   | true
}

// Each idea's mark is at that idea's position. `points` is the total of those that fit.
pub data Release { capacity: Capacity, marks: List<Mark>, points: Int }

pub fn Release.count(self, mark: Mark) -> Int { @marks.count(it => it == mark) }

pub fn plan(order: Order, sizes: [Points?], capacity: Capacity) -> Release {
  require sizes.size == order.size

  ideas = order.ideas()
  marks = ideas.map(idea => mark_for(order, sizes, capacity, idea))
  points = ideas.sum(it => if marks[it] == :fits { room_taken(sizes[it], capacity) } else { 0 })
  Release { capacity, marks, points }
}

// At best, an idea shares the release with just those that are known to lead it. At worst, it's
// with all that aren't known to come after it.
fn mark_for(order: Order, sizes: [Points?], capacity: Capacity, idea: Size) -> Mark {
  own = sizes[idea] else return :no_size
  if own > capacity { return :too_big }

  ideas = order.ideas()
  least = ideas.sum(it => if order.leads(it, idea) { room_taken(sizes[it], capacity) } else { 0 })
  most =
    ideas.sum(it => if order.is_before(idea, it) { 0 } else { room_taken(sizes[it], capacity) })
  if most <= capacity { :fits } else if least <= capacity { :may_fit } else { :wont_fit }
}

pub fn room_taken(size: Points?, capacity: Capacity) -> Int {
  if size is some(points) and points <= capacity { points } else { 0 }
}
