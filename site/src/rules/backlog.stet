// Everything that the page keeps: the ideas and their sizes, the answers, how many top places
// matter, the release's capacity, and whose places were certain when ideas were added.
import json { Json }
import ./answer { Answer, is_possible }
import ./certainty { Certainty, after_adding, after_removing, are_carried_over }
import ./order { Order, can_be_finished }
import ./paste { Pasted }
import ./points { Capacity, Points }
import ./removal { former, keeps_answers, keeps_order, without_idea }
import ./standing { is_known_against_all }

// The order of every pair is tracked, so a whole book pasted by mistake would hang the page.
pub const max_ideas = 300

pub type Top = Int where 1 <= it <= max_ideas, "Choose from 1 to 300 places."

pub type Backlog {
  pub readonly titles: List<Text>,
  pub readonly order: Order,
  pub readonly top: Top,
  pub readonly certainties: List<Certainty> = [],
  pub readonly sizes: List<Points?> = [],
  pub readonly capacity: Capacity? = none,
}
  claim @titles.size == @order.size and @titles.size <= max_ideas
  claim @sizes.size == @titles.size
  claim every it in @certainties { it.among <= @titles.size }

pub fn Backlog.new() -> Backlog { Backlog { titles: [], order: Order(0), top: 5 } }

pub fn Backlog.set_top(edit self, top: Top) {
  claim identical(self, Backlog { ..old self, top })

  @top = top
}

pub fn Backlog.set_capacity(edit self, capacity: Capacity?) {
  claim identical(self, Backlog { ..old self, capacity })

  @capacity = capacity
}

pub fn Backlog.set_size(edit self, idea: Size, points: Points?) {
  require idea < @titles.size
  claim every at, it in @sizes {
    it == if at == idea { points } else { (old @sizes)[at] }
  }

  claim identical(self, Backlog { ..old self, sizes: @sizes })

  @sizes[idea] = points
}

pub fn Backlog.rename(edit self, idea: Size, title: Str) {
  require idea < @titles.size
  claim every at, it in @titles {
    it == if at == idea { title } else { (old @titles)[at] }
  }

  claim identical(self, Backlog { ..old self, titles: @titles })

  @titles[idea] = title
}

pub fn Backlog.set_order(edit self, take order: Order) {
  require order.size == @titles.size
  claim identical(self, Backlog { ..old self, order: old order })

  @order = order
}

pub fn Backlog.add_answer(edit self, given: Answer) {
  require given.is_within(@order.size) and not @order.knows(given.first, given.second)
  claim @order.answers == (old @order).answers + [given]
  claim identical(self, Backlog { ..old self, order: @order })

  @order.add(given)
}

pub fn Backlog.add_ideas(edit self, titles: [Text]) {
  require @titles.size + titles.size <= max_ideas

  // Adding ideas loses no idea and no answer.
  claim @titles == old @titles + titles and @order.answers == (old @order).answers
  claim @top == old @top and @capacity == old @capacity
  claim never panics

  // The new ideas have no size, and the others keep theirs.
  claim every at, it in @sizes {
    if at < old @sizes.size { it == (old @sizes)[at] } else { it is none }
  }

  claim records_what_was_certain(@certainties, old @certainties, old @order)

  proof can_be_finished(@order, @titles.size + titles.size)
  @certainties = after_adding(@certainties, @order)
  @titles.extend(titles)
  @sizes.grow_by(titles.size, none)
  @order = Order.from_answers(@titles.size, @order.answers) else panic("new ideas made a circle")
}

// Whether it remembers just the places that were certain, and what it had about other ideas.
spec fn records_what_was_certain(later: [Certainty], earlier: [Certainty], order: Order) -> Bool {
  every it: Certainty {
    later.has(it)
      == if it.idea < order.size and is_known_against_all(order, it.idea) {
        it.among == order.size
      } else {
        earlier.has(it)
      }
  }
}

pub fn Backlog.paste(edit self, pasted: Pasted) {
  require @titles.size + pasted.titles.size <= max_ideas
  claim @titles == old @titles + pasted.titles and @order.answers == (old @order).answers
  claim @top == old @top and @capacity == old @capacity

  // An idea has the size that was pasted for it, and otherwise any that it had.
  claim every at, it in @sizes {
    if pasted.sizes.get(at) is some(points) {
      it == points
    } else if at < old @sizes.size {
      it == (old @sizes)[at]
    } else {
      it is none
    }
  }

  // A paste with no new idea doesn't count as adding ideas, so it pencils nothing in.
  claim if pasted.titles.is_empty() {
    identical(self, Backlog { ..old self, sizes: @sizes })
  } else {
    records_what_was_certain(@certainties, old @certainties, old @order)
  }

  if not pasted.titles.is_empty() { @add_ideas(pasted.titles) }
  for idea, points in pasted.sizes { @set_size(idea, points) }
}

pub fn Backlog.remove_idea(edit self, idea: Size) {
  require idea < @titles.size
  claim never panics

  // The other ideas keep their titles, sizes, order, answers and certainties.
  claim @titles.size == old @titles.size - 1 and @top == old @top and @capacity == old @capacity
  claim every at, title in @titles { title == (old @titles)[former(at, idea)] }
  claim every at, points in @sizes { points == (old @sizes)[former(at, idea)] }
  claim keeps_order(@order, old @order, idea)
  claim keeps_answers(@order.answers, (old @order).answers, idea)
  claim are_carried_over(@certainties, old @certainties, idea)

  // If only newer ideas could change a pencilled place, that's still so.
  claim every was in old @certainties {
    if was.idea != idea and was.still_holds(old @order) {
      any now in @certainties {
        former(now.idea, idea) == was.idea and now.still_holds(@order)
      }
    }
  }

  _ = @titles.remove(idea)
  _ = @sizes.remove(idea)
  @order = without_idea(@order, idea)
  @certainties = after_removing(@certainties, idea)
}

// What's saved, and what Undo keeps. All that follows from the answers is worked out again.
pub data Snapshot is Json {
  titles: List<Text>,
  answers: List<Answer>,
  top: Top,
  certainties: List<Certainty> = [],
  // This is empty in a list that was saved before ideas had sizes.
  sizes: List<Points?> = [],
  capacity: Capacity? = none,
}

pub fn Backlog.snapshot(self) -> Snapshot {
  claim result.titles == @titles and result.answers == @order.answers
  claim result.top == @top and result.certainties == @certainties
  claim result.sizes == @sizes and result.capacity == @capacity

  Snapshot {
    titles: @titles,
    answers: @order.answers,
    top: @top,
    certainties: @certainties,
    sizes: @sizes,
    capacity: @capacity,
  }
}

// Returns none for a snapshot that no backlog could have made, such as one with a circle.
pub fn Snapshot.restore(self) -> Backlog? {
  claim if result is some(backlog) {
    backlog.snapshot() == Snapshot { ..self, sizes: backlog.sizes }
      and if @sizes.is_empty() {
        every it in backlog.sizes { it is none }
      } else {
        backlog.sizes == @sizes
      }
  }

  claim every places: List<Int> {
    if @titles.size <= max_ideas
        and (@sizes.is_empty() or @sizes.size == @titles.size)
        and is_possible(places, @titles.size, @answers)
        and every it in @certainties { it.among <= @titles.size } {
      result is not none
    }
  }

  if @titles.size > max_ideas or @certainties.any(it => it.among > @titles.size) { return none }
  sizes: List<Points?> = if @sizes.is_empty() { List.filled(@titles.size, none) } else { @sizes }
  if sizes.size != @titles.size { return none }
  Backlog {
    titles: @titles,
    order: try Order.from_answers(@titles.size, @answers),
    top: @top,
    certainties: @certainties,
    sizes,
    capacity: @capacity,
  }
}

// No reload or Undo loses the list: what's saved always opens again, just as it was.
pub proof fn always_reopens(backlog: Backlog) {
  claim if backlog.snapshot().restore() returns opened {
    opened is some(it) and it.snapshot() == backlog.snapshot()
  }

  can_be_finished(backlog.order, backlog.order.size)
}

pub Backlog is StandIn {
  fn stand_in(self) -> Snapshot { @snapshot() }

  fn from_stand_in(take snapshot: Snapshot) -> Backlog? { snapshot.restore() }
}
