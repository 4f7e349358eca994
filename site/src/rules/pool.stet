// All the pairs that could be asked about now, of which `usual_question` picks one.
import ./order { Order }
import ./question { Question, Situation, is_worth_asking }
import ./release { Mark, plan }
import ./standing { Standing, standings }

// A question needs one idea that's undecided. The other may be a rival that could push it out.
// Where there's a choice, the role with the lower `precedence` is tried first.
table Role  | precedence: Int {
  undecided | 0
  rival     | 1
  out       | 2
}

// Each idea's role and standing are at that idea's position.
pub type Pool { roles: List<Role>, all: List<Standing> }
  claim @all.size == @roles.size and every at, it in @all { it.idea == at and it.worst >= 0 }

pub fn Pool.new(now: Situation) -> Pool {
  claim every pair: Question { result.has(now.order, pair) == is_worth_asking(pair, now) }

  all = standings(now.order)
  roles: List<Role> = if all.any(it => it.best <= now.top and not it.is_settled()) {
    all.map(it => if it.best <= now.top { Role.undecided } else { :out })
  } else if now.capacity is some(points) {
    plan(now.order, now.sizes, points).marks.map(role_in_release)
  } else {
    List.filled(now.order.size, Role.out)
  }

  Pool { roles, all }
}

table role_in_release(mark: Mark) -> Role {
  :may_fit             => :undecided
  :fits or :wont_fit   => :rival
  :too_big or :no_size => :out
}

pub fn Pool.has(self, order: Order, pair: Question) -> Bool {
  if not (pair.left < pair.right < @roles.size) { return false }
  (left, right) = (@roles[pair.left], @roles[pair.right])
  (left == :undecided or right == :undecided)
    and left != :out
    and right != :out
    and not order.knows(pair.left, pair.right)
}

// Finds a pair that isn't one of these. The ideas that they mention are tried last, since one of
// them may be what makes a pair hard. Otherwise like meets like, as in the knockout.
pub fn Pool.other_than(self, order: Order, avoided: [Question]) -> Question? {
  claim if result is some(pair) {
    @has(order, pair) and not avoided.has(pair)
  } else {
    every pair: Question { avoided.has(pair) or not @has(order, pair) }
  }

  queue = @all.sorted_by(it => {
    mentions = avoided.count(pair => pair.left == it.idea or pair.right == it.idea)
    (mentions, @roles[it.idea].precedence, it.seeding())
  })

  // Sorting loses no idea, so the loops try every pair.
  prove every idea in 0..@roles.size {
    any it in queue { it.idea == idea }
  }

  for at, one in queue {
    invariant every pair: Question {
      if @has(order, pair) and not avoided.has(pair) {
        every it in queue[..at] { it.idea != pair.left }
      }
    }

    for other_at, other in queue {
      invariant every pair: Question {
        if @has(order, pair) and not avoided.has(pair) and pair.left == one.idea {
          every it in queue[..other_at] { it.idea != pair.right }
        }
      }

      pair = Question.between(one.idea, other.idea)
      if @has(order, pair) and not avoided.has(pair) { return pair }
    }
  }

  none
}
