// Lays the ranked ideas out by place, as the board shows them.
import ./answer { Answer }
import ./certainty { Certainty }
import ./order { Order }
import ./ranking { is_numbered, rank }
import ./standing { Standing, is_known_against_all }

// A place has several ideas if they're equal, and none if it's still open. `worst` is the lowest
// place that they could fall to.
pub data Place { key number: Int, ideas: List<Size>, worst: Int? }

pub fn Place.is_settled(self) -> Bool { @worst == @number }

// Returns every place in the top, and any lower ones that are filled. A tie uses up the places
// after it.
pub fn lay_out(ranked: [Standing], top: Int) -> List<Place> {
  proved require is_numbered(ranked)

  // Each ranked idea is laid out once, in its own place and with its own range.
  claim result.flat_map(place => place.ideas) == ranked.map(it => it.idea)
  claim every place in result { is_true_to(place, ranked, top) }

  // The places are in order, and each one in the top is shown unless a tie has used it up.
  claim every i in 1..result.size { next_number(result[i - 1]) <= result[i].number }
  claim every wanted in 1..=top { covers(result, wanted) }

  var places = List<Place>(), number = 1
  while number <= max(top, ranked.last()?.best else 0) {
    invariant number >= 1
    invariant places.flat_map(place => place.ideas)
      == ranked.filter(it => it.best < number).map(it => it.idea)
    invariant every place in places {
      is_true_to(place, ranked, top) and next_number(place) <= number
    }

    invariant every i in 1..places.size { next_number(places[i - 1]) <= places[i].number }
    invariant every wanted in 1..number { wanted > top or covers(places, wanted) }

    here = ranked.filter(it => it.best == number)
    if number <= top or not here.is_empty() {
      places.push(Place { number, ideas: here.map(it => it.idea), worst: here.first()?.worst })
    }

    proof skips_nobody(ranked, number, number + max(here.size, 1))
    number += max(here.size, 1)
  }

  places
}

// The rules hold of what the page is given to draw: the board, and the list of unranked ideas.
pub proof fn board_keeps_the_rules(
  order: Order,
  top: Int,
  certainties: [Certainty],
  top_shown: Int,
) {
  claim if rank(order, top, certainties) returns ranking
      and lay_out(ranking.ranked, top_shown) returns board {
    shows_each_once(board, ranking.unranked, order)
      and shows_what_is_certain(board, order)
      and every answer in order.answers { agrees_with(board, answer) }
  }
}

spec fn shows_each_once(board: [Place], unranked: [Standing], order: Order) -> Bool {
  is_permutation(board.flat_map(place => place.ideas) + unranked.map(it => it.idea), order.ideas())
}

// A place is shown as settled just when the answers put its ideas in order with all the others.
spec fn shows_what_is_certain(board: [Place], order: Order) -> Bool {
  every place in board {
    every idea in place.ideas { place.is_settled() == is_known_against_all(order, idea) }
  }
}

spec fn agrees_with(board: [Place], answer: Answer) -> Bool {
  every a in board {
    every b in board {
      if a.ideas.has(answer.first) and b.ideas.has(answer.second) {
        if answer.is_tie { a.number == b.number } else { a.number < b.number }
      }
    }
  }
}

// Whether the place shows what the ranking says of its ideas. Only a top place is shown open.
spec fn is_true_to(place: Place, ranked: [Standing], top: Int) -> Bool {
  if place.ideas.is_empty() { return 1 <= place.number <= top and place.worst is none }
  every idea in place.ideas {
    any it in ranked {
      it.idea == idea and it.best == place.number and place.worst == it.worst
    }
  }
}

spec fn next_number(place: Place) -> Int { place.number + max(place.ideas.size, 1) }

spec fn covers(places: [Place], number: Int) -> Bool {
  any place in places { place.number <= number < next_number(place) }
}

// If nobody holds the places in between, going from one place to the next takes in just its ideas.
proof fn skips_nobody(ranked: [Standing], number: Int, next: Int) {
  require every later in 0..ranked.size {
    every earlier in 0..later { ranked[earlier].best <= ranked[later].best }
  }

  require number < next and every it in ranked { it.best <= number or it.best >= next }
  claim ranked.filter(it => it.best < next)
    == ranked.filter(it => it.best < number) + ranked.filter(it => it.best == number)

  if not ranked.is_empty() { skips_nobody(ranked[..ranked.size - 1], number, next) }
}
