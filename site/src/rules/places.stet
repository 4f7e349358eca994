// Lays the ranked ideas out by place, as they're shown and exported.
import ./standing { Standing }

// A place has several ideas if they're equal, and none if it's still open. `worst` is the lowest
// place that they could fall to.
pub data Place { key number: Int, ideas: List<Size>, worst: Int? }

pub fn Place.is_settled(self) -> Bool { @worst == @number }

// Returns every place in the top, and any lower ones that are filled. A tie uses up the places
// after it.
pub fn lay_out(ranked: [Standing], top: Int) -> List<Place> {
  var places = List<Place>(), number = 1
  while number <= max(top, ranked.last()?.best else 0) {
    here = ranked.filter(it => it.best == number)
    if number <= top or not here.is_empty() {
      places.push(Place { number, ideas: here.map(it => it.idea), worst: here.first()?.worst })
    }

    number += max(here.size, 1)
  }

  places
}
