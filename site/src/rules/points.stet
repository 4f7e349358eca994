// An idea's size and a release's capacity, which are both in points.
import unicode

pub const max_points = 999
pub const max_capacity = 99_999

pub type Points = Int where 1 <= it <= max_points
pub type Capacity = Int where 1 <= it <= max_capacity

// What may come before or after a number without being seen.
pub fn is_padding(c: Char) -> Bool { c.is_space() or unicode.is_default_ignorable(c) }

// Reads a whole number from 1 to `most`. It may have commas, as it does wherever the page shows it.
pub fn read_points(text: Str, most: Int) -> Int? {
  claim if result is some(points) { 1 <= points <= most }

  written = unicode.trim_where(text, is_padding)
  points = try written.replace(",", "").parse_digits(10)
  if written.has(',') and written != points.with_commas() { return none }
  if 1 <= points <= most { points } else { none }
}
