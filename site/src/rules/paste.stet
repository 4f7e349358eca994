// Reads a pasted list, which has one idea on each line, and perhaps an estimate.
import unicode
import ./points { Points, is_padding, max_points, read_points }
import ./titles { key_of, tidy, visible_part }

// The last is the bullet of the Symbol font, which word processors use.
const bullets = "-*•–·◦▪●○■☐☑☒\u{f0b7}"

// An idea is known by its position, once the new titles have been put after the existing ones.
// `repeats` has the idea of each line that repeats a title.
pub data Pasted {
  titles: List<Text> = [],
  sizes: Map<Size, Points> = Map(),
  repeats: List<Size> = [],
  unusable_estimate_count: Int = 0,
}

// Leaves out blank lines, and any title that's in `existing` or on an earlier line. Such a repeat
// still gives its size.
pub fn read_list(text: Str, existing: [Text]) -> Pasted {
  var seen = Map<Text, Size>(), pasted = Pasted {}
  for idea, title in existing { seen[key_of(title)] = idea }
  for line in text.lines() {
    (rest, estimate) = split_off_estimate(line)
    title = without_checkbox(without_bullet(tidy(rest)))
    if title.is_blank() { continue }
    next = Size(existing.size + pasted.titles.size)
    idea = seen.get_or_insert(key_of(title), next)
    if idea == next { pasted.titles.push(title) } else { pasted.repeats.push(idea) }
    if read_points(estimate else continue, max_points) is some(points) {
      pasted.sizes[idea] = Points(points)
    } else {
      pasted.unusable_estimate_count += 1
    }
  }

  pasted
}

fn split_off_estimate(line: Str) -> (Text, Text?) {
  (filled, _) = unicode.split_suffix_where(line, is_padding)
  at = filled.bytes.find_last_where(c => c is '\t' | '|') else return (line, none)
  ending = unicode.trim_where(filled[at + 1..], is_padding)
  if is_estimate(ending) { (filled[..at], ending) } else { (line, none) }
}

// An estimate needn't be a valid size.
fn is_estimate(text: Str) -> Bool {
  if text == "?" { return true }
  text.bytes.any(c => c.is_digit()) and text.bytes.all(c => c is '0'..='9' | '.' | ',')
}

fn without_bullet(line: Str) -> Text {
  (word, rest) = line.cut(' ')
  if is_bullet(visible_part(word)) { rest else "" } else { line }
}

fn is_bullet(word: Str) -> Bool {
  if word.char_count() == 1 and bullets.contains(word) { return true }
  number = word.strip_suffix(".") else word.strip_suffix(")") else return false
  number.size <= 3 and number.parse_digits(10) is not none
}

fn without_checkbox(line: Str) -> Text {
  for box in ["[ ]", "[x]", "[X]"] {
    if line.strip_prefix(box) is some(rest) { return tidy(rest) }
  }

  line
}
