// Reads a pasted list, which has one idea on each line, and perhaps its size.
import unicode
import ./points { Points, max_points, read_points }

// The last is the bullet of the Symbol font, which word processors use.
const bullets = "-*•–·◦▪●○■☐☑☒\u{f0b7}"

// `sizes` goes by each idea's position, once the new titles have been put after the existing ones.
pub data Pasted { titles: List<Text> = [], sizes: Map<Size, Points> = Map(), repeat_count: Int = 0 }

// Leaves out blank lines, and any title that's in `existing` or on an earlier line. Such a repeat
// still gives its size.
pub fn read_list(text: Str, existing: [Text]) -> Pasted {
  var seen = Map<Text, Size>(), pasted = Pasted {}
  for idea, title in existing { seen[key_of(title)] = idea }
  for line in text.lines() {
    (rest, size) = split_off_size(line)
    title = without_checkbox(without_bullet(tidy(rest)))
    if title.is_blank() { continue }
    next = Size(existing.size + pasted.titles.size)
    idea = seen.get_or_insert(key_of(title), next)
    if idea == next { pasted.titles.push(title) } else { pasted.repeat_count += 1 }
    if size is some(points) { pasted.sizes[idea] = points }
  }

  pasted
}

// How many of the existing ideas would get a different size.
pub fn Pasted.count_resized(self, existing: [Points?]) -> Int {
  @sizes.count((idea, points) => idea < existing.size and existing[idea] != points)
}

fn split_off_size(line: Str) -> (Text, Points?) {
  (filled, _) =
    unicode.split_suffix_where(line, c => c.is_space() or unicode.is_default_ignorable(c))
  at = filled.bytes.find_last_where(c => c is '\t' | '|') else return (line, none)
  points = read_points(filled[at + 1..], max_points) else return (line, none)
  (filled[..at], Points(points))
}

pub fn is_same_title(a: Str, b: Str) -> Bool { key_of(a) == key_of(b) }

fn key_of(title: Str) -> Text { unicode.name_key(visible_part(tidy(title))) }

// Each run of spaces of any kind becomes one space. A title with nothing to see comes out empty.
pub fn tidy(title: Str) -> Text {
  unicode
    .split_where(unicode.trim(title), c => c.is_space())
    .filter(word => not unicode.trim_where(word, unicode.is_default_ignorable).is_empty())
    .join(" ")
}

// Tag characters are kept, since they say which flag an emoji is.
fn visible_part(text: Str) -> Text {
  var visible = ""
  for c in text.chars {
    is_tag = c is '\u{e0020}'..='\u{e007f}'
    if is_tag or not unicode.is_default_ignorable(c) { visible.push_char(c) }
  }

  visible
}

fn without_bullet(line: Str) -> Text {
  (word, rest) = line.cut(' ')
  if is_bullet(visible_part(word)) { rest else "" } else { line }
}

fn is_bullet(word: Str) -> Bool {
  if word.char_count() == 1 and bullets.contains(word) { return true }
  number = word.strip_suffix(".") else word.strip_suffix(")") else return false
  number.size <= 3 and number.parse_digits(10) is not none
}

fn without_checkbox(line: Str) -> Text {
  for box in ["[ ]", "[x]", "[X]"] {
    if line.strip_prefix(box) is some(rest) { return tidy(rest) }
  }

  line
}
