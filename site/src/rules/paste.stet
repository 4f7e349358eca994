// Reads a pasted list, which has one idea on each line.
import unicode

pub data Pasted { titles: List<Text> = [], repeat_count: Int = 0 }

// Leaves out blank lines, and any title that's in `existing` or on an earlier line.
pub fn read_list(text: Str, existing: [Text]) -> Pasted {
  var seen = Set.of(existing.map(title => unicode.name_key(title))), pasted = Pasted {}
  for line in text.lines() {
    title = without_checkbox(without_bullet(tidy(line)))
    if title.is_blank() { continue }
    if seen.add(unicode.name_key(title)) {
      pasted.titles.push(title)
    } else {
      pasted.repeat_count += 1
    }
  }

  pasted
}

pub fn is_same_title(a: Str, b: Str) -> Bool { unicode.name_key(a) == unicode.name_key(b) }

// Each run of spaces or tabs becomes one space, as it would look on the page.
pub fn tidy(title: Str) -> Text {
  unicode.trim(title)
    .replace("\t", " ")
    .replace("\u{a0}", " ")
    .split(' ')
    .list()
    .filter(word => not word.is_empty())
    .join(" ")
}

fn without_bullet(line: Str) -> Text {
  (word, rest) = line.cut(' ')
  if is_bullet(word) { rest else "" } else { line }
}

fn is_bullet(word: Str) -> Bool {
  if word is "-" | "*" | "•" | "–" { return true }
  number = word.strip_suffix(".") else word.strip_suffix(")") else return false
  number.size <= 3 and number.parse_digits(10) is not none
}

fn without_checkbox(line: Str) -> Text {
  (line.strip_prefix("[ ]") else line.strip_prefix("[x]") else line).trim()
}
