test "bullets, numbers, checkboxes and blank lines are taken off" {
  text = "- Search\r\n\r\n  * Export \n12. Themes\n3) Sharing\n- [ ] Tags\n•\tAudit\tlog\n-\n- [ ]"
  expect read_list(text, [])
    == Pasted { titles: ["Search", "Export", "Themes", "Sharing", "Tags", "Audit log"] }
}

test "a title that only looks as if it has a bullet is kept whole" {
  title = each("2FA", "3 new themes", "1.5x speed", "-10% churn", "[API] Limits", "2027. The plan")
  expect read_list(title, []).titles == [title]
}

test "repeats are counted and left out, whatever their case or spacing" {
  pasted = read_list("Café menu\nCAFÉ \u{a0}MENU\nsearch\nExport", ["Search"])
  expect pasted == Pasted { titles: ["Café menu", "Export"], repeats: [1, 0] }
}

test "a line of invisible characters is blank too" {
  expect read_list("\u{200d}\n- \u{200d}\nSearch", []).titles == ["Search"]
}

test "no title is ever blank" (text: Text) {
  expect read_list(text, []).titles.all(title => not title.is_blank())
}

test "the bullets and checkboxes that editors copy are taken off too" {
  mark = each("- [X] ", "·\t", "\u{f0b7}\t", "◦ ", "▪ ", "● ", "○ ", "■ ", "☐ ", "☑ ", "☒ ")
  expect read_list("{mark}Search", []).titles == ["Search"]
}

test "a size comes after the last tab or bar, spaces aside" {
  (line, title) = each(
    ("Dark mode | 5", "Dark mode"),
    ("Dark mode\t5\r\n", "Dark mode"),
    ("- [ ] Dark mode|5", "Dark mode"),
    ("Dark mode \t\u{a0}5 \t\t\u{200b}", "Dark mode"),
    ("Café\t\t5", "Café"),
    ("12\tDark mode\t5", "12 Dark mode"),
    ("A | 3 | 5", "A | 3"),
  )
  pasted = read_list(line, [])
  expect pasted.titles == [title] and pasted.sizes.get(0) == 5
}

test "any other line is all title" {
  line = each(
    "Windows 11",
    "D | XL",
    "E | ...",
    "F | ??",
    "G | 1 000",
    "H | -1",
    "I |",
    "J | 3 days",
    "K | 3 |",
    "5",
  )
  expect read_list(line, []) == Pasted { titles: [line] }
}

test "an estimate that isn't a valid size is counted, and is no part of the title" {
  estimate = each("0", "2.5", "1000", "1,000", "2,5", ".5", "5.", "?", "99999999999999999999")
  expect read_list("A | {estimate}", []) == Pasted { titles: ["A"], unusable_estimate_count: 1 }
}

test "an estimate with no title is left out" {
  expect read_list("\t50\n| 5\n- | 5\n| ?\n\t1,200", []) == Pasted {}
}

test "a repeat's size replaces the earlier one, and a repeat with none leaves it" {
  pasted = read_list("C | 1\nb | 2\nc | 3\nC\nA | 4", ["A", "B"])
  expect pasted.titles == ["C"] and [0, 1, 2].map(idea => pasted.sizes[idea]) == [4, 2, 3]
  expect pasted.repeats == [1, 2, 2, 0]
}

type Digit = u8 where it <= 9
type Figure = digit(Digit) | full_stop | comma
type Figures = List<Figure> where it.size <= 3
type Estimate = unknown | whole(u16) | figures(before: Figures, digit: Digit, after: Figures)

table Idea | title: Str {
  search   | "Search"
  windows  | "Windows 11"
  shirts   | "Shirts | XL"
  why      | "Why?"
}

table Layout | before: Str  | after: Str {
  bar        | "|"          | ""
  spaced_bar | " | "        | " "
  cell       | "\t"         | "\r"
  far_cell   | "\t\t\u{a0}" | "\u{200b}\t\t"
}

data Row { idea: Idea, layout: Layout, estimate: Estimate }

fn write_estimate(estimate: Estimate) -> Text {
  match estimate {
    :unknown => "?"
    :whole(number) => "{number}"
    :figures(before, digit, after) => "{write_figures(before)}{digit}{write_figures(after)}"
  }
}

fn write_figures(figures: Figures) -> Text {
  figures
    .map(it => match it {
      :digit(digit) => "{digit}"
      :full_stop => "."
      :comma => ","
    })
    .join("")
}

test "estimates never change which ideas a paste has, and only a valid one gives a size" (
  known: Set<Idea>,
  rows: List<Row>,
) {
  existing: List<Text> = Idea.all.filter(it => known.has(it)).map(it => "{it.title}")
  var titles = copy existing, sizes = Map<Size, Points>(), unusable = 0, text = ""
  for row in rows {
    estimate = write_estimate(row.estimate)
    text.add("{row.idea.title}{row.layout.before}{estimate}{row.layout.after}\n")
    if not titles.has(row.idea.title) { titles.push(row.idea.title) }
    idea = titles.find(row.idea.title) else panic("that title was just added")
    if Points.of(estimate.to_int() else 0) is some(points) {
      sizes[idea] = points
    } else {
      unusable += 1
    }
  }

  pasted = read_list(text, existing)
  expect existing + pasted.titles == titles and pasted.sizes == sizes
  expect pasted.unusable_estimate_count == unusable
}
