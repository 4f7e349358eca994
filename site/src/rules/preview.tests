import ./backlog { Backlog }
import ./paste { read_list }

test "a changed size takes one repeat of its title, and the others are left out" {
  pasted = read_list("C | 1\nb | 2\nc | 3\nC\nA | 4\nB | 2", ["A", "B"])
  expect Preview(pasted, [4, none])
    == Preview { added: 1, added_with_size: 1, resized: 1, repeats_left_out: 4 }
}

test "a size that's changed and changed back leaves nothing to add" {
  preview = Preview(read_list("A | 1\nA | 4", ["A"]), [4])
  expect preview == Preview { repeats_left_out: 2 }
  expect not preview.can_be_added() and not preview.is_blank()
}

test "a full list has room for a size, but not for an idea" {
  (titles, sizes) = (List.filled_by(300, i => "#{i}"), List<Points?>.filled(300, none))
  expect Preview(read_list("#7 | 2", titles), sizes).can_be_added()
  preview = Preview(read_list("#7 | 2\nNew", titles), sizes)
  expect preview.too_many == 1 and not preview.can_be_added()
}

// A size of nought is an estimate that can't be used.
type Few = u8 where it < 4
data Line { title: Few, size: Few? }

fn write_lines(lines: [Line]) -> Text {
  lines
    .map(it => if it.size is some(points) { "#{it.title} | {points}" } else { "#{it.title}" })
    .join("\n")
}

test "the preview counts what the paste then does, and every line" (
  first: List<Line>,
  lines: List<Line>,
) {
  var backlog = Backlog()
  backlog.paste(read_list(write_lines(first), []))
  before = copy backlog
  pasted = read_list(write_lines(lines), before.titles)
  preview = Preview(pasted, before.sizes)
  backlog.paste(pasted)
  expect preview.added == backlog.titles.size - before.titles.size
  expect preview.added_with_size == backlog.sizes[before.sizes.size..].count(it => it is not none)
  expect preview.resized == before.order.ideas().count(it => before.sizes[it] != backlog.sizes[it])
  expect preview.added + preview.resized + preview.repeats_left_out == lines.size
  expect preview.unusable_estimates == lines.count(it => it.size == 0)
  expect preview.can_be_added() == (backlog != before) and preview.is_blank() == lines.is_empty()
}
