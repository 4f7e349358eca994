test "a whole number in range is read, spaces aside" {
  (text, points) =
    each(("1", 1), (" 07\u{a0}", 7), ("\u{200e}8", 8), ("99999", 99_999), ("99,999", 99_999))
  expect read_points(text, max_capacity) == points
}

test "anything else is refused" {
  text = each(
    "",
    "0",
    "-1",
    "+1",
    "2.5",
    "2,5",
    "5,",
    "1 2",
    "1e2",
    "five",
    "100000",
    "99999999999999999999",
  )
  expect read_points(text, max_capacity) is none
}
