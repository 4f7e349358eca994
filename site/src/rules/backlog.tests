import ./examples { beats, order_of, ties }

test "a backlog reads back as it was saved" {
  var backlog = Backlog()
  backlog.add_ideas(["Search", "Export", "Themes", "Sharing"])
  backlog.set_order(order_of(4, [beats(3, 1), ties(1, 2)]))
  backlog.remove_idea(1)
  backlog.set_top(2)
  expect backlog.titles == ["Search", "Themes", "Sharing"] and backlog.order.is_before(2, 1)
  expect json.try_decode<Backlog>(json.encode(backlog)) == backlog
}

test "saved answers that have a circle or name a missing idea are refused" {
  answers: List<Answer> = each([beats(0, 1), beats(1, 0)], [beats(0, 1), beats(0, 2)])
  saved = json.encode(Snapshot { titles: ["Search", "Export"], answers, top: 1 })
  expect json.try_decode<Backlog>(saved) is none
}
