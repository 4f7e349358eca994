import ./examples { beats, order_of, ties }

test "a backlog reads back as it was saved" {
  var backlog = Backlog()
  backlog.add_ideas(["Search", "Export", "Themes", "Sharing"])
  backlog.set_order(order_of(4, [beats(3, 1), ties(1, 2)]))
  backlog.remove_idea(1)
  backlog.set_top(2)
  expect backlog.titles == ["Search", "Themes", "Sharing"] and backlog.order.is_before(2, 1)
  expect json.try_decode<Backlog>(json.encode(backlog)) == backlog
}

test "saved answers that have a circle or name a missing idea are refused" {
  answers: List<Answer> = each([beats(0, 1), beats(1, 0)], [beats(0, 1), beats(0, 2)])
  saved = json.encode(Snapshot { titles: ["Search", "Export"], answers, top: 1 })
  expect json.try_decode<Backlog>(saved) is none
}

test "a certain place is remembered at an addition, follows a removal, and is saved" {
  var backlog = Backlog()
  backlog.add_ideas(["Search", "Export", "Themes"])
  backlog.set_order(order_of(3, [beats(1, 0), beats(1, 2)]))
  expect backlog.certainties.is_empty()
  backlog.add_ideas(["Sharing", "Tags"])
  backlog.remove_idea(3)
  expect backlog.certainties == [Certainty { idea: 1, among: 3 }]
  backlog.remove_idea(0)
  expect backlog.certainties == [Certainty { idea: 0, among: 2 }]
  expect json.try_decode<Backlog>(json.encode(backlog)) == backlog
  backlog.remove_idea(0)
  expect backlog.certainties.is_empty()
}

test "a saved certainty is refused if it names a missing idea" {
  (certainty, is_sound) = each(
    (`{"idea":1,"among":2}`, true),
    (`{"idea":2,"among":2}`, false),
    (`{"idea":1,"among":3}`, false),
  )
  saved = `{"titles":["A","B"],"answers":[],"top":1,"certainties":[` + certainty + `]}`
  expect (json.try_decode<Backlog>(saved) is not none) == is_sound
}

test "a list that was saved with ties, bridges and certainties opens with them all" {
  tie = `{"first":2,"second":0,"is_tie":true,"is_inherited":false}`
  bridge = `{"first":0,"second":1,"is_tie":false,"is_inherited":true}`
  saved = `{"titles":["A","B","C","D"],"answers":[`
    + "{tie},{bridge}"
    + `],"top":2,"certainties":[{"idea":2,"among":3}]}`
  backlog = json.decode<Backlog>(saved)
  expect backlog.titles == ["A", "B", "C", "D"] and backlog.top == 2
  expect backlog.order.answers == [ties(2, 0), Answer { first: 0, second: 1, is_inherited: true }]
  expect backlog.certainties == [Certainty { idea: 2, among: 3 }]
  expect json.encode(backlog) == saved.replace(`3}]}`, `3}],"sizes":[null,null,null,null]}`)
}

test "a size stays with its idea through an addition, a removal, a new title and a save" {
  var backlog = Backlog()
  backlog.add_ideas(["Search", "Export", "Themes"])
  backlog.set_size(0, 3)
  backlog.set_size(2, 999)
  backlog.set_capacity(99_999)
  backlog.add_ideas(["Sharing"])
  backlog.remove_idea(0)
  backlog.rename(1, "Colors")
  expect backlog.sizes == [none, 999, none] and backlog.capacity == 99_999
  expect json.try_decode<Backlog>(json.encode(backlog)) == backlog
}

test "saved sizes are refused unless there's one for each idea, and so are points out of range" {
  (fields, is_sound) = each(
    (`"sizes":[1,null],"capacity":1`, true),
    (`"sizes":[1]`, false),
    (`"sizes":[1,2,3]`, false),
    (`"sizes":[0,1]`, false),
    (`"sizes":[1000,1]`, false),
    (`"capacity":0`, false),
    (`"capacity":100000`, false),
  )
  saved = `{"titles":["A","B"],"answers":[],"top":1,` + fields + `}`
  expect (json.try_decode<Backlog>(saved) is not none) == is_sound
}
