import json
import ./backlog { Backlog }
import ./examples { Attempt, FewIdea, beats, few, order_from, order_of, ties }
import ./knockout { top_question }
import ./revision { Revision }

fn rows(list: [Standing]) -> List<(Int, Int, Int)> {
  list.map(it => (Int(it.idea), it.best, it.worst))
}

test "nothing is ranked before the first answer" {
  ranking = rank(Order(3), 2, [])
  expect ranking.ranked.is_empty()
  expect rows(ranking.unranked) == [(0, 1, 3), (1, 1, 3), (2, 1, 3)]
}

test "an empty backlog has no ranking, and a lone idea comes first" {
  expect rank(Order(0), 5, []) == Ranking { ranked: [], unranked: [] }
  expect rows(rank(Order(1), 5, []).ranked) == [(0, 1, 1)]
}

test "nothing is ranked while one idea is in no order with any other" {
  ranking = rank(order_of(4, [beats(2, 0), beats(2, 1)]), 3, [])
  expect ranking.ranked.is_empty()
  expect rows(ranking.unranked) == [(2, 1, 2), (3, 1, 4), (0, 2, 4), (1, 2, 4)]
}

test "equal ideas share a place, and the next place is skipped" {
  ranking = rank(order_of(4, [beats(3, 1), ties(1, 2), beats(2, 0)]), 4, [])
  expect rows(ranking.ranked) == [(3, 1, 1), (1, 2, 2), (2, 2, 2), (0, 4, 4)]
}

test "below the top, an idea is ranked only if its place is certain" {
  ranking = rank(order_of(4, [beats(0, 1), beats(1, 2), beats(1, 3)]), 1, [])
  expect rows(ranking.ranked) == [(0, 1, 1), (1, 2, 2)]
  expect rows(ranking.unranked) == [(2, 3, 4), (3, 3, 4)]
}

test "the order holds still while a new idea is slotted in" {
  certainties = List.filled_by(3, idea => Certainty { idea, among: 3 })
  ranking = rank(order_of(4, [beats(0, 1), beats(1, 2), beats(3, 1)]), 4, certainties)
  expect rows(ranking.ranked) == [(0, 1, 2), (1, 3, 3), (2, 4, 4)]
  expect rows(ranking.unranked) == [(3, 1, 2)]
}

test "a lone idea isn't pencilled in until an answer mentions it" {
  certainties = [Certainty { idea: 0, among: 1 }]
  expect rank(Order(3), 3, certainties).ranked.is_empty()
  expect rows(rank(order_of(3, [beats(0, 1)]), 3, certainties).ranked) == [(0, 1, 2)]
}

test "each idea is listed once, and unranked if no answer mentions it" (attempts: List<Attempt>) {
  order = order_from(attempts)
  ranking = rank(order, each(1, 3, few), [])
  expect (ranking.ranked + ranking.unranked).map(it => it.idea).sorted() == [0, 1, 2, 3, 4, 5, 6]
  expect ranking.ranked.all(it => order.answers.any(answer => answer.mentions(it.idea)))
}

// Something that a person does. `reply` answers several questions, so that places become certain.
type Step =
  | reply(Replies)
  | add(is_two: Bool)
  | withdraw(u8)
  | revise(Attempt)
  | remove(FewIdea)
  | resize(FewIdea)
  | reload

type Replies = List<u8> where it.size <= 8
type Steps = List<Step> where it.size <= 40

// The model knows ideas by their titles, and remembers every time that some were added.
data Addition { present: List<Text>, certain: List<Text> }

fn strangers(backlog: Backlog, idea: Size) -> List<Text> {
  backlog.order.ideas()
    .filter(it => not backlog.order.knows(idea, it))
    .map(it => backlog.titles[it])
}

fn should_be_ranked(backlog: Backlog, idea: Size, additions: [Addition]) -> Bool {
  if strangers(backlog, idea).is_empty() { return true }
  addition = additions.last_where(it => it.certain.has(backlog.titles[idea])) else return false
  strangers(backlog, idea).all(title => not addition.present.has(title))
    and backlog.order.ideas().count(it => backlog.order.is_before(it, idea)) < backlog.top
    and backlog.order.answers.any(it => it.mentions(idea))
}

fn take_step(edit backlog: Backlog, edit additions: List<Addition>, step: Step) {
  order = copy backlog.order
  match step {
    :reply(kinds) => for kind in kinds {
      pair = top_question(backlog.order, backlog.top) else return
      (a, b) = (pair.left, pair.right)
      backlog.add_answer([beats(a, b), beats(b, a), ties(a, b)][kind % 3])
    }
    :add(is_two) => {
      certain = order.ideas().filter(it => strangers(backlog, it).is_empty())
      additions.push(Addition {
        present: backlog.titles,
        certain: certain.map(it => backlog.titles[it]),
      })

      backlog.add_ideas(List.filled_by(1 + Int(is_two), i => "{additions.size}.{i}"))
    }
    :withdraw(at) => if not order.answers.is_empty() {
      answer = order.answers[Int(at) % order.answers.size]
      backlog.set_order(order.without(answer.first, answer.second))
    }
    :revise(attempt) => if attempt.answer().is_within(order.size) {
      var revision = Revision(order, attempt.answer())
      while revision.circle().last() is some(link) { revision.drop_link(link) }
      backlog.set_order(revision.finish() else panic("a circle is left"))
    }
    :remove(idea) => if idea < order.size { backlog.remove_idea(idea) }
    :resize(places) => backlog.set_top(places + 1)
    :reload =>
      backlog = json.try_decode<Backlog>(json.encode(backlog)) else panic("it's unreadable")
  }
}

test "whatever is done, just the ideas that have earned a place are ranked" (steps: Steps) {
  var backlog = Backlog(), additions = List<Addition>()
  backlog.add_ideas(["A", "B", "C"])
  for step in steps {
    take_step(edit backlog, edit additions, step)
    expect rank(backlog.order, backlog.top, backlog.certainties).ranked.map(it => it.idea).sorted()
      == backlog.order.ideas().filter(idea => should_be_ranked(backlog, idea, additions))
  }
}
