// Explains an order by the answers that it follows from.
import ./answer { Answer }
import ./order { Order, needs_a_chain }

// The fewest answers that lead from one idea down to another, with each tie turned to point the way
// that the chain goes. It's empty if there are none.
pub fn shortest_chain(order: Order, from: Size, to: Size) -> List<Answer> {
  claim if order.leads(from, to) {
    is_path(result, from, to, order.answers)
  } else {
    result.is_empty()
  }

  links = order.answers + order.answers.filter(it => it.is_tie).map(it => it.reversed())
  prove every answer in order.answers {
    links.has(answer) and (not answer.is_tie or links.has(answer.reversed()))
  }

  var chains = Map<Size, List<Answer>>(), queue = Deque<Size>()
  chains[from] = []
  queue.push_back(from)
  while queue.pop_front() is some(idea) {
    invariant are_paths_from(from, chains, order)
    invariant every waiting in queue { chains.has(waiting) }
    invariant every end, _ in chains {
      queue.items().has(end) or (end != to and is_followed(end, links, chains))
    }

    if idea == to { return chains[idea] }
    for at, link in links {
      invariant are_paths_from(from, chains, order)
      invariant chains.has(idea) and is_followed(idea, links[..at], chains)
      invariant every waiting in queue { chains.has(waiting) }
      invariant every end, _ in chains {
        end == idea or queue.items().has(end) or (end != to and is_followed(end, links, chains))
      }

      if link.first != idea or chains.has(link.second) { continue }
      chains[link.second] = chains[idea] + [link]
      queue.push_back(link.second)
    }
  }

  // No answer leads out of the ideas that were reached, and `to` isn't among them.
  proof needs_a_chain(order, List.filled_by(order.size, idea => chains.has(idea)))
  []
}

// Whether the link is one of the answers. Only a tie may be turned round.
pub spec fn is_said(link: Answer, answers: [Answer]) -> Bool {
  answers.has(link)
    or (link.is_tie and answers.has(Answer { ..link, first: link.second, second: link.first }))
}

// Whether these links are all answers, and join up to lead from one idea to the other.
pub spec fn is_path(links: [Answer], from: Int, to: Int, answers: [Answer]) -> Bool {
  if links.is_empty() { return from == to }
  links[0].first == from
    and links[links.size - 1].second == to
    and (every i in 1..links.size { links[i - 1].second == links[i].first })
    and every link in links { is_said(link, answers) }
}

spec fn are_paths_from(from: Size, chains: Map<Size, List<Answer>>, order: Order) -> Bool {
  chains.has(from) and every end, chain in chains {
    is_path(chain, from, end, order.answers) and (chain.is_empty() or order.leads(from, end))
  }
}

// Whether each of these links that leaves the idea ends at one that has been reached.
spec fn is_followed(idea: Size, links: [Answer], chains: Map<Size, List<Answer>>) -> Bool {
  every link in links { link.first != idea or chains.has(link.second) }
}

// A path that's all ties makes its two ends equal.
pub proof fn ties_lead_back(order: Order, links: [Answer], from: Size, to: Size) {
  require from < order.size and is_path(links, from, to, order.answers)
  claim order.leads(to, from) or any link in links { not link.is_tie }

  if links.last() is some(last) {
    ties_lead_back(order, links[..links.size - 1], from, last.first)
  }
}
