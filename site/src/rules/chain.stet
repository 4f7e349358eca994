// Explains an order by the answers that it follows from.
import ./answer { Answer }
import ./order { Order }

// The fewest answers that lead from one idea down to another, with each tie turned to point the way
// that the chain goes. It's empty if there are none.
pub fn shortest_chain(order: Order, from: Size, to: Size) -> List<Answer> {
  links = order.answers + order.answers.filter(it => it.is_tie).map(it => it.reversed())
  var chains = Map<Size, List<Answer>>(), queue = Deque<Size>()
  chains[from] = []
  queue.push_back(from)
  while queue.pop_front() is some(idea) {
    if idea == to { return chains[idea] }
    for link in links {
      if link.first != idea or chains.has(link.second) { continue }
      chains[link.second] = chains[idea] + [link]
      queue.push_back(link.second)
    }
  }

  []
}
