// Why the ranked ideas' places leave room for each tie.
part of ranking

spec fn are_equal(order: Order, a: Size, b: Size) -> Bool {
  order.leads(a, b) and order.leads(b, a)
}

// Equal ideas have the same range, and each of them pushes whatever comes after down a place.
proof fn ties_use_up_places(order: Order, all: [Standing], high: Standing, low: Standing) {
  require are_standings(all, order) and is_exact(high, order) and is_exact(low, order)
  claim if are_equal(order, high.idea, low.idea) { high.worst == low.worst }
  claim if order.is_before(high.idea, low.idea) {
    high.best + all.count(it => are_equal(order, it.idea, high.idea)) <= low.best
  }

  prove all.count(it => are_equal(order, it.idea, high.idea))
    == order.ideas().count(it => are_equal(order, it, high.idea))
}

proof fn ties_leave_room(
  order: Order,
  all: [Standing],
  ranked: [Standing],
  unranked: [Standing],
  high: Standing,
  low: Standing,
) {
  require are_standings(all, order) and is_permutation(ranked + unranked, all)
  require is_exact(high, order) and is_exact(low, order) and ranked.has(low)
  require every it in ranked { is_placed_truly(order, high, it) }
  claim leaves_room(ranked, high, low)

  ties_use_up_places(order, all, high, low)
  count_same(ranked, it => it.best == high.best, it => are_equal(order, it.idea, high.idea))
}

// Whether the places of these two say just what the answers do.
spec fn is_placed_truly(order: Order, a: Standing, b: Standing) -> Bool {
  order.leads(a.idea, b.idea) == (a.best <= b.best)
    and order.leads(b.idea, a.idea) == (b.best <= a.best)
}
