// Finds the lowest and highest values that events can take while they stay in a known order.
import graph { Graph }

// A position in a history's list of events.
pub type Event = Size

pub data Order { earlier: Event, later: Event }

// Says that each later event's value is at least `gap` above the earlier one's.
pub spec fn keeps(values: [Int], orders: [Order], gap: Int) -> Bool {
  every order in orders {
    order.earlier < values.size
      and order.later < values.size
      and values[order.earlier] + gap <= values[order.later]
  }
}

pub spec fn at_most(low: [Int], high: [Int]) -> Bool {
  low.size == high.size and every event in 0..low.size { low[event] <= high[event] }
}

// Says that each value of `near` is on the way from that of `start` to that of `far`.
pub spec fn is_nearer(start: [Int], near: [Int], far: [Int]) -> Bool {
  start.size == near.size == far.size and every event in 0..start.size {
    start[event] <= near[event] <= far[event] or far[event] <= near[event] <= start[event]
  }
}

// Sorts the orders so that, unless they go around in a circle, one pass over them carries a change
// along a whole chain.
pub fn earliest_first(take orders: List<Order>, event_count: Size) -> List<Order> {
  claim is_permutation(result, old orders)

  edges: List<(Int, Int)> = orders.map(order => (Int(order.earlier), Int(order.later)))
  leads_to = Graph.from_edges(event_count, edges) else panic("orders only name known events")
  var rank = List<Int>.filled(event_count, 0)
  for at, event in leads_to.postorder(List.filled_by(event_count, event => event)) {
    rank[event] = -at
  }

  orders.sorted_by(order => rank[order.earlier])
}

// Returns the lowest values between the floor and the ceiling that keep the orders, if any do.
pub fn lowest(floor: [Int], ceiling: [Int], orders: [Order], gap: Int) -> List<Int>? {
  proved require floor.size == ceiling.size

  claim if result is some(found) {
    at_most(floor, found) and at_most(found, ceiling) and keeps(found, orders, gap)
  }

  claim every other: List<Int> {
    if at_most(floor, other) and at_most(other, ceiling) and keeps(other, orders, gap) {
      result is some(found) and at_most(found, other)
    }
  }

  var values = copy floor
  loop {
    decreases headroom(values, ceiling, ceiling.size)

    for event, value in values {
      if value > ceiling[event] { return none }
    }

    if orders.all(order => values[order.earlier] + gap <= values[order.later]) { return values }

    spec before = values
    for at, order in orders {
      invariant at_most(before, values) and (values != before or keeps(before, orders[..at], gap))

      values[order.later] = max(values[order.later], values[order.earlier] + gap)
    }

    proof headroom_shrinks(before, values, ceiling, ceiling, ceiling.size)
  }
}

// Returns the highest values up to the ceiling that keep the orders, with no gap.
pub fn highest(ceiling: [Int], orders: [Order]) -> List<Int> {
  claim at_most(result, ceiling) and keeps(result, orders, 0)
  claim every other: List<Int> {
    if at_most(other, ceiling) and keeps(other, orders, 0) { at_most(other, result) }
  }

  spec floor = ceiling.map(_ => ceiling.min() else 0)
  var values = copy ceiling
  while orders.any(order => values[order.earlier] > values[order.later]) {
    // No value ever falls below the lowest ceiling.
    invariant at_most(floor, values)
    decreases headroom(floor, values, ceiling.size)

    spec before = values
    for at, order in reverse orders {
      invariant at_most(values, before) and (values != before or keeps(before, orders[at..], 0))

      values[order.earlier] = min(values[order.earlier], values[order.later])
    }

    proof headroom_shrinks(floor, floor, before, values, ceiling.size)
  }

  values
}

// Adds up how many values each event below `end` could still take. A pass that changes any uses
// some up, which is why the loops that repeat such passes come to an end.
pub spec fn headroom(low: [Int], high: [Int], end: Int) -> Int {
  decreases end
  claim result >= 0

  if not (0 < end <= min(low.size, high.size)) { return 0 }
  headroom(low, high, end - 1) + max(high[end - 1] - low[end - 1] + 1, 0)
}

pub proof fn headroom_shrinks(low: [Int], raised: [Int], high: [Int], lowered: [Int], end: Int) {
  require at_most(low, high), at_most(low, raised), at_most(lowered, high), 0 <= end <= low.size
  decreases end

  claim headroom(raised, lowered, end) <= headroom(low, high, end)
  claim if (any event in 0..end { raised[event] != low[event] or lowered[event] != high[event] }) {
    headroom(raised, lowered, end) < headroom(low, high, end)
  }

  if end > 0 { headroom_shrinks(low, raised, high, lowered, end - 1) }
}
