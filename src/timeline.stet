// Narrows a history's vague dates by what's known of their order.
import ./calendar { Span, first_day, last_day }
import ./history { History }
import ./ordering { Event, Order, at_most, is_nearer, keeps }
import ./spells { Spell }

// All the readings of a consistent history. `earliest` and `latest` are readings themselves.
pub type Timeline {
  pub readonly earliest: List<Int>,
  pub readonly latest: List<Int>,
  pub readonly orders: List<Order>,
  pub readonly places: List<Int>,  // These rise along every order, so there's no circle.
}
  claim at_most(@earliest, @latest) and keeps(@earliest, @orders, 0) and keeps(@latest, @orders, 0)
  claim @places.size == @earliest.size and keeps(@places, @orders, 1)
  claim (every day in @earliest { first_day <= day }) and every day in @latest { day <= last_day }

pub spec fn Timeline.allows(self, days: [Int]) -> Bool {
  at_most(@earliest, days) and at_most(days, @latest) and keeps(days, @orders, 0)
}

// Says that the spell's events are on this timeline, and that it keeps them in order.
pub spec fn Timeline.knows(self, spell: Spell) -> Bool {
  (if spell.start is some(start) { start < @earliest.size })
    and (if spell.end is some(end) { end.event < @earliest.size })
    and if spell.order() is some(order) { @orders.has(order) }
}

// Returns none if the history contradicts itself.
pub fn narrow(history: History) -> Timeline? {
  claim (result is not none) == history.is_consistent()

  // No reading is lost, and none is made up.
  claim if result is some(timeline) {
    every days: List<Int> { timeline.allows(days) == history.is_reading(days) }
  }

  claim if result is some(timeline) {
    every statement in history.statements {
      if statement is :spell(spell) { timeline.knows(spell) }
    }
  }

  count = history.events.size
  var floor = List<Int>.filled(count, first_day), ceiling = List<Int>.filled(count, last_day)
  for at, statement in history.statements {
    invariant every days: List<Int> {
      if history.is_reading(days) { at_most(floor, days) and at_most(days, ceiling) }
    }

    invariant every event in 0..count { first_day <= floor[event] and ceiling[event] <= last_day }
    invariant every done in history.statements[..at] {
      if done is :dated(date) {
        date.span.first <= floor[date.event] and ceiling[date.event] <= date.span.last
      }
    }

    :dated(date) = statement else continue
    floor[date.event] = max(floor[date.event], date.span.first)
    ceiling[date.event] = min(ceiling[date.event], date.span.last)
  }

  orders =
    ordering.earliest_first(history.statements.filter_map(statement => statement.order()), count)
  places = try ordering.lowest(List.filled(count, 1), List<Int>.filled(count, count), orders, 1)
  earliest = try ordering.lowest(floor, ceiling, orders, 0)
  Timeline { earliest, latest: ordering.highest(ceiling, orders), orders, places }
}

// Returns the days on which the event could have happened.
pub fn Timeline.window(self, event: Event) -> Span {
  Span { first: @earliest[event], last: @latest[event] }
}

// Says that the event isn't known to the day, and may be in the span.
pub fn Timeline.is_vague_within(self, event: Event, span: Span) -> Bool {
  (first, last) = (@earliest[event], @latest[event])
  first < last and first <= span.last and span.first <= last
}

// Returns the timeline that's left if the event is known to be in this part of its window.
pub fn Timeline.restricted(self, event: Event, span: Span) -> Timeline {
  claim result.orders == @orders
    and result.earliest.size == @earliest.size
    and event < @earliest.size
  claim every days: List<Int> {
    result.allows(days) == (@allows(days) and span.first <= days[event] <= span.last)
  }

  var floor = copy @earliest, ceiling = copy @latest
  floor[event] = max(floor[event], span.first)
  ceiling[event] = min(ceiling[event], span.last)
  earliest =
    ordering.lowest(floor, ceiling, @orders, 0) else panic("each day of a window has a reading")
  Timeline {
    earliest,
    latest: ordering.highest(ceiling, @orders),
    orders: copy @orders,
    places: copy @places,
  }
}

// Returns the reading in which every event is as near to the day as its window lets it be.
pub spec fn Timeline.around(self, day: Int) -> [Int] {
  claim @allows(result)
  claim every event in 0..result.size {
    result[event] == min(max(day, @earliest[event]), @latest[event])
  }

  range_list(0, @earliest.size).map(event => min(max(day, @earliest[event]), @latest[event]))
}

spec fn Timeline.is_never_after(self, one: Int, other: Int) -> Bool {
  opaque

  0 <= one < @earliest.size and 0 <= other < @earliest.size and every days: List<Int> {
    if @allows(days) { days[one] <= days[other] }
  }
}

// Says that this has the same orders as `wider`, and that each window is inside its window there.
pub spec fn Timeline.is_part_of(self, wider: Timeline) -> Bool {
  @orders == wider.orders and at_most(wider.earliest, @earliest) and at_most(@latest, wider.latest)
}

// Says that the day is in the event's window.
pub spec fn Timeline.admits(self, event: Event, day: Int) -> Bool {
  event < @earliest.size and @earliest[event] <= day <= @latest[event]
}

// This is what `restricted` gives for one day, for proofs about days that the code never tries.
pub spec fn Timeline.pinned(self, event: Event, day: Int) -> Timeline {
  opaque

  claim result.orders == @orders and result.earliest.size == @earliest.size
  claim if @admits(event, day) {
    every days: List<Int> {
      result.allows(days) == (@allows(days) and days[event] == day)
    }
  }

  if not @admits(event, day) { return self }
  middle = @around(day)
  events = range_list(0, @earliest.size)
  Timeline {
    earliest: events.map(other => if @is_never_after(event, other) {
      middle[other]
    } else {
      @earliest[other]
    }),
    latest: events.map(other => if @is_never_after(other, event) {
      middle[other]
    } else {
      @latest[other]
    }),
    orders: @orders,
    places: @places,
  }
}

// This is `History.is_least_move` for a timeline.
pub spec fn Timeline.is_least_move(self, event: Event, days: [Int], moved: [Int]) -> Bool {
  @allows(days) and @allows(moved) and event < days.size and every rival: List<Int> {
    if @allows(rival) and rival[event] == moved[event] { is_nearer(days, moved, rival) }
  }
}

// Moves one event of a reading to another day, and the rest only as far as they have to go.
pub spec fn Timeline.moved(self, days: [Int], event: Event, day: Int) -> [Int] {
  opaque

  claim if @allows(days) and @admits(event, day) {
    @is_least_move(event, days, result) and result[event] == day
  }

  if not (@allows(days) and @admits(event, day)) { return days }
  bounds = @pinned(event, day)
  prove bounds.allows(bounds.earliest) and bounds.allows(bounds.latest)
  range_list(0, days.size)
    .map(other => min(max(days[other], bounds.earliest[other]), bounds.latest[other]))
}

// Makes the same move as `moved`, which is only for proofs.
pub fn Timeline.after_move(self, days: [Int], event: Event, day: Int) -> List<Int> {
  proved require @allows(days) and @admits(event, day)
  claim @is_least_move(event, days, result) and result[event] == day

  var limits = copy days
  limits[event] = day
  spec least = @moved(days, event, day)
  proof least_move_goes_one_way(self, days, event, least)

  if day < days[event] { return ordering.highest(limits, @orders) }
  ordering.lowest(limits, @latest, @orders, 0) else panic("each day of a window has a reading")
}

// Returns the earliest reading that has the event on the last day of its window.
pub fn Timeline.most_delayed(self, event: Event) -> List<Int> {
  @after_move(@earliest, event, @latest[event])
}

// Returns the latest reading that has the event on the first day of its window.
pub fn Timeline.most_advanced(self, event: Event) -> List<Int> {
  @after_move(@latest, event, @earliest[event])
}

// No event has to move the other way, since leaving those where they were gives a reading too.
proof fn least_move_goes_one_way(timeline: Timeline, days: [Int], event: Event, least: [Int]) {
  require timeline.is_least_move(event, days, least)

  claim if least[event] < days[event] { at_most(least, days) } else { at_most(days, least) }

  events = range_list(0, days.size)
  prove timeline.allows(events.map(other => min(days[other], least[other])))
  prove timeline.allows(events.map(other => max(days[other], least[other])))
}
