// Why the ranges that are filled in are exact.
part of reply_ranges

// This is `is_range_after` for a definition with neither setting.
spec fn is_plain_range_after(
  timeline: Timeline,
  counted: [Spell],
  period: Span,
  event: Event,
  day: Int,
  range: DayRange,
) -> Bool {
  timeline.admits(event, day)
    and (every days: List<Int> {
      if timeline.allows(days) and days[event] == day {
        range.fewest <= days_covered(counted, days, period) <= range.most
      }
    })
    and (any days: List<Int> {
      timeline.allows(days)
        and days[event] == day
        and days_covered(counted, days, period) == range.fewest
    })
    and any days: List<Int> {
      timeline.allows(days)
        and days[event] == day
        and days_covered(counted, days, period) == range.most
    }
}

// Says that the stretch is inside the period, and that no window or period starts or ends in it.
spec fn is_quiet(timeline: Timeline, period: Span, stretch: Span) -> Bool {
  period.first < stretch.first
    and stretch.last < period.last
    and (every day in timeline.earliest { day < stretch.first or stretch.last < day })
    and every day in timeline.latest { day < stretch.first or stretch.last < day }
}

// Says that a range is that many days after `next`, on the line from `previous`.
spec fn is_in_line(previous: DayRange, next: DayRange, days: Int, range: DayRange) -> Bool {
  range.fewest == next.fewest + (next.fewest - previous.fewest) * days
    and range.most == next.most + (next.most - previous.most) * days
}

// If two ranges in a row are in line with the last of a quiet stretch, so are all those between.
proof fn line_is_exact(
  timeline: Timeline,
  counted: [Spell],
  period: Span,
  event: Event,
  stretch: Span,
  day: Int,
  previous: DayRange,
  next: DayRange,
  final: DayRange,
  steps: Int,
  range: DayRange,
) {
  require is_quiet(timeline, period, stretch), every spell in counted { timeline.knows(spell) }
  require stretch.first < day < stretch.last, 0 <= steps <= stretch.last - day
  require is_plain_range_after(timeline, counted, period, event, day - 1, previous)
  require is_plain_range_after(timeline, counted, period, event, day, next)
  require is_plain_range_after(timeline, counted, period, event, stretch.last, final)
  require is_in_line(previous, next, stretch.last - day, final),
    is_in_line(previous, next, steps, range)

  claim is_plain_range_after(timeline, counted, period, event, day + steps, range)

  reply = day + steps
  slope = next.fewest - previous.fewest

  // A reading that was under the line would slide to one that's under it at one end.
  prove every days: List<Int> {
    if timeline.allows(days) and days[event] == reply {
      range.fewest <= days_covered(counted, days, period)
    }
  } by {
    own_slope = slide_slope(counted, days, stretch, reply)
    end = if own_slope >= slope { day - 1 } else { Int(stretch.last) }
    slide_stays_under_a_line(timeline, counted, period, stretch, days, event, end)
    prove next.fewest + slope * (end - day)
      <= days_covered(counted, days, period) + own_slope * (end - reply)
    lines_cross_once(
      next.fewest,
      slope,
      days_covered(counted, days, period),
      own_slope,
      steps,
      end - day,
    )
  }

  // The reading with the fewest days on `day` slides along the line.
  prove every days: List<Int> {
    if timeline.allows(days)
        and days[event] == day
        and days_covered(counted, days, period) == next.fewest {
      any other: List<Int> {
        timeline.allows(other)
          and other[event] == reply
          and days_covered(counted, other, period) <= range.fewest
      }
    }
  } by {
    slide_stays_under_a_line(timeline, counted, period, stretch, days, event, day - 1)
    prove slide_slope(counted, days, stretch, day) <= slope
    slide_stays_under_a_line(timeline, counted, period, stretch, days, event, reply)
  }

  fullest_has_most(timeline, counted, period, event, reply)
  prove range.most
      == days_covered(counted, fullest_after(timeline, counted, period, event, reply), period) by {
    most_is_fullest(timeline, counted, period, event, day - 1, previous)
    most_is_fullest(timeline, counted, period, event, day, next)
    most_goes_on(timeline, counted, period, event, stretch, day, steps, previous.most, next.most)
  }
}

proof fn lines_cross_once(base: Int, slope: Int, count: Int, own_slope: Int, steps: Int, end: Int) {
  require base + slope * end <= count + own_slope * (end - steps)
  require if own_slope >= slope { end <= steps } else { end >= steps }

  claim base + slope * steps <= count
}

// Splits a stretch's events into three groups, and moves each group to one day. The first group has
// those up to `first_cut`, and the second has the rest up to `second_cut`.
spec data Regrouping { first_cut: Int, second_cut: Int, early: Int, middle: Int, late: Int }

spec fn regrouped(days: [Int], stretch: Span, move: Regrouping) -> [Int] {
  days.map(day => {
    if day < stretch.first or day > stretch.last {
      day
    } else if day <= move.first_cut {
      move.early
    } else if day <= move.second_cut {
      move.middle
    } else {
      move.late
    }
  })
}

proof fn regrouping_is_allowed(
  timeline: Timeline,
  period: Span,
  stretch: Span,
  days: [Int],
  move: Regrouping,
) {
  require is_quiet(timeline, period, stretch), timeline.allows(days)
  require stretch.first - 1 <= move.early <= move.middle <= move.late <= stretch.last + 1

  claim timeline.allows(regrouped(days, stretch, move))
}

pub proof fn same_side_same_range(
  timeline: Timeline,
  counted: [Spell],
  definition: Definition,
  event: Event,
  from: Int,
  to: Int,
  range: DayRange,
) {
  require is_range_after(timeline, counted, definition, event, from, range)
  require timeline.admits(event, to), is_same_side(definition.reach(), from, to)

  claim is_range_after(timeline, counted, definition, event, to, range)

  prove every days: List<Int> {
    if timeline.allows(days) and days[event] == to {
      range.fewest <= definition.count(counted, days) <= range.most
    }
  } by {
    outside_has_a_twin(timeline, counted, definition, days, event, from)
  }

  prove every days: List<Int> {
    if timeline.allows(days) and days[event] == from {
      any twin: List<Int> {
        timeline.allows(twin)
          and twin[event] == to
          and definition.count(counted, twin) == definition.count(counted, days)
      }
    }
  } by {
    outside_has_a_twin(timeline, counted, definition, days, event, to)
  }
}

// Moves the events on one side of the period as near to a day on that side as they can be.
spec fn shifted_outside(timeline: Timeline, days: [Int], period: Span, day: Int) -> [Int] {
  near = timeline.around(day)
  if days.size != near.size { return days }
  range_list(0, days.size).map(event => {
    if is_same_side(period, days[event], day) { near[event] } else { days[event] }
  })
}

pub proof fn outside_has_a_twin(
  timeline: Timeline,
  counted: [Spell],
  definition: Definition,
  days: [Int],
  event: Event,
  to: Int,
) {
  require timeline.allows(days),
    timeline.admits(event, to),
    is_same_side(definition.reach(), days[event], to)

  spec twin = shifted_outside(timeline, days, definition.reach(), to)
  claim timeline.allows(twin) and twin[event] == to
  claim definition.count(counted, twin) == definition.count(counted, days)

  only_reach_matters(definition, counted, days, twin)
}

// Counts the period's covered days on both sides of the stretch.
spec fn count_outside(counted: [Spell], days: [Int], period: Span, stretch: Span) -> Int {
  covered_between(counted, days, period.first, stretch.first)
    + covered_between(counted, days, stretch.last + 1, period.last + 1)
}

proof fn count_splits_around(counted: [Spell], days: [Int], period: Span, stretch: Span) {
  require period.first <= stretch.first, stretch.last <= period.last
  claim days_covered(counted, days, period)
    == count_outside(counted, days, period, stretch)
      + covered_between(counted, days, stretch.first, stretch.last + 1)
}

proof fn covers_less(counted: [Spell], one: [Int], other: [Int], first: Int, end: Int) {
  require every day in first..end {
    if is_covered(counted, one, day) { is_covered(counted, other, day) }
  }

  claim covered_between(counted, one, first, end) <= covered_between(counted, other, first, end)
}

proof fn count_splits(counted: [Spell], days: [Int], first: Int, middle: Int, end: Int) {
  require first <= middle <= end

  spec before = covered_between(counted, days, first, middle)
  spec after = covered_between(counted, days, middle, end)
  claim covered_between(counted, days, first, end) == before + after
  claim 0 <= before <= middle - first and 0 <= after <= end - middle
}

proof fn counts_run(counted: [Spell], days: [Int], first: Int, end: Int) {
  require first <= end
  decreases end - first

  spec count = covered_between(counted, days, first, end)
  claim 0 <= count <= end - first
  claim if (every day in first..end { is_covered(counted, days, day) }) { count == end - first }
  claim (count > 0) == any day in first..end { is_covered(counted, days, day) }

  if first < end { counts_run(counted, days, first, end - 1) }
}
