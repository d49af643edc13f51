// Over a quiet stretch, the most days are on a straight line.
part of reply_ranges

// Returns the fullest of the readings that put the event on the day.
spec fn fullest_after(
  timeline: Timeline,
  counted: [Spell],
  period: Span,
  event: Event,
  day: Int,
) -> [Int] {
  opaque

  claim if timeline.admits(event, day) and (every spell in counted { timeline.knows(spell) }) {
    timeline.allows(result) and result[event] == day and every days: List<Int> {
      every covered in period.first..=period.last {
        if timeline.allows(days) and days[event] == day and is_covered(counted, days, covered) {
          is_covered(counted, result, covered)
        }
      }
    }
  }

  counting.fullest_in(timeline.pinned(event, day), counted, period)
}

proof fn fullest_has_most(
  timeline: Timeline,
  counted: [Spell],
  period: Span,
  event: Event,
  day: Int,
) {
  require timeline.admits(event, day), every spell in counted { timeline.knows(spell) }

  spec fullest = fullest_after(timeline, counted, period, event, day)
  claim every days: List<Int> {
    if timeline.allows(days) and days[event] == day {
      days_covered(counted, days, period) <= days_covered(counted, fullest, period)
    }
  }
}

proof fn most_is_fullest(
  timeline: Timeline,
  counted: [Spell],
  period: Span,
  event: Event,
  day: Int,
  range: DayRange,
) {
  require is_plain_range_after(timeline, counted, period, event, day, range)
  require every spell in counted { timeline.knows(spell) }

  claim range.most
    == days_covered(counted, fullest_after(timeline, counted, period, event, day), period)
}

proof fn most_goes_on(
  timeline: Timeline,
  counted: [Spell],
  period: Span,
  event: Event,
  stretch: Span,
  day: Int,
  steps: Int,
  previous: Int,
  next: Int,
) {
  require is_quiet(timeline, period, stretch), every spell in counted { timeline.knows(spell) }
  require timeline.admits(event, day), stretch.first < day <= day + steps <= stretch.last
  require previous
    == days_covered(counted, fullest_after(timeline, counted, period, event, day - 1), period)
  require next
    == days_covered(counted, fullest_after(timeline, counted, period, event, day), period)

  claim days_covered(counted, fullest_after(timeline, counted, period, event, day + steps), period)
    == next + (next - previous) * steps

  most_is_on_a_line(timeline, counted, period, event, stretch, day - 1)
  most_is_on_a_line(timeline, counted, period, event, stretch, day)
  most_is_on_a_line(timeline, counted, period, event, stretch, day + steps)
}

proof fn most_is_on_a_line(
  timeline: Timeline,
  counted: [Spell],
  period: Span,
  event: Event,
  stretch: Span,
  reply: Int,
) {
  require is_quiet(timeline, period, stretch), every spell in counted { timeline.knows(spell) }
  require timeline.admits(event, stretch.first)
  require stretch.first < stretch.last, stretch.first <= reply <= stretch.last

  spec (first, last) = (Int(stretch.first), Int(stretch.last))
  spec early = fullest_after(timeline, counted, period, event, first)
  spec late = fullest_after(timeline, counted, period, event, last)
  spec days = fullest_after(timeline, counted, period, event, reply)
  spec slope = Int(is_covered(counted, late, first)) - Int(is_covered(counted, early, last))
  claim days_covered(counted, days, period)
    == days_covered(counted, early, period) + slope * (reply - first)

  prove every day in period.first..=period.last {
    if day < first or day > last {
      is_covered(counted, days, day) == is_covered(counted, early, day)
    }
  } by {
    cover_carries_over(timeline, counted, period, event, stretch, reply, first, day, day)
    cover_carries_over(timeline, counted, period, event, stretch, first, reply, day, day)
  }

  prove count_outside(counted, days, period, stretch)
      == count_outside(counted, early, period, stretch) by {
    covers_less(counted, days, early, period.first, first)
  }

  fullest_inside(timeline, counted, period, event, stretch, reply)
  fullest_inside(timeline, counted, period, event, stretch, first)
  count_splits_around(counted, days, period, stretch)
  count_splits_around(counted, early, period, stretch)
}

// Counts the days of the stretch before the reply, on it and after it.
proof fn fullest_inside(
  timeline: Timeline,
  counted: [Spell],
  period: Span,
  event: Event,
  stretch: Span,
  reply: Int,
) {
  require is_quiet(timeline, period, stretch), every spell in counted { timeline.knows(spell) }
  require timeline.admits(event, stretch.first)
  require stretch.first < stretch.last, stretch.first <= reply <= stretch.last

  spec (first, last) = (Int(stretch.first), Int(stretch.last))
  spec early = fullest_after(timeline, counted, period, event, first)
  spec late = fullest_after(timeline, counted, period, event, last)
  spec days = fullest_after(timeline, counted, period, event, reply)
  claim covered_between(counted, days, first, last + 1)
    == (if is_covered(counted, late, first) { reply - first } else { 0 })
      + Int(is_covered(counted, early, first))
      + if is_covered(counted, early, last) { last - reply } else { 0 }

  prove every day in first..reply {
    is_covered(counted, days, day) == is_covered(counted, late, first)
  } by {
    cover_carries_over(timeline, counted, period, event, stretch, reply, last, day, first)
    cover_carries_over(timeline, counted, period, event, stretch, last, reply, first, day)
  }

  prove is_covered(counted, days, reply) == is_covered(counted, early, first) by {
    cover_carries_over(timeline, counted, period, event, stretch, reply, first, reply, first)
    cover_carries_over(timeline, counted, period, event, stretch, first, reply, first, reply)
  }

  prove every day in reply + 1..last + 1 {
    is_covered(counted, days, day) == is_covered(counted, early, last)
  } by {
    cover_carries_over(timeline, counted, period, event, stretch, reply, first, day, last)
    cover_carries_over(timeline, counted, period, event, stretch, first, reply, last, day)
  }

  counts_run(counted, days, first, reply)
  counts_run(counted, days, reply + 1, last + 1)
  count_splits(counted, days, first, reply + 1, last + 1)
}

// Whether a day of a quiet stretch can be covered only depends on which side of the event it's on.
proof fn cover_carries_over(
  timeline: Timeline,
  counted: [Spell],
  period: Span,
  event: Event,
  stretch: Span,
  from: Int,
  to: Int,
  day: Int,
  twin: Int,
) {
  require is_quiet(timeline, period, stretch), every spell in counted { timeline.knows(spell) }
  require timeline.admits(event, stretch.first)
  require stretch.first <= from <= stretch.last, stretch.first <= to <= stretch.last
  require period.first <= day <= period.last
  require if stretch.first <= day <= stretch.last {
    stretch.first <= twin <= stretch.last
      and (day < from) == (twin < to)
      and (day > from) == (twin > to)
  } else {
    twin == day
  }

  spec days = fullest_after(timeline, counted, period, event, from)
  claim if is_covered(counted, days, day) {
    is_covered(counted, fullest_after(timeline, counted, period, event, to), twin)
  }

  move = if stretch.first <= day <= stretch.last {
    Regrouping {
      first_cut: day - 1,
      second_cut: day,
      early: min(to, twin),
      middle: twin,
      late: if to > twin { to } else { twin + 1 },
    }
  } else {
    Regrouping { first_cut: day, second_cut: day, early: to, middle: to, late: to }
  }

  regrouping_is_allowed(timeline, period, stretch, days, move)
}
