// Over a quiet stretch, the fewest days can only bend one way, because any reading can slide.
part of reply_ranges

// Says that no spell is under way in the night after the day.
spec fn is_free_night(counted: [Spell], days: [Int], day: Int) -> Bool {
  every spell in counted {
    not (spell.covers(days, day) and if spell.end is some(end) { day < days[end.event] })
  }
}

// Returns the first free night from `first` on, or else `last`.
spec fn first_free_night(counted: [Spell], days: [Int], first: Int, last: Int) -> Int {
  decreases last - first
  claim if first <= last { first <= result <= last }
  claim result == last or is_free_night(counted, days, result)
  claim every day in first..result { not is_free_night(counted, days, day) }

  if first >= last { return last }
  if is_free_night(counted, days, first) { return first }
  first_free_night(counted, days, first + 1, last)
}

// Returns the last free night up to `last`, or else `first`.
spec fn last_free_night(counted: [Spell], days: [Int], first: Int, last: Int) -> Int {
  decreases last - first
  claim if first <= last { first <= result <= last }
  claim result == first or is_free_night(counted, days, result)
  claim every day in result + 1..=last { not is_free_night(counted, days, day) }

  if first >= last { return first }
  if is_free_night(counted, days, last) { return last }
  last_free_night(counted, days, first, last - 1)
}

// Moves what happened on `from` to `to`. If there's a free night on either side of it, all the
// stretch's nights on that side become free.
spec fn slide(counted: [Spell], days: [Int], stretch: Span, from: Int, to: Int) -> Regrouping {
  Regrouping {
    first_cut: first_free_night(counted, days, stretch.first - 1, from - 1),
    second_cut: last_free_night(counted, days, from, stretch.last),
    early: stretch.first - 1,
    middle: to,
    late: stretch.last,
  }
}

// The days that a slide gains for each day that it goes later.
spec fn slide_slope(counted: [Spell], days: [Int], stretch: Span, from: Int) -> Int {
  move = slide(counted, days, stretch, from, from)
  Int(not is_free_night(counted, days, move.first_cut))
    - Int(not is_free_night(counted, days, move.second_cut))
}

// Wherever the event slides to, the count stays under a straight line through this reading's.
proof fn slide_stays_under_a_line(
  timeline: Timeline,
  counted: [Spell],
  period: Span,
  stretch: Span,
  days: [Int],
  event: Event,
  to: Int,
) {
  require is_quiet(timeline, period, stretch), timeline.allows(days), event < days.size
  require every spell in counted { timeline.knows(spell) }
  require stretch.first <= days[event] <= stretch.last, stretch.first <= to <= stretch.last

  spec from = days[event]
  spec move = slide(counted, days, stretch, from, to)
  spec slid = regrouped(days, stretch, move)
  claim timeline.allows(slid) and slid[event] == to
  claim days_covered(counted, slid, period)
    <= days_covered(counted, days, period) + slide_slope(counted, days, stretch, from) * (to - from)

  (first, end) = (Int(stretch.first), stretch.last + 1)

  // What a slide piles onto the day before the stretch was under way there already.
  prove count_outside(counted, slid, period, stretch)
    <= count_outside(counted, days, period, stretch)

  prove covered_between(counted, slid, first, end)
      <= covered_between(counted, days, first, end)
        + slide_slope(counted, days, stretch, from) * (to - from) by {
    slide_before_its_day(counted, days, stretch, from, to)
    slide_from_its_day(timeline, counted, days, stretch, from, to)
    count_splits(counted, slid, first, to, end)
    count_splits(counted, days, first, move.first_cut + 1, end)
  }

  count_splits_around(counted, slid, period, stretch)
  count_splits_around(counted, days, period, stretch)
}

proof fn slide_before_its_day(counted: [Spell], days: [Int], stretch: Span, from: Int, to: Int) {
  require stretch.first <= from <= stretch.last, stretch.first <= to <= stretch.last

  spec move = slide(counted, days, stretch, from, to)
  spec slid = regrouped(days, stretch, move)
  claim if is_free_night(counted, days, move.first_cut) {
    covered_between(counted, slid, stretch.first, to) == 0
  } else {
    move.first_cut == from - 1
      and covered_between(counted, days, stretch.first, from) == from - stretch.first
  }
}

// If a night is free, at most two days are left covered: the slide's own, and the stretch's last.
proof fn slide_from_its_day(
  timeline: Timeline,
  counted: [Spell],
  days: [Int],
  stretch: Span,
  from: Int,
  to: Int,
) {
  require timeline.allows(days), every spell in counted { timeline.knows(spell) }
  require stretch.first <= from <= stretch.last, stretch.first <= to <= stretch.last

  spec move = slide(counted, days, stretch, from, to)
  spec slid = regrouped(days, stretch, move)
  spec end = stretch.last + 1
  claim if is_free_night(counted, days, move.second_cut) {
    covered_between(counted, slid, to, end)
      <= covered_between(counted, days, move.first_cut + 1, end)
  } else {
    covered_between(counted, days, from, end) == end - from
  }

  (middle, late) = (move.first_cut + 1, move.second_cut + 1)
  if not is_free_night(counted, days, move.second_cut) { return }

  counts_run(counted, days, middle, late)
  counts_run(counted, days, late, end)
  count_splits(counted, days, middle, late, end)

  // If the slide covers a day, the reading already covered one for it.
  prove if late < end { is_covered(counted, days, late) }
  prove every spell in counted {
    if spell.covers(slid, to) and (to < stretch.last or late == end) {
      spell.end is some(last)
        and middle <= days[last.event] < late
        and spell.covers(days, days[last.event])
    }
  }

  if to < stretch.last {
    counts_run(counted, slid, to + 1, stretch.last)
    count_splits(counted, slid, to, to + 1, stretch.last)
  }
}
