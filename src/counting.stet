// Finds the fewest and the most days that some spells could count toward a definition. A plain
// definition's count is just the covered days, so its range is found a day at a time.
part counting_proofs

import ./breaks
import ./calendar { Day, Span }
import ./definition {
  DayRange, Definition, covering_more_counts_for_more, plain_counts_covered_days,
}
import ./ordering { at_most, headroom, keeps }
import ./runs
import ./spells { End, Spell, covered_between, days_covered, is_covered }
import ./timeline { Timeline }

// Every reading's count is inside the range, and some reading reaches each end.
pub spec fn is_range(
  timeline: Timeline,
  counted: [Spell],
  definition: Definition,
  range: DayRange,
) -> Bool {
  (every days: List<Int> {
    if timeline.allows(days) {
      range.fewest <= definition.count(counted, days) <= range.most
    }
  })
    and (any days: List<Int> {
      timeline.allows(days) and definition.count(counted, days) == range.fewest
    })
    and any days: List<Int> {
      timeline.allows(days) and definition.count(counted, days) == range.most
    }
}

pub fn day_range(timeline: Timeline, counted: [Spell], definition: Definition) -> DayRange {
  proved require every spell in counted { timeline.knows(spell) }
  claim is_range(timeline, counted, definition, result)

  if definition.is_plain() {
    proof plain_counts_covered_days(definition, counted)
    return DayRange {
      fewest: fewest_covered(timeline, counted, definition.period),
      most: most_covered(timeline, counted, definition.period),
    }
  }

  DayRange {
    fewest: breaks.lowest_count(timeline, counted, definition),
    most: highest_count(timeline, counted, definition),
  }
}

// One reading covers each day that any does, and covering more never lowers a count.
fn highest_count(timeline: Timeline, counted: [Spell], definition: Definition) -> Int {
  proved require every spell in counted { timeline.knows(spell) }

  claim every days: List<Int> {
    if timeline.allows(days) { definition.count(counted, days) <= result }
  }

  claim any days: List<Int> {
    timeline.allows(days) and definition.count(counted, days) == result
  }

  spec fullest = fullest_reading(timeline, counted, calendar.first_day, calendar.last_day + 1)
  proof fullest_counts_for_most(timeline, counted, definition, fullest)

  runs.count(timeline.earliest, timeline.latest, counted, definition)
}

// Returns the count that one reading gives, for any definition.
pub fn in_reading(days: [Int], counted: [Spell], definition: Definition) -> Int {
  claim result == definition.count(counted, days)

  runs.count(days, days, counted, definition)
}

// Returns a reading that covers each day of the period that any reading does.
pub spec fn fullest_in(timeline: Timeline, counted: [Spell], period: Span) -> [Int] {
  opaque

  claim if (every spell in counted { timeline.knows(spell) }) {
    timeline.allows(result) and every days: List<Int> {
      every day in period.first..=period.last {
        if timeline.allows(days) and is_covered(counted, days, day) {
          is_covered(counted, result, day)
        }
      }
    }
  }

  proof fullest_covers_all(timeline, counted, period.first, period.last + 1)

  fullest_reading(timeline, counted, period.first, period.last + 1)
}

// Counts each day that some reading covers. One reading covers them all (see `fullest_reading`).
fn most_covered(timeline: Timeline, counted: [Spell], period: Span) -> Int {
  proved require every spell in counted { timeline.knows(spell) }

  claim every days: List<Int> {
    if timeline.allows(days) { days_covered(counted, days, period) <= result }
  }

  claim any days: List<Int> {
    timeline.allows(days) and days_covered(counted, days, period) == result
  }

  spec fullest = fullest_reading(timeline, counted, period.first, period.last + 1)
  proof fullest_covers_all(timeline, counted, period.first, period.last + 1)

  var count = 0
  for day in period.first..period.last + 1 {
    invariant covered_between(counted, fullest, period.first, day) == count

    if counted.any(
      spell => spell.has_begun(timeline.earliest, day) and not spell.is_over(timeline.latest, day)
    ) {
      count += 1
    }
  }

  count
}

// Counting the days that every reading covers would give too few: a job "sometime last week" has no
// such day, but takes at least one. So this walks through the period, and frees each day that it
// can by putting spells off. When it can't, every reading covers that day, or one since the last
// day that was counted.
fn fewest_covered(timeline: Timeline, counted: [Spell], period: Span) -> Int {
  proved require every spell in counted { timeline.knows(spell) }

  claim every days: List<Int> {
    if timeline.allows(days) { result <= days_covered(counted, days, period) }
  }

  claim any days: List<Int> {
    timeline.allows(days) and days_covered(counted, days, period) == result
  }

  // Putting off one stay lengthens the one before it, so this order frees a chain in one pass.
  latest_first = counted.sorted_by(spell => -timeline.places[spell.start else return 0])

  var reading = timeline.earliest, count = 0
  for day in period.first..period.last + 1 {
    invariant timeline.allows(reading) and at_most_above(day, reading, timeline.earliest)
    invariant covered_between(counted, reading, period.first, day) <= count

    // A reading can only have got ahead of this one by covering an extra day.
    invariant every other: List<Int> {
      if timeline.allows(other) {
        count + Int(not at_most_above(day - 1, reading, other))
          <= covered_between(counted, other, period.first, day)
      }
    }

    if not any_under_way(counted, reading, day) { continue }

    if free_day(timeline, latest_first, reading, day) is some(delayed) {
      proof freeing_adds_no_day(counted, delayed, reading, period.first, day)
      reading = delayed
    } else {
      count += 1
    }
  }

  count
}

// Puts off to the next day just those events that have to wait for this day to be free of spells.
// Returns none if one of them can't wait.
fn free_day(timeline: Timeline, counted: [Spell], days: [Int], day: Day) -> List<Int>? {
  proved require timeline.allows(days) and every spell in counted { timeline.knows(spell) }

  claim if result is some(delayed) {
    timeline.allows(delayed)
      and not is_covered(counted, delayed, day)
      and is_put_off(days, delayed, day + 1)
  }

  claim every other: List<Int> {
    if is_rival(timeline, counted, days, other, day) {
      result is some(delayed) and at_most_above(day - 1, delayed, other)
    }
  }

  var reading = copy days
  loop {
    invariant is_put_off(days, reading, day + 1)
      and is_forced(timeline, counted, days, reading, day)
    invariant at_most(reading, timeline.latest)
    decreases headroom(reading, timeline.latest, reading.size)

    spec before = reading
    for at, spell in counted {
      invariant at_most(before, reading)
        and (reading != before or not is_covered(counted[..at], before, day))

      if spell.is_under_way(reading, day) { reading[try spell.start] = day + 1 }
    }

    spec between = reading
    for at, order in timeline.orders {
      invariant at_most(between, reading)
        and (reading != between or keeps(between, timeline.orders[..at], 0))

      if reading[order.later] < reading[order.earlier] { reading[order.later] = day + 1 }
    }

    for event, latest in timeline.latest {
      if reading[event] > latest { return none }
    }

    is_in_order = timeline.orders.all(order => reading[order.earlier] <= reading[order.later])
    if is_in_order and not any_under_way(counted, reading, day) { return reading }
    proof ordering.headroom_shrinks(before, reading, timeline.latest, timeline.latest, reading.size)
  }
}

fn any_under_way(counted: [Spell], days: [Int], day: Int) -> Bool {
  claim result == is_covered(counted, days, day)

  counted.any(spell => spell.is_under_way(days, day))
}
