// Why `most_covered`, `highest_count` and `fewest_covered` are exact.
part of counting

spec fn could_cover(timeline: Timeline, spell: Spell, day: Int) -> Bool {
  timeline.knows(spell)
    and (if spell.start is some(start) { timeline.earliest[start] <= day })
    and if spell.end is some(end) { day < timeline.latest[end.event] + Int(end.is_included) }
}

// Starts from the earliest reading, and stretches a spell over each day in turn.
spec fn fullest_reading(timeline: Timeline, counted: [Spell], first: Int, end: Int) -> [Int] {
  decreases end - first
  claim result.size == timeline.earliest.size

  if end <= first { return timeline.earliest }
  day = end - 1
  days = fullest_reading(timeline, counted, first, day)
  spell = counted.first_where(each => could_cover(timeline, each, day)) else return days
  stretched(timeline, days, spell, day)
}

// Puts off a spell's end until it covers the day, along with each event that may follow that end.
spec fn stretched(timeline: Timeline, days: [Int], spell: Spell, day: Int) -> [Int] {
  opaque

  claim result.size == days.size

  end = spell.end else return days
  if days.size != timeline.earliest.size or end.event >= days.size { return days }
  range_list(0, days.size).map(event => {
    if timeline.places[event] >= timeline.places[end.event] and days[event] >= days[end.event] {
      min(timeline.latest[event], max(days[event], day + 1 - Int(end.is_included)))
    } else {
      days[event]
    }
  })
}

proof fn stretching_loses_no_day(
  timeline: Timeline,
  counted: [Spell],
  days: [Int],
  spell: Spell,
  day: Int,
) {
  require timeline.allows(days), counted.has(spell), could_cover(timeline, spell, day)
  require every event in 0..days.size { days[event] <= max(timeline.earliest[event], day) }

  spec longer = stretched(timeline, days, spell, day)
  claim timeline.allows(longer) and is_covered(counted, longer, day)
  claim every event in 0..days.size { longer[event] <= max(timeline.earliest[event], day + 1) }
  claim every past: Int {
    if past < day and is_covered(counted, days, past) { is_covered(counted, longer, past) }
  }

  // If another spell is pushed off a day, the stretched one now covers that day.
  prove every past: Int {
    every other in counted {
      if past < day and other.covers(days, past) {
        other.covers(longer, past) or spell.covers(longer, past)
      }
    }
  }
}

proof fn fullest_covers_all(timeline: Timeline, counted: [Spell], first: Int, end: Int) {
  require calendar.first_day <= first <= end <= calendar.last_day + 1
  decreases end - first

  spec fullest = fullest_reading(timeline, counted, first, end)
  claim timeline.allows(fullest)
  claim every event in 0..fullest.size { fullest[event] <= max(timeline.earliest[event], end) }
  claim every day in first..end {
    if (any spell in counted { could_cover(timeline, spell, day) }) {
      is_covered(counted, fullest, day)
    }
  }

  if first < end {
    fullest_covers_all(timeline, counted, first, end - 1)
    if counted.first_where(each => could_cover(timeline, each, end - 1)) is some(spell) {
      days = fullest_reading(timeline, counted, first, end - 1)
      stretching_loses_no_day(timeline, counted, days, spell, end - 1)
    }
  }
}

proof fn fullest_counts_for_most(
  timeline: Timeline,
  counted: [Spell],
  definition: Definition,
  fullest: [Int],
) {
  require every spell in counted { timeline.knows(spell) }
  require fullest == fullest_reading(timeline, counted, calendar.first_day, calendar.last_day + 1)

  claim timeline.allows(fullest)
  claim runs.covers_the_same(counted, fullest, timeline.earliest, timeline.latest)
  claim every days: List<Int> {
    if timeline.allows(days) {
      definition.count(counted, days) <= definition.count(counted, fullest)
    }
  }

  fullest_covers_all(timeline, counted, calendar.first_day, calendar.last_day + 1)

  prove every days: List<Int> {
    if timeline.allows(days) {
      definition.count(counted, days) <= definition.count(counted, fullest)
    }
  } by {
    covering_more_counts_for_more(definition, counted, days, fullest)
  }
}

// Says that `low` is nowhere above `high`, apart from its values that are at or below the level.
spec fn at_most_above(level: Int, low: [Int], high: [Int]) -> Bool {
  low.size == high.size and every event in 0..low.size { low[event] <= max(level, high[event]) }
}

// Says that each event has either stayed where it was, or been put off to the given day.
spec fn is_put_off(days: [Int], delayed: [Int], day: Int) -> Bool {
  days.size == delayed.size and every event in 0..days.size {
    delayed[event] == days[event] or (days[event] < day and delayed[event] == day)
  }
}

// Says that `other` is a reading that has the day free, and hadn't got ahead of `days` before it.
spec fn is_rival(
  timeline: Timeline,
  counted: [Spell],
  days: [Int],
  other: [Int],
  day: Int,
) -> Bool {
  timeline.allows(other)
    and at_most_above(day - 1, days, other)
    and not is_covered(counted, other, day)
}

// Says that every rival puts off all that `delayed` does.
spec fn is_forced(
  timeline: Timeline,
  counted: [Spell],
  days: [Int],
  delayed: [Int],
  day: Int,
) -> Bool {
  every other: List<Int> {
    if is_rival(timeline, counted, days, other, day) { at_most_above(day - 1, delayed, other) }
  }
}

// Freeing a day covers no new day before it, since a spell whose end is put off moves as a whole.
proof fn freeing_adds_no_day(counted: [Spell], delayed: [Int], days: [Int], first: Int, day: Int) {
  require is_put_off(days, delayed, day + 1), not is_covered(counted, delayed, day)
  claim every end in first..=day {
    covered_between(counted, delayed, first, end) <= covered_between(counted, days, first, end)
  }
}
