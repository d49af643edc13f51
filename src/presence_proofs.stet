// Why the presences are all that stops days from being free.
part of presence

// Says that the values keep the timeline's orders, and put both ends of each spell together.
spec fn is_squeezed(timeline: Timeline, counted: [Spell], values: [Int]) -> Bool {
  values.size == timeline.earliest.size
    and keeps(values, timeline.orders, 0)
    and every spell in counted {
      timeline.knows(spell)
        and if spell.order() is some(order) { values[order.earlier] == values[order.later] }
    }
}

spec fn is_squeezed_up(timeline: Timeline, counted: [Spell], values: [Int]) -> Bool {
  is_squeezed(timeline, counted, values)
    and at_most(timeline.earliest, values)
    and (every value in values { value <= far_future })
    and every spell in counted {
      if spell.end is none and spell.start is some(start) { values[start] == far_future }
    }
}

spec fn is_squeezed_down(timeline: Timeline, counted: [Spell], values: [Int]) -> Bool {
  is_squeezed(timeline, counted, values)
    and at_most(values, timeline.latest)
    and every spell in counted {
      if spell.start is none and spell.end is some(end) { values[end.event] <= far_past }
    }
}

spec fn is_least_squeeze(
  timeline: Timeline,
  counted: [Spell],
  earliest: [Int],
  latest: [Int],
) -> Bool {
  is_squeezed_up(timeline, counted, earliest)
    and is_squeezed_down(timeline, counted, latest)
    and (every other: List<Int> {
      if is_squeezed_up(timeline, counted, other) { at_most(earliest, other) }
    })
    and every other: List<Int> {
      if is_squeezed_down(timeline, counted, other) { at_most(other, latest) }
    }
}

// Moves the events before a free stretch to one day, and those after it to another.
spec fn gathered(days: [Int], first: Int, last: Int, before: Int, after: Int) -> [Int] {
  days.map(day => if day <= first { before } else if day > last { after } else { day })
}

// Each spell is on one side of a free stretch, or has no days. So gathering squeezes them all.
proof fn free_stretch_is_allowed(
  timeline: Timeline,
  counted: [Spell],
  earliest: [Int],
  latest: [Int],
  days: [Int],
  first: Int,
  last: Int,
) {
  require is_least_squeeze(timeline, counted, earliest, latest), timeline.allows(days)
  require far_past < first <= last < far_future, is_free(counted, days, first, last)

  claim every spell in counted {
    if left_of(spell, timeline, earliest, latest) is some(left) { not left.rules_out(first, last) }
  }

  prove every spell in counted { keeps_clear(spell, days, first, last) } by {
    day = if spell.start is some(start) { min(max(days[start], first), last) } else { first }
    prove not is_covered(counted, days, day)
  }

  up = gathered(days, first, last, first, far_future)
  down = gathered(days, first, last, far_past, last + 1)
  prove is_squeezed_up(timeline, counted, up)
  prove is_squeezed_down(timeline, counted, down)
}

// Says that the spell is over before the stretch, starts after it, or has no days.
spec fn keeps_clear(spell: Spell, days: [Int], first: Int, last: Int) -> Bool {
  if spell.start is some(start) and start < days.size and days[start] > last { return true }
  end = spell.end else return false
  if end.event >= days.size { return false }
  over = days[end.event] + Int(end.is_included)
  over <= first or (spell.start is some(start) and start < days.size and over <= days[start])
}

// Puts off past the stretch each event that can wait. The rest only move if a squeeze makes them.
spec fn cleared(
  timeline: Timeline,
  earliest: [Int],
  latest: [Int],
  days: [Int],
  first: Int,
  last: Int,
) -> [Int] {
  require timeline.latest.size == earliest.size == latest.size == days.size

  range_list(0, days.size).map(event => {
    if latest[event] > last {
      max(days[event], last + 1)
    } else if earliest[event] > first {
      max(days[event], min(min(earliest[event], last + 1), timeline.latest[event]))
    } else {
      days[event]
    }
  })
}

proof fn allowed_stretch_can_be_freed(
  timeline: Timeline,
  counted: [Spell],
  earliest: [Int],
  latest: [Int],
  days: [Int],
  first: Int,
  last: Int,
) {
  require is_squeezed_up(timeline, counted, earliest), is_squeezed_down(timeline, counted, latest)
  require far_past < first <= last < far_future, is_prompt_after(timeline, days, first - 1)
  require every spell in counted {
    if left_of(spell, timeline, earliest, latest) is some(left) { not left.rules_out(first, last) }
  }

  claim can_be_freed(timeline, counted, days, first, last)

  freed = cleared(timeline, earliest, latest, days, first, last)
  prove is_prompt_after(timeline, freed, last + 1)
  prove every spell in counted { keeps_clear(spell, freed, first, last) }
  prove every spell in counted {
    every day: Int {
      if day < first and spell.covers(freed, day) { spell.covers(days, day) }
    }
  }
}

proof fn what_is_left_decides(
  timeline: Timeline,
  counted: [Spell],
  earliest: [Int],
  latest: [Int],
  presences: [Presence],
) {
  require is_least_squeeze(timeline, counted, earliest, latest)
  require every left in presences {
    any spell in counted { left_of(spell, timeline, earliest, latest) == left }
  }

  require every spell in counted {
    if left_of(spell, timeline, earliest, latest) is some(left) { presences.has(left) }
  }

  claim every first in far_past + 1..far_future {
    every last in first..far_future { decides(timeline, counted, presences, first, last) }
  } by {
    if (any left in presences { left.rules_out(first, last) }) {
      prove every days: List<Int> {
        if timeline.allows(days) { not is_free(counted, days, first, last) }
      } by {
        free_stretch_is_allowed(timeline, counted, earliest, latest, days, first, last)
      }
    } else {
      prove every days: List<Int> {
        if is_prompt_after(timeline, days, first - 1) {
          can_be_freed(timeline, counted, days, first, last)
        }
      } by {
        allowed_stretch_can_be_freed(timeline, counted, earliest, latest, days, first, last)
      }
    }
  }
}
