// Why an accepted questionnaire's counts don't depend on far-off days.
part of questionnaire

// A date after census day only matters to someone who's away on census day, and only if it's soon
// enough to end a gap that counts. So with no gaps, it never does.
pub proof fn later_days_only_end_gaps(source: [u8], counted: [Spell], one: [Int], other: [Int]) {
  claim if parse(source) returns census {
    every definition in census.definitions {
      if differ_too_late(
        census.vocabulary.census_date.day_number(),
        definition,
        counted,
        one,
        other,
      ) {
        definition.count(counted, one) == definition.count(counted, other)
      }
    }
  }

  prove every definition: Definition {
    every day in definition.period.last..=last_day {
      if differ_too_late(day, definition, counted, one, other) {
        definition.count(counted, one) == definition.count(counted, other)
      }
    }
  } by {
    last = if is_covered(counted, one, day) { day } else { day + definition.gaps_up_to }
    same_days_same_count(definition, counted, one, other, last)
  }
}

spec fn differ_too_late(
  census_day: Int,
  definition: Definition,
  counted: [Spell],
  one: [Int],
  other: [Int],
) -> Bool {
  wait = if is_covered(counted, one, census_day) { 0 } else { definition.gaps_up_to }
  agree_up_to(census_day + wait, one, other)
}

// Says that two readings differ only in dates that both put after the day.
spec fn agree_up_to(day: Int, one: [Int], other: [Int]) -> Bool {
  one.size == other.size and every event in 0..one.size {
    one[event] == other[event] or (one[event] > day and other[event] > day)
  }
}

// A date that was really outside the calendar counts just as the calendar's nearest day does. So a
// longer calendar would allow no new count, and change no answer.
pub proof fn calendar_ends_never_matter(source: [u8], counted: [Spell], days: [Int]) {
  spec nearest = days.map(day => day.clamp(first_day, last_day))
  claim if parse(source) returns census {
    every definition in census.definitions {
      definition.count(counted, days) == definition.count(counted, nearest)
    }
  }

  prove every definition: Definition {
    if has_room_for_gaps(definition) {
      definition.count(counted, days) == definition.count(counted, nearest)
    }
  } by {
    same_days_same_count(
      definition,
      counted,
      days,
      nearest,
      definition.period.last + definition.gaps_up_to,
    )
  }
}
