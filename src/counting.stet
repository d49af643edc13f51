// Finds the fewest and the most days of a period that some spells could cover.
part counting_proofs

import ./calendar { Span }
import ./spells { End, Spell, covered_between, days_covered, is_covered }
import ./timeline { Timeline }

// Counts each day that some reading covers. One reading covers them all (see `fullest_reading`).
pub fn most(timeline: Timeline, counted: [Spell], period: Span) -> Int {
  proved require every spell in counted { timeline.knows(spell) }

  claim every days: List<Int> {
    if timeline.allows(days) { days_covered(counted, days, period) <= result }
  }

  claim any days: List<Int> {
    timeline.allows(days) and days_covered(counted, days, period) == result
  }

  spec fullest = fullest_reading(timeline, counted, period.first, period.last + 1)
  proof fullest_covers_all(timeline, counted, period.first, period.last + 1)

  var count = 0
  for day in period.first..period.last + 1 {
    invariant covered_between(counted, fullest, period.first, day) == count
    invariant every days: List<Int> {
      if timeline.allows(days) { covered_between(counted, days, period.first, day) <= count }
    }

    if counted.any(
      spell => spell.has_begun(timeline.earliest, day) and not spell.is_over(timeline.latest, day)
    ) {
      count += 1
    }
  }

  count
}
