// Counts days a run at a time, once each spell has exact dates. It serves any definition, and its
// time doesn't depend on the period's length.
part runs_proofs

import ./calendar { far_future, far_past }
import ./definition { Definition, count_is_final, count_only_grows, run_adds }
import ./spells { Spell, is_covered }

// The days that a spell covers. Unlike a Span, it may reach outside the calendar.
data Stretch { first: Int, last: Int }

spec fn stretches_over(spell: Spell, starts: [Int], ends: [Int], day: Int) -> Bool {
  (if spell.start is some(start) { start < starts.size and starts[start] <= day })
    and if spell.end is some(end) {
      end.event < ends.size and day < ends[end.event] + Int(end.is_included)
    }
}

// Says that the reading covers just the days that the spells would, from `starts` to `ends`.
pub spec fn covers_the_same(counted: [Spell], days: [Int], starts: [Int], ends: [Int]) -> Bool {
  every day: Int {
    is_covered(counted, days, day)
      == any spell in counted { stretches_over(spell, starts, ends, day) }
  }
}

// Returns the count if each spell takes the day of its start from `starts`, and of its end from
// `ends`. For one reading, those are the same.
pub fn count(starts: [Int], ends: [Int], counted: [Spell], definition: Definition) -> Int {
  claim every days: List<Int> {
    if covers_the_same(counted, days, starts, ends) { result == definition.count(counted, days) }
  }

  stretches = stretches_of(starts, ends, counted)
  var total = 0, run = Stretch { first: far_past, last: far_past }
  for at, stretch in stretches {
    // `total` is the count before the run, and each of the run's days counts.
    invariant is_tally_of(definition, counted, stretches, total, run)

    proof tally_goes_on(definition, counted, stretches, at, total, run)
    if stretch.first > run.last + definition.gaps_up_to + 1 {
      total = definition.with_run(total, run.first, run.last)
      run = copy stretch
    } else {
      run.last = max(run.last, stretch.last)
    }
  }

  proof tally_ends(definition, counted, stretches, total, run)
  definition.with_run(total, run.first, run.last)
}

// They're in order of their first days. A spell with no days is left out, so it splits no gap.
fn stretches_of(starts: [Int], ends: [Int], counted: [Spell]) -> List<Stretch> {
  claim every days: List<Int> {
    if covers_the_same(counted, days, starts, ends) { lists_covered_days(result, counted, days) }
  }

  var stretches = List<Stretch>()
  stretches.reserve(counted.size)
  for at, spell in counted {
    invariant every stretch in stretches {
      stretch.first <= stretch.last and every day in stretch.first..=stretch.last {
        any each in counted { stretches_over(each, starts, ends, day) }
      }
    }

    invariant every done in counted[..at] {
      every day in far_past..=far_future {
        if stretches_over(done, starts, ends, day) {
          any stretch in stretches { stretch.first <= day <= stretch.last }
        }
      }
    }

    first = if spell.start is some(start) { starts[start] } else { far_past }
    last = if spell.end is some(end) {
      ends[end.event] - Int(not end.is_included)
    } else {
      far_future
    }

    // One that's inside the one before it adds no day, and would only have to be sorted.
    if stretches.last() is some(before) and before.first <= first and last <= before.last {
      continue
    }

    if first <= last { stretches.push(Stretch { first, last }) }
  }

  stretches.sort_by(stretch => stretch.first)
  stretches
}
