// Counts days a run at a time, for definitions that allow gaps or ask for days in a row. Its time
// doesn't depend on the period's length.
import ./calendar { far_future, far_past }
import ./definition { Definition }
import ./spells { Spell }

// The days that a spell covers. Unlike a Span, it may reach outside the calendar.
data Stretch { first: Int, last: Int }

// Returns the count if each spell takes the day of its start from `starts`, and of its end from
// `ends`. For one reading, those are the same.
pub fn count(starts: [Int], ends: [Int], counted: [Spell], definition: Definition) -> Int {
  var total = 0, run = Stretch { first: far_past, last: far_past }
  for stretch in stretches_of(starts, ends, counted) {
    if stretch.first > run.last + definition.gaps_up_to + 1 {
      total = definition.with_run(total, run.first, run.last)
      run = copy stretch
    } else {
      run.last = max(run.last, stretch.last)
    }
  }

  definition.with_run(total, run.first, run.last)
}

// They're in order of their first days. A spell with no days is left out, so it splits no gap.
fn stretches_of(starts: [Int], ends: [Int], counted: [Spell]) -> List<Stretch> {
  var stretches = List<Stretch>()
  for spell in counted {
    first = if spell.start is some(start) { starts[start] } else { far_past }
    last = if spell.end is some(end) {
      ends[end.event] - Int(not end.is_included)
    } else {
      far_future
    }

    if first <= last { stretches.push(Stretch { first, last }) }
  }

  stretches.sort_by(stretch => stretch.first)
  stretches
}
