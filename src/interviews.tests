// Draws everyday histories at their real size, where there are too many readings to list. It knows
// nothing of how the program searches for a date that matters.
import random
import ./calendar { Span }
import ./definition { Definition }
import ./history { History, Statement }
import ./model { before, dated, history_of, job, stay }
import ./runs

const year = Span { first: 0, last: 359 }

// It has one to three jobs or absences, and its events are in order. Each is known to the day, to a
// part of a month, or to the month, the season, the third of the year or the year.
pub fn draw_history(edit rng: random.Rng) -> History {
  count = 2 * rng.between(1, 3)
  var statements = List<Statement>()
  for event, day in List.filled_by(count, _ => rng.below(year.size())).sorted() {
    size = [1, 10, 30, 30, 90, 120, 360, 360][rng.below(8)]
    first = day - day % size
    statements.push(dated(event, first, first + size - 1))
    if event > 0 { statements.push(before(event - 1, event)) }
  }

  if rng.below(2) == 0 {
    for hired in 0..count by 2 { statements.push(job(hired, hired + 1)) }
  } else {
    statements += [stay(none, 0), stay(count - 1, none)]
    for back in 1..count - 1 by 2 { statements.push(stay(back, back + 1)) }
  }

  history_of(count, statements)
}

pub fn draw_definition(edit rng: random.Rng, in_a_row: Bool, allows_gaps: Bool) -> Definition {
  days_needed = [1, 30, 90, 181, 181, 270, 360, rng.between(1, 360)][rng.below(8)]
  gaps_up_to = if allows_gaps { [7, 14, 30, 30, 60][rng.below(5)] } else { 0 }
  Definition { name: "", kinds: ["work", "home"], period: year, days_needed, in_a_row, gaps_up_to }
}

// Tries the event on two days in each of many random readings. The counts are the program's, which
// are proved.
pub fn is_seen_to_matter(
  edit rng: random.Rng,
  history: History,
  windows: [Span],
  definition: Definition,
  event: Int,
) -> Bool {
  if windows[event].size() == 1 { return false }

  counted = history.spells_of(definition.kinds)
  for _ in 0..3000 {
    var days = List<Int>()
    for window in windows {
      days.push(draw_day(edit rng, max(window.first, days.last() else year.first), window.last))
    }

    day = draw_day(edit rng, windows[event].first, windows[event].last)
    moved = List.filled_by(days.size, other => {
      if other < event {
        min(days[other], day)
      } else if other > event {
        max(days[other], day)
      } else {
        day
      }
    })

    if (runs.count(days, days, counted, definition) >= definition.days_needed)
        != (runs.count(moved, moved, counted, definition) >= definition.days_needed) {
      return true
    }
  }

  false
}

fn draw_day(edit rng: random.Rng, first: Int, last: Int) -> Int {
  [first, last, rng.between(first, last)][rng.below(3)]
}
