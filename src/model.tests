// Small histories, and a slow model that lists all their readings. It calls none of the solver.
import random
import ./calendar { Span }
import ./definition { Definition }
import ./history { History, Statement, VagueDate }
import ./ordering { Order }
import ./spells { End, Spell }

pub fn dated(event: Int, first: Int, last: Int) -> Statement {
  :dated(VagueDate { event, span: Span { first, last }, phrase: "" })
}

pub fn before(earlier: Int, later: Int) -> Statement { :ordered(Order { earlier, later }) }

// A spell of work that includes the day of its end.
pub fn job(start: Int, end: Int) -> Statement {
  :spell(Spell { kind: "work", start, end: End { event: end, is_included: true } })
}

// A spell at home that stops the day before its end.
pub fn stay(start: Size?, end: Size?) -> Statement {
  :spell(Spell { kind: "home", start, end: end.map(event => End { event, is_included: false }) })
}

pub fn history_of(event_count: Int, statements: [Statement]) -> History {
  History { events: List.filled_by(event_count, event => "e{event}"), statements: copy statements }
}

// A random history's dates are all in the days from 0 up to this one.
pub const horizon = 9

pub fn random_span(edit rng: random.Rng, end: Int = horizon) -> Span {
  (a, b) = (rng.below(end), rng.below(end))
  Span { first: min(a, b), last: max(a, b) }
}

// It may contradict itself.
pub fn random_history(edit rng: random.Rng, end: Int = horizon) -> History {
  count = 2 + rng.below(5)
  var statements = List<Statement>()
  for at in 0..count + rng.below(2) {
    span = random_span(edit rng, end)
    statements.push(dated(at % count, span.first, span.last))
  }

  for _ in 0..rng.below(6) {
    earlier = rng.below(count)
    later = (earlier + 1 + rng.below(count - 1)) % count
    if rng.below(3) == 0 {
      statements.push(before(earlier, later))
    } else {
      statements.push(:spell(Spell {
        kind: if rng.below(6) == 0 { "home" } else { "work" },
        start: if rng.below(8) == 0 { none } else { earlier },
        end: if rng.below(8) == 0 {
          none
        } else {
          End { event: later, is_included: rng.below(2) == 0 }
        },
      }))
    }
  }

  rng.shuffle(edit statements)
  history_of(count, statements)
}

// Lists every reading that's within the horizon.
pub fn readings(history: History) -> List<List<Int>> {
  pairs = ordered_pairs(history)
  if has_circle(pairs) { return [] }

  var found: List<List<Int>> = [[]]
  for event in 0..history.events.size {
    var longer = List<List<Int>>()
    for day in 0..horizon {
      is_ruled_out = history.statements.any(statement => {
        statement is :dated(date)
          and date.event == event
          and (day < date.span.first or day > date.span.last)
      })

      if not is_ruled_out {
        for days in found { longer.push(days + [day]) }
      }
    }

    found = longer
  }

  found.filter(days => pairs.all(((a, b)) => days[a] <= days[b]))
}

fn ordered_pairs(history: History) -> List<(Int, Int)> {
  var pairs = List<(Int, Int)>()
  for statement in history.statements {
    if statement is :ordered(order) { pairs.push((order.earlier, order.later)) }
    if statement is :spell(spell) and spell.start is some(start) and spell.end is some(end) {
      pairs.push((start, end.event))
    }
  }

  pairs
}

// Keeps dropping the pairs whose first event has nothing before it. Only circles leave any behind.
fn has_circle(pairs: [(Int, Int)]) -> Bool {
  rest = pairs.filter(pair => pairs.any(other => other.1 == pair.0))
  if rest.size == pairs.size { not rest.is_empty() } else { has_circle(rest) }
}

// Counts the days of the period that are worked in one reading.
pub fn days_worked(history: History, days: [Int], period: Span) -> Int {
  worked_days(history, days, period).size
}

fn worked_days(history: History, days: [Int], period: Span) -> Set<Int> {
  var worked = Set<Int>()
  for statement in history.statements {
    :spell(spell) = statement else continue
    if spell.kind != "work" { continue }

    var first: Int = period.first, last: Int = period.last
    if spell.start is some(start) { first = max(first, days[start]) }
    if spell.end is some(end) { last = min(last, days[end.event] - Int(not end.is_included)) }
    for day in first..=last { worked.add(day) }
  }

  worked
}

// It has either setting or both, and needs 1 day.
pub fn random_definition(edit rng: random.Rng, end: Int = horizon) -> Definition {
  gaps_up_to = rng.below(end / 2)
  in_a_row = gaps_up_to == 0 or rng.below(2) == 0
  period = random_span(edit rng, end)
  Definition { name: "", kinds: ["work"], period, days_needed: 1, in_a_row, gaps_up_to }
}

// Counts the days of work in one reading, with the definition's settings.
pub fn days_counted(history: History, days: [Int], definition: Definition) -> Int {
  // Nothing changes before the first of these days, or after the last.
  known = days + [Int(definition.period.first), Int(definition.period.last)]
  first = (known.min() else panic("it has the period")) - 1
  last = (known.max() else panic("it has the period")) + 1
  worked = worked_days(history, days, Span { first, last }).keys().sorted()

  var counted = List<Int>()
  for at, day in worked {
    if at > 0 and day - worked[at - 1] - 1 <= definition.gaps_up_to {
      for absent in worked[at - 1] + 1..day { counted.push(absent) }
    }

    counted.push(day)
  }

  counted.retain(day => definition.period.first <= day <= definition.period.last)
  if not definition.in_a_row { return counted.size }

  var longest = 0, run = 0
  for at, day in counted {
    run = if at > 0 and counted[at - 1] == day - 1 { run + 1 } else { 1 }
    longest = max(longest, run)
  }

  longest
}

// Lists the events that can turn the answer by moving a day, with those that then have to move.
pub fn events_that_matter(history: History, definition: Definition) -> List<Size> {
  pairs = ordered_pairs(history)
  meets = Map.of(readings(history), days => {
    (days, days_counted(history, days, definition) >= definition.days_needed)
  })

  List<Size>.filled_by(history.events.size, event => event).filter(event => {
    meets.any((days, is_met) => [-1, 1].any(step => {
      is_met != (meets.get(nudged(days, event, step, pairs)) else return false)
    }))
  })
}

fn nudged(days: [Int], event: Int, step: Int, pairs: [(Int, Int)]) -> List<Int> {
  var moved = copy days
  moved[event] += step
  while pairs.find_where(((a, b)) => moved[a] > moved[b]) is some(at) {
    moved[if step > 0 { pairs[at].1 } else { pairs[at].0 }] += step
  }

  moved
}
