import random
import ./calendar { Span }
import ./history { History, Statement }
import ./model { dated, history_of, job, stay }
import ./timeline { narrow }

// Returns the lowest count of days 1 to 100: in all, and then in a row.
fn fewest_of(statements: [Statement], gaps_up_to: Size) -> (Int, Int) {
  period = Span { first: 1, last: 100 }
  in_all = Definition { name: "", kinds: ["work", "home"], period, days_needed: 1, gaps_up_to }
  in_a_row = Definition { ..in_all, in_a_row: true }
  history = history_of(6, statements)
  timeline = narrow(history) else panic("it's consistent")
  counted = history.spells_of(in_all.kinds)
  (lowest_count(timeline, counted, in_all), lowest_count(timeline, counted, in_a_row))
}

// A job whose events, `start` and the next, are both from the first day to the last.
fn shift(start: Int, first: Int, last: Int) -> List<Statement> {
  [dated(start, first, last), dated(start + 1, first, last), job(start, start + 1)]
}

test "a shift goes to the side of an absence, and joins the shorter run" {
  away = [dated(0, 61, 61), dated(1, 73, 73), stay(none, 0), stay(1, none)]
  expect fewest_of(away[..] + shift(2, 61, 72), 10) == (89, 60)
  expect fewest_of(away[..] + shift(2, 61, 71), 10) == (89, 61)
  expect fewest_of(away[..] + shift(2, 62, 71), 10) == (100, 100)
}

test "a shift may be best in the middle of its window" {
  expect fewest_of(shift(0, 10, 10) + shift(2, 15, 30) + shift(4, 34, 34), 10) == (3, 1)
  expect fewest_of(shift(0, 10, 10) + shift(2, 15, 30) + shift(4, 33, 33), 10) == (5, 4)
}

test "a shift may be best just outside the period, or far enough to leave no short gap" {
  expect fewest_of(shift(0, 50, 101), 10) == (0, 0)
  left = [dated(0, 96, 96), stay(none, 0)]
  expect fewest_of(left[..] + shift(2, 101, 107), 10) == (95, 95)
  expect fewest_of(left[..] + shift(2, 101, 106), 10) == (100, 100)
}

fn check_against_model(history: History, definition: Definition) {
  timeline = narrow(history) else return
  counts = model.readings(history).map(days => model.days_counted(history, days, definition))
  expect lowest_count(timeline, history.spells_of(["work"]), definition) == counts.min()
}

test "the count is the lowest of every reading, listed one by one" {
  var rng = random.new(9)
  for _ in 0..6000 {
    history = model.random_history(edit rng)
    check_against_model(history, model.random_definition(edit rng))
  }
}

// Random histories seldom have several shifts, which is when plans compete. A longer shift never
// counts for less, so this only lists the readings in which each takes one day.
test "the count is the lowest of every way to place five shifts" {
  var rng = random.new(10)
  for _ in 0..300 {
    var statements = List<Statement>(), readings: List<List<Int>> = [[]]
    for start in 0..10 by 2 {
      (first, size) = (rng.below(16), 1 + rng.below(6))
      statements += shift(start, first, first + size - 1)
      readings =
        readings.flat_map(days => List.filled_by(size, at => days + [first + at, first + at]))
    }

    history = history_of(10, statements)
    timeline = narrow(history) else panic("it's consistent")
    period = Span { first: rng.below(6), last: 14 + rng.below(6) }
    definition = Definition { ..model.random_definition(edit rng), period }
    expect lowest_count(timeline, history.spells_of(["work"]), definition)
      == readings.map(days => model.days_counted(history, days, definition)).min()
  }
}
