import random
import ./calendar { Span }
import ./fixtures { consistent, in_all_and_in_a_row, narrowed }
import ./history { Statement }
import ./model { dated, history_of, job, stay }

fn fewest_of(statements: [Statement], gaps_up_to: Size) -> (Int, Int) {
  (timeline, counted) = consistent(6, statements)
  in_all_and_in_a_row(gaps_up_to, definition => lowest_count(timeline, counted, definition))
}

// A job whose events, `start` and the next, are both from the first day to the last.
fn shift(start: Int, first: Int, last: Int) -> List<Statement> {
  [dated(start, first, last), dated(start + 1, first, last), job(start, start + 1)]
}

test "a shift goes to the side of an absence, and joins the shorter run" {
  away = [dated(0, 61, 61), dated(1, 73, 73), stay(none, 0), stay(1, none)]
  expect fewest_of(away[..] + shift(2, 61, 72), 10) == (89, 60)
  expect fewest_of(away[..] + shift(2, 61, 71), 10) == (89, 61)
  expect fewest_of(away[..] + shift(2, 62, 71), 10) == (100, 100)
}

test "a shift may be best in the middle of its window" {
  expect fewest_of(shift(0, 10, 10) + shift(2, 15, 30) + shift(4, 34, 34), 10) == (3, 1)
  expect fewest_of(shift(0, 10, 10) + shift(2, 15, 30) + shift(4, 33, 33), 10) == (5, 4)
}

test "a shift may be best just outside the period, or far enough to leave no short gap" {
  expect fewest_of(shift(0, 50, 101), 10) == (0, 0)
  left = [dated(0, 96, 96), stay(none, 0)]
  expect fewest_of(left[..] + shift(2, 101, 107), 10) == (95, 95)
  expect fewest_of(left[..] + shift(2, 101, 106), 10) == (100, 100)
}

test "the count is the lowest of every reading, listed one by one" {
  var rng = random.new(9)
  for _ in 0..6000 {
    history = model.random_history(edit rng)
    definition = model.random_definition(edit rng)
    (timeline, counted) = narrowed(history, ["work"]) else continue
    counts = model.readings(history).map(days => model.days_counted(history, days, definition))
    expect lowest_count(timeline, counted, definition) == counts.min()
  }
}

// Random histories seldom have several shifts, which is when plans compete. A longer shift never
// counts for less, so this only lists the readings in which each takes one day.
test "the count is the lowest of every way to place five shifts" {
  var rng = random.new(10)
  for _ in 0..300 {
    var statements = List<Statement>(), readings: List<List<Int>> = [[]]
    for start in 0..10 by 2 {
      (first, size) = (rng.below(16), 1 + rng.below(6))
      statements += shift(start, first, first + size - 1)
      readings =
        readings.flat_map(days => List.filled_by(size, at => days + [first + at, first + at]))
    }

    history = history_of(10, statements)
    (timeline, counted) = consistent(10, statements)
    period = Span { first: rng.below(6), last: 14 + rng.below(6) }
    definition = Definition { ..model.random_definition(edit rng), period }
    expect lowest_count(timeline, counted, definition)
      == readings.map(days => model.days_counted(history, days, definition)).min()
  }
}
