import random
import ./fixtures { consistent, hundred_days, narrowed }
import ./history { Statement }
import ./model { before, dated, job, stay }

// Returns the fewest and the most days.
fn counts_of(statements: [Statement], period: Span = hundred_days) -> (Int, Int) {
  (timeline, counted) = consistent(4, statements)
  (fewest_covered(timeline, counted, period), most_covered(timeline, counted, period))
}

test "a last day at work counts, and a moving day doesn't" {
  expect counts_of([dated(0, 11, 11), dated(1, 20, 30), job(0, 1)]) == (10, 20)
  expect counts_of([dated(0, 11, 11), dated(1, 20, 30), stay(0, 1)]) == (9, 19)
}

test "a job sometime in the period takes a day, though no one day is certain" {
  expect counts_of([dated(0, 1, 100), dated(1, 1, 100), job(0, 1)]) == (1, 100)
  expect counts_of([dated(0, 1, 101), dated(1, 1, 101), job(0, 1)]) == (0, 100)
}

test "two jobs share a day if they can" {
  jobs = [job(0, 1), job(2, 3), dated(0, 1, 50), dated(1, 1, 50), dated(3, 1, 100)]
  expect counts_of(jobs + [dated(2, 50, 100)]) == (1, 100)
  expect counts_of(jobs + [dated(2, 51, 100)]) == (2, 100)
}

test "a vague move between two counted homes leaves no gap" {
  expect counts_of([dated(0, 30, 60), stay(none, 0), stay(0, none)]) == (100, 100)
}

test "a known overlap closes a gap that the dates alone leave open" {
  homes = [dated(0, 30, 60), dated(1, 30, 60), stay(none, 0), stay(1, none)]
  expect counts_of(homes) == (70, 100)
  expect counts_of(homes + [before(1, 0)]) == (100, 100)
}

test "no spells, and the ends of the calendar" {
  expect counts_of([]) == (0, 0)
  day = each(calendar.first_day, calendar.last_day)
  period = Span { first: day, last: day }
  expect counts_of([job(0, 1)], period) == (0, 1)
  expect counts_of([job(0, 1), dated(0, day, day), dated(1, day, day)], period) == (1, 1)
}

test "the counts match those of every reading, listed one by one" {
  var rng = random.new(3)
  for _ in 0..3000 {
    history = model.random_history(edit rng)
    period = model.random_span(edit rng)
    (timeline, counted) = narrowed(history, ["work"]) else continue
    counts = model.readings(history).map(days => model.days_worked(history, days, period))
    expect fewest_covered(timeline, counted, period) == counts.min()
    expect most_covered(timeline, counted, period) == counts.max()
  }
}
