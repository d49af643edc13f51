import random
import ./fixtures { both_kinds, consistent, narrowed, plain }
import ./history { History }
import ./model { dated, history_of, job, stay }
import ./timeline { narrow }

// Adds each possible reply to the history in turn, and counts afresh.
fn check_every_reply(history: History, definition: Definition) {
  (timeline, counted) = narrowed(history, definition.kinds) else return
  for event in 0..history.events.size {
    window = timeline.window(event)
    expected = List.filled_by(window.size(), offset => {
      reply = dated(event, window.first + offset, window.first + offset)
      precise = narrow(history_of(history.events.size, history.statements + [reply]))
      counting.day_range(precise else panic("the day is in the window"), counted, definition)
    })

    expect range_after_each(timeline, counted, definition, event, window) == expected
  }
}

test "the ranges that are filled in are those that each reply would really give" {
  var rng = random.new(5)
  for _ in 0..1500 {
    history = model.random_history(edit rng, 40)
    check_every_reply(history, plain(["work"], model.random_span(edit rng, 40)))
  }
}

test "with runs and gaps too, each reply gets the range that it would really give" {
  var rng = random.new(11)
  for _ in 0..1500 {
    history = model.random_history(edit rng, 40)
    check_every_reply(history, model.random_definition(edit rng, 40))
  }
}

test "the fewest days can bend two days after a window ends" {
  // The second job can share day 10 with the first, but only if the stay after it ends by day 11.
  first_job = [dated(0, 1, 1), dated(1, 10, 10), job(0, 1)]
  rest = [dated(2, 1, 30), dated(3, 1, 30), dated(4, 1, 30), job(2, 3), stay(3, 4)]
  definition = plain(both_kinds, Span { first: 1, last: 30 })
  check_every_reply(history_of(5, first_job[..] + rest), definition)
}

test "the fewest days can bend on the day before a window starts, however long the period" {
  // A job and a stay start together. They take one day, which the other job can share only if it's
  // the last day of the stay or the one after.
  together = [dated(2, 100_000, 100_000), job(0, 1), stay(0, 2)]
  other_job = [dated(3, 1, 200_000), dated(4, 1, 200_000), job(3, 4)]
  (timeline, counted) = consistent(5, together[..] + other_job)
  period = Span { first: 1, last: 200_000 }
  ranges = range_after_each(timeline, counted, plain(both_kinds, period), 4, period)
  expect ranges[99_996..100_001].map(range => range.fewest) == [2, 2, 1, 1, 2]
}
