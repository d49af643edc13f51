import random
import ./fixtures { consistent, narrowed }
import ./history { Statement }
import ./model { dated, job, stay }

// Returns each presence's `begun_by` and `lasts_to`.
fn presences_of(statements: [Statement]) -> List<(Int, Int)> {
  (timeline, counted) = consistent(3, statements)
  unavoidable(timeline, counted).map(presence => (presence.begun_by, presence.lasts_to))
}

test "a spell covers the days from its latest start to its earliest end" {
  dates = [dated(0, 1, 10), dated(1, 21, 30)]
  expect presences_of(dates + [job(0, 1)]) == [(10, 21)]
  expect presences_of(dates + [stay(0, 1)]) == [(10, 20)]
}

test "a vague job takes a day, and a vague stay needn't" {
  dates = [dated(0, 1, 10), dated(1, 1, 10)]
  expect presences_of(dates + [job(0, 1)]) == [(10, 1)]
  expect presences_of(dates + [stay(0, 1)]) == []
}

test "a vague move between two homes frees no day" {
  expect presences_of([dated(0, 1, 10), stay(none, 0), stay(0, none)]).has((far_past, far_future))
}

test "two stretches that are apart can both be free, unless a presence rules one out" {
  var rng = random.new(8)
  for _ in 0..3000 {
    history = model.random_history(edit rng)
    (timeline, counted) = narrowed(history, ["work"]) else continue
    presences = unavoidable(timeline, counted)
    readings = model.readings(history)
    for _ in 0..10 {
      (one, other) = (model.random_span(edit rng), model.random_span(edit rng))
      spans = [one, if other.first > one.last + 1 { other } else { one }]
      is_ruled_out = spans.any(span => {
        presences.any(
          presence => span.first <= presence.lasts_to and presence.begun_by <= span.last
        )
      })

      expect is_ruled_out
        == readings.all(days => spans.any(span => model.days_worked(history, days, span) > 0))
    }
  }
}
