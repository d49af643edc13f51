import random
import ./fixtures { both_kinds, in_all_and_in_a_row }
import ./history { Statement }
import ./model { history_of, job, stay }

fn counts_of(statements: [Statement], days: [Int], gaps_up_to: Size) -> (Int, Int) {
  counted = history_of(days.size, statements).spells_of(both_kinds)
  in_all_and_in_a_row(gaps_up_to, definition => count(days, days, counted, definition))
}

test "every day of a short gap counts, and no day of a longer one" {
  away = [stay(none, 0), stay(1, none)]
  expect counts_of(away, [31, 41], 10) == (100, 100)
  expect counts_of(away, [31, 42], 10) == (89, 59)
}

test "the time before arriving, or after leaving for good, isn't a gap" {
  expect counts_of([stay(0, 1)], [3, 99], each(10, 1 << 56)) == (96, 96)
}

test "a gap is measured whole, but only its days in the period count" {
  away = [stay(none, 0), stay(1, none)]
  expect counts_of(away, each([-8, 2], [100, 110]), 10) == (100, 100)
  expect counts_of(away, each([-9, 2], [100, 111]), 10) == (99, 99)
}

test "one covered day splits a gap, and a spell with no days doesn't" {
  away = [stay(none, 0), stay(3, none)]
  expect counts_of(away + [job(1, 2)], [31, 41, 41, 52], 10) == (100, 100)
  expect counts_of(away + [stay(1, 2)], [31, 41, 41, 51], 10) == (80, 50)
}

test "spells that meet or overlap make one run, whatever their kinds" {
  expect counts_of([job(2, 3), stay(0, 1)], [11, each(21, 25, 31), 21, 30], 0) == (20, 20)
  expect counts_of([job(2, 3), stay(0, 1)], [11, 20, 21, 30], 0) == (19, 10)
}

test "a reading's count is the one that's found day by day" {
  var rng = random.new(7)
  for _ in 0..1000 {
    history = model.random_history(edit rng)
    definition = model.random_definition(edit rng)
    counted = history.spells_of(["work"])
    for days in model.readings(history) {
      expect count(days, days, counted, definition) == model.days_counted(history, days, definition)
    }
  }
}
