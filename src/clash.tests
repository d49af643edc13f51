import random
import ./model { before, dated, history_of }

test "two dates for one event" {
  history = history_of(1, [dated(0, 1, 3), dated(0, 0, 9), dated(0, 4, 6)])
  expect isolate(history).statements == [dated(0, 1, 3), dated(0, 4, 6)]
}

test "a chain of orders between two dates" {
  chain = [dated(0, 7, 8), before(0, 1), before(1, 2), dated(2, 1, 6)]
  history = history_of(4, [dated(1, 0, 9), before(2, 3)] + chain)
  expect isolate(history).statements == chain
}

test "a circle of orders" {
  history = history_of(3, [before(0, 1), before(1, 2), dated(0, 1, 1), before(2, 1)])
  expect isolate(history).statements == [before(1, 2), before(2, 1)]
}

test "the model finds no reading of a clash, until any statement is taken back" {
  var rng = random.new(2)
  for _ in 0..300 {
    history = model.random_history(edit rng)

    // A clash leaves most events undated, and the model would list too many readings of five.
    if history.events.size > 4 or narrow(history) is not none { continue }

    clash = isolate(history)
    expect model.readings(clash).is_empty()
    for at in 0..clash.statements.size { expect not model.readings(clash.without(at)).is_empty() }
  }
}
