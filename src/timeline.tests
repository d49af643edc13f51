import random
import ./model { before, dated, history_of }

test "an order narrows both of its dates, even through an event that has none" {
  history = history_of(3, [before(1, 2), before(0, 1), dated(0, 10, 50), dated(2, 0, 30)])
  timeline = narrow(history) else panic("it's consistent")
  expect timeline.window(each(0..3)) == Span { first: 10, last: 30 }
}

test "ordered events may share a day, but can't each come first" {
  expect narrow(history_of(2, [dated(0, 5, 5), dated(1, 5, 5), before(0, 1)])) is not none
  expect narrow(history_of(2, [before(0, 1), before(1, 0)])) is none
  expect narrow(history_of(1, [before(0, 0)])) is none
}

test "a history may say nothing" {
  expect narrow(history_of(0, [])) is not none
  expect narrow(history_of(1, []))?.window(0) == Span { first: first_day, last: last_day }
}

test "a window has just the days that some reading gives" {
  var rng = random.new(1)
  for _ in 0..1000 {
    history = model.random_history(edit rng)
    readings = model.readings(history)
    narrowed = narrow(history)
    expect (narrowed is none) == readings.is_empty()

    timeline = narrowed else continue
    for event in 0..history.events.size {
      window = timeline.window(event)
      for day in -1..=model.horizon {
        expect (window.first <= day <= window.last) == readings.any(days => days[event] == day)
      }
    }
  }
}

test "an event that crosses its window takes along only those that it has to" {
  history = history_of(3, [dated(0, 1, 5), dated(1, 2, 8), dated(2, 0, 9), before(0, 1)])
  timeline = narrow(history) else panic("it's consistent")
  expect timeline.most_delayed(0) == [5, 5, 0]
  expect timeline.most_advanced(1) == [2, 2, 9]
}
