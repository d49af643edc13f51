import random
import ./model
import ./timeline { narrow }

test "the counts match those of every reading, listed one by one" {
  var rng = random.new(3)
  for _ in 0..3000 {
    history = model.random_history(edit rng)
    period = model.random_span(edit rng)
    timeline = narrow(history) else continue
    counts = model.readings(history).map(days => model.days_worked(history, days, period))
    expect most(timeline, history.spells_of(["work"]), period) == counts.max()
  }
}
