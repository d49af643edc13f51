import ./model { before, dated, job, stay }

test "a statement can't name an event that the history doesn't have" {
  statement = each(dated(2, 0, 0), before(2, 0), before(0, 2), job(2, 0), job(0, 2), stay(2, none))
  expect not statement.names_events_below(2)
  expect statement.names_events_below(3)
}
