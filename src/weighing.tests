import ./fixtures { hundred_days }

test "an open end counts for as many days as the period has" {
  expect likely_replies(Span { first: first_day, last: last_day }, hundred_days)
    == Span { first: -99, last: 200 }
  expect likely_replies(Span { first: -900, last: 900 }, hundred_days)
    == Span { first: -900, last: 900 }
}
