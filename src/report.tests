import ./calendar { Span }

test "a range is one number only if its ends are the same" {
  (fewest, most, expected) = each(
    (0, 0, "0 days"),
    (1, 1, "1 day"),
    (0, 1, "0 to 1 days"),
    (1, 2, "1 to 2 days"),
    (1000, 1000, "1,000 days"),
    (1000, 1001, "1,000 to 1,001 days"),
  )
  expect describe_range(DayRange { fewest, most }) == expected
}

test "a long period's days are written with commas" {
  period = Span { first: 0, last: 1999 }
  expect of_definitions([Definition { name: "d", kinds: [], period, days_needed: 1001 }])
    == "Definitions\n  d: at least 1,001 days of 2,000 (1970-01-01 to 1975-06-23)\n"
}
