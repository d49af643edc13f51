import ./calendar { Span }

test "a range is one number only if its ends are the same" {
  (fewest, most, expected) = each(
    (0, 0, "0 days"),
    (1, 1, "1 day"),
    (0, 1, "0 to 1 days"),
    (1, 2, "1 to 2 days"),
    (1000, 1000, "1,000 days"),
    (1000, 1001, "1,000 to 1,001 days"),
  )
  expect describe_range(DayRange { fewest, most }) == expected
}

test "a long period's days are written with commas" {
  period = Span { first: 0, last: 1999 }
  expect of_definitions([Definition { name: "d", kinds: [], period, days_needed: 1001 }])
    == "Definitions\n  d: at least 1,001 days of 2,000 (1970-01-01 to 1975-06-23)\n"
}

test "a definition shows each setting that it uses" {
  (in_a_row, gaps_up_to, expected) = each(
    (true, 0, "2 days in a row of 3 (1970-01-01 to 1970-01-03)"),
    (false, 1, "2 days of 3 (1970-01-01 to 1970-01-03), counting gaps of up to 1 day"),
    (true, 9, "2 days in a row of 3 (1970-01-01 to 1970-01-03), counting gaps of up to 9 days"),
  )
  period = Span { first: 0, last: 2 }
  definition = Definition { name: "d", kinds: [], period, days_needed: 2, in_a_row, gaps_up_to }
  expect definition_line(definition) == "d: at least {expected}"
}
