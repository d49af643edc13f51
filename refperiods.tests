test "a history and a definition can be built without any JSON" {
  moved = VagueDate { event: 0, span: Span { first: 3, last: 5 }, phrase: "midweek" }
  home = Spell { kind: "home", start: 0, end: none }
  person = History { events: ["moved"], statements: [:dated(moved), :spell(home)] }
  period = Span { first: 1, last: 7 }
  resident = Definition { name: "resident", kinds: ["home"], period, days_needed: 3 }

  expect assess(person, [resident]) == :classified(Classification {
    windows: [moved.span],
    findings: [Finding { range: DayRange { fewest: 3, most: 5 }, answer: :yes, follow_up: none }],
  })
}
