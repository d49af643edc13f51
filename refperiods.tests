test "the reader refuses a period that the census can't know about" {
  (period, reason) =
    each(("census day or earlier", "has no first day"), ("this year", "ends after census day"))
  source = `{"census_date": "2021-03-21", "kinds": ["home"], "definitions": [`
    + `{"name": "d", "counts": ["home"], "period": "PERIOD", "threshold": "most"}]}`
  _ = parse_questionnaire(source.replace("PERIOD", period)) catch e {
    expect e.message == "definition \"d\": the period \"{period}\" {reason}"
    return
  }

  panic("it was accepted")
}

test "a history and a definition can be built without any JSON" {
  moved = VagueDate { event: 0, span: Span { first: 3, last: 5 }, phrase: "midweek" }
  home = Spell { kind: "home", start: 0, end: none }
  person = History { events: ["moved"], statements: [:dated(moved), :spell(home)] }
  period = Span { first: 1, last: 7 }
  resident = Definition { name: "resident", kinds: ["home"], period, days_needed: 3 }

  expect assess(person, [resident]) == :classified(Classification {
    windows: [moved.span],
    findings: [Finding { range: DayRange { fewest: 3, most: 5 }, answer: :yes, follow_up: none }],
  })
}

test "a definition that's built without JSON may have an open period" {
  moved = VagueDate { event: 0, span: Span { first: 3, last: 3 }, phrase: "" }
  home = Spell { kind: "home", start: 0, end: none }
  person = History { events: ["moved"], statements: [:dated(moved), :spell(home)] }
  period = Span { first: calendar.first_day, last: 7 }
  ever = Definition { name: "ever here", kinds: ["home"], period, days_needed: 1 }

  expect assess(person, [ever]) is :classified(found) and found.findings[0].range.fewest == 5
}

test "a definition that's built without JSON may have either setting, or both" {
  left = VagueDate { event: 0, span: Span { first: 3, last: 3 }, phrase: "" }
  back = VagueDate { event: 1, span: Span { first: 5, last: 6 }, phrase: "" }
  before = Spell { kind: "home", start: none, end: End { event: 0, is_included: false } }
  after = Spell { kind: "home", start: 1, end: none }
  person = History {
    events: ["left", "back"],
    statements: [:dated(left), :dated(back), :spell(before), :spell(after)],
  }

  (in_a_row, gaps_up_to, fewest, most) =
    each((false, 0, 4, 5), (true, 0, 2, 3), (false, 2, 4, 7), (true, 2, 2, 7))
  period = Span { first: 1, last: 7 }
  resident = Definition { name: "", kinds: ["home"], period, days_needed: 7, in_a_row, gaps_up_to }
  expect assess(person, [resident]) is :classified(found)
    and found.findings[0].range == DayRange { fewest, most }
}

test "every definition gets its answer, for every history" {
  census = parse_questionnaire(
    `{"census_date": "2021-03-21", "kinds": ["work", "home"], "definitions": [`
      + `{"name": "ever here", "counts": ["home"], "period": "past 120 years", "threshold": "any"},`
      + `{"name": "resident", "counts": ["home"], "period": "last year", "threshold": "most"}]}`
  )
  [ben, ana] = parse_histories(
    `[{"name": "Ben", "dates": {"moved": ["summer 2020"]},`
      + `"spells": [{"kind": "home", "from": "moved", "ongoing": true}]},`
      + `{"name": "Ana", "spells": []}]`,
    census,
  ) else panic("there are two histories")

  expect answers_of(ben, census) == [(:yes, 203, 294), (:uncertain, 123, 214)]
  expect answers_of(ana, census) == [(:no, 0, 0), (:no, 0, 0)]
}

fn answers_of(person: Respondent, census: Questionnaire) -> List<(Answer, Int, Int)> {
  :classified(found) = assess(person.history, census.definitions) else panic("it's consistent")
  found.findings.map(finding => (finding.answer, finding.range.fewest, finding.range.most))
}

test "a history that's built without JSON may list the dates that were asked about" {
  hired = VagueDate { event: 0, span: Span { first: 1, last: 2 }, phrase: "" }
  quit = VagueDate { event: 1, span: Span { first: 6, last: 7 }, phrase: "" }
  job = Spell { kind: "work", start: 0, end: End { event: 1, is_included: true } }
  fresh = History {
    events: ["hired", "quit"],
    statements: [:dated(hired), :dated(quit), :spell(job)],
  }

  period = Span { first: 1, last: 7 }
  all_week = Definition { name: "", kinds: ["work"], period, days_needed: 7 }

  (person, event) = each((fresh, 0), (History { ..fresh, already_asked: [0] }, 1))
  expect assess(person, [all_week]) is :classified(found)
    and found.findings[0].follow_up?.event == event
}
