// Which periods a definition may have, and which days they are.
import server/scenarios
import ../main { refused }
import ./harness { Person, Questionnaire, Season, Spell, classified, definition, run, said }
import ./samples { newcomer }

const dev = Person {
  name: "Dev",
  dates: said([("hired", "2021-03-20")]),
  spells: [Spell { kind: "work", from: "hired", ongoing: true }],
}

test "a period that ends after census day is refused" with scenarios {
  (period, threshold) =
    each(("this year", "most"), ("2016 or later", "all"), ("2021-03-01 to 2021-03-22", "10 days"))
  definitions = [
    definition("at work", "work", "last week", "any"),
    definition("employed", "work", period, threshold),
  ]
  expect run(definitions, [dev])
    == refused("file \"q\": definition \"employed\": the period \"{period}\" ends after census day")
}

test "a period may end on census day" with scenarios {
  definitions = [
    definition("employed", "work", "this year to census day", "most"),
    definition("at work", "work", "this week", "any"),
  ]
  expect run(definitions, [dev]) == classified("""
    Definitions
      employed: at least 41 days of 80 (2021-01-01 to 2021-03-21)
      at work: at least 1 day of 7 (2021-03-15 to 2021-03-21)

    Dev
      Dates
        hired: 2021-03-20
      Answers
        employed: no (2 days)
        at work: yes (2 days)

    """)
}

test "a period with no first day is refused" with scenarios {
  (period, threshold) = each(("census day or earlier", "all"), ("0000 to 9999", "any"))
  expect run(
    [definition("lifelong", "home", period, threshold)],
    [newcomer("Eve", ["before 2000"])],
  ) == refused("file \"q\": definition \"lifelong\": the period \"{period}\" has no first day")
}

test "the past 120 years stand in for ever" with scenarios {
  definitions = [
    definition("ever here", "home", "past 120 years", "any"),
    definition("resident", "home", "last year", "most"),
  ]
  expect run(definitions, [newcomer("Ben", ["summer 2020"])]) == classified("""
    Definitions
      ever here: at least 1 day of 43,830 (1901-03-22 to 2021-03-21)
      resident: at least 184 days of 366 (2020-01-01 to 2020-12-31)

    Ben
      Dates
        moved: 2020-06-01 to 2020-08-31
      Answers
        ever here: yes (203 to 294 days)
        resident: uncertain (123 to 214 days)
          Ask when "moved" was
            if 2020-06-01 to 2020-07-01: yes
            if 2020-07-02 to 2020-08-31: no

    """)
}

test "a questionnaire may have its own weeks and seasons" with scenarios {
  census = Questionnaire {
    week_starts: "sunday",
    seasons: [
      Season { name: "wet", first_month: 6, last_month: 9 },
      Season { name: "dry", first_month: 11, last_month: 2 },
    ],
  }

  definitions = [
    definition("worked last week", "work", "last week", "any"),
    definition("here all the wet", "home", "wet 2020", "all"),
  ]
  ana = Person {
    name: "Ana",
    dates: said([("moved", "dry 2019/20"), ("quit", "2021-03-13 to 2021-03-15")]),
    spells: [
      Spell { kind: "home", from: "moved", ongoing: true },
      Spell { kind: "work", always: true, through: "quit" },
    ],
  }

  expect run(definitions, [ana], census) == classified("""
    Definitions
      worked last week: at least 1 day of 7 (2021-03-14 to 2021-03-20)
      here all the wet: at least 122 days of 122 (2020-06-01 to 2020-09-30)

    Ana
      Dates
        moved: 2019-11-01 to 2020-02-29
        quit: 2021-03-13 to 2021-03-15
      Answers
        worked last week: uncertain (0 to 2 days)
          Ask when "quit" was
            if 2021-03-13: no
            if 2021-03-14 to 2021-03-15: yes
        here all the wet: yes (122 days)

    """)
}

test "the past months are whole months if census day ends its own" with scenarios {
  census = Questionnaire { census_date: "2021-04-30" }
  definitions = [
    definition("here lately", "home", "past 2 months", "most"),
    definition("here last month", "home", "last month", "all"),
  ]
  expect run(definitions, [newcomer("Ben", ["late March 2021"])], census) == classified("""
    Definitions
      here lately: at least 31 days of 61 (2021-03-01 to 2021-04-30)
      here last month: at least 31 days of 31 (2021-03-01 to 2021-03-31)

    Ben
      Dates
        moved: 2021-03-21 to 2021-03-31
      Answers
        here lately: yes (31 to 41 days)
        here last month: no (1 to 11 days)

    """)
}
