// Which periods a definition may have, and which days they are.
import server/scenarios
import ../main { refused }
import ./harness { Person, Spell, classified, definition, run, said }
import ./samples { newcomer }

const dev = Person {
  name: "Dev",
  dates: said([("hired", "2021-03-20")]),
  spells: [Spell { kind: "work", from: "hired", ongoing: true }],
}

test "a period that ends after census day is refused" with scenarios {
  (period, threshold) =
    each(("this year", "most"), ("2016 or later", "all"), ("2021-03-01 to 2021-03-22", "10 days"))
  definitions = [
    definition("at work", "work", "last week", "any"),
    definition("employed", "work", period, threshold),
  ]
  expect run(definitions, [dev])
    == refused("file \"q\": definition \"employed\": the period \"{period}\" ends after census day")
}

test "a period may end on census day" with scenarios {
  definitions = [
    definition("employed", "work", "this year to census day", "most"),
    definition("at work", "work", "this week", "any"),
  ]
  expect run(definitions, [dev]) == classified("""
    Definitions
      employed: at least 41 days of 80 (2021-01-01 to 2021-03-21)
      at work: at least 1 day of 7 (2021-03-15 to 2021-03-21)

    Dev
      Dates
        hired: 2021-03-20
      Answers
        employed: no (2 days)
        at work: yes (2 days)

    """)
}

test "a period with no first day is refused" with scenarios {
  (period, threshold) = each(("census day or earlier", "all"), ("0000 to 9999", "any"))
  expect run(
    [definition("lifelong", "home", period, threshold)],
    [newcomer("Eve", ["before 2000"])],
  ) == refused("file \"q\": definition \"lifelong\": the period \"{period}\" has no first day")
}

test "the past 120 years stand in for ever" with scenarios {
  definitions = [
    definition("ever here", "home", "past 120 years", "any"),
    definition("resident", "home", "last year", "most"),
  ]
  expect run(definitions, [newcomer("Ben", ["summer 2020"])]) == classified("""
    Definitions
      ever here: at least 1 day of 43,830 (1901-03-22 to 2021-03-21)
      resident: at least 184 days of 366 (2020-01-01 to 2020-12-31)

    Ben
      Dates
        moved: 2020-06-01 to 2020-08-31
      Answers
        ever here: yes (203 to 294 days)
        resident: uncertain (123 to 214 days)
          Ask when "moved" was
            if 2020-06-01 to 2020-07-01: yes
            if 2020-07-02 to 2020-08-31: no

    """)
}
