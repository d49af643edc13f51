// The follow-up question for someone who hasn't been asked about any date.
import server/scenarios
import ./harness { Person, Spell, classified, definition, last_lines, run, said, without_heading }
import ./samples { newcomer, work_and_home, worker }

test "a reply to the follow-up question settles it" with scenarios {
  ben = newcomer("Ben", ["summer 2020", "before July 2020"])
  expect without_heading(run(work_and_home, [ben])) == classified("""
    Ben
      Dates
        moved: 2020-06-01 to 2020-06-30
      Answers
        worked last week: no (0 days)
        here most of last year: yes (185 to 214 days)

    """)
}

test "the report says when one date won't be enough" with scenarios {
  eve = Person {
    name: "Eve",
    dates: said([("a", "2020"), ("b", "2020"), ("c", "2020"), ("d", "2020")]),
    spells: [
      Spell { kind: "home", from: "a", until: "b" },
      Spell { kind: "home", from: "c", until: "d" },
    ],
  }

  expect last_lines(run(work_and_home, [eve]), 2) == [
    "    here most of last year: uncertain (0 to 365 days)",
    `      Ask when "a" was, though it will take more than one date to settle this`,
  ]
}

test "of two dates that are worth the same, the one listed first is asked about" with scenarios {
  gus = worker("Gus", "June 2020", "September 2020")
  hal = Person {
    ..gus,
    name: "Hal",
    dates: said([("quit", "September 2020"), ("hired", "June 2020")]),
  }

  worked_100_days = definition("worked 100 days", "work", "last year", "100 days")
  expect run([worked_100_days], [gus, hal]) == classified("""
    Definitions
      worked 100 days: at least 100 days of 366 (2020-01-01 to 2020-12-31)

    Gus
      Dates
        hired: 2020-06-01 to 2020-06-30
        quit: 2020-09-01 to 2020-09-30
      Answers
        worked 100 days: uncertain (64 to 122 days)
          Ask when "hired" was
            if 2020-06-01 to 2020-06-23: uncertain
            if 2020-06-24 to 2020-06-30: no

    Hal
      Dates
        quit: 2020-09-01 to 2020-09-30
        hired: 2020-06-01 to 2020-06-30
      Answers
        worked 100 days: uncertain (64 to 122 days)
          Ask when "quit" was
            if 2020-09-01 to 2020-09-07: no
            if 2020-09-08 to 2020-09-30: uncertain

    """)
}
