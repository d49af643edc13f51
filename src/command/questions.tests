// The follow-up question for someone who hasn't been asked about any date.
import server/scenarios
import ./harness { Person, Spell, classified, last_lines, run, said, without_heading }
import ./samples { newcomer, work_and_home }

test "a reply to the follow-up question settles it" with scenarios {
  ben = newcomer("Ben", ["summer 2020", "before July 2020"])
  expect without_heading(run(work_and_home, [ben])) == classified("""
    Ben
      Dates
        moved: 2020-06-01 to 2020-06-30
      Answers
        worked last week: no (0 days)
        here most of last year: yes (185 to 214 days)

    """)
}

test "the report says when one date won't be enough" with scenarios {
  eve = Person {
    name: "Eve",
    dates: said([("a", "2020"), ("b", "2020"), ("c", "2020"), ("d", "2020")]),
    spells: [
      Spell { kind: "home", from: "a", until: "b" },
      Spell { kind: "home", from: "c", until: "d" },
    ],
  }

  expect last_lines(run(work_and_home, [eve]), 2) == [
    "    here most of last year: uncertain (0 to 365 days)",
    `      Ask when "a" was, though it will take more than one date to settle this`,
  ]
}
