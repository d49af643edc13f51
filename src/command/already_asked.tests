// Moving on to another date after an "I don't know", and asking again when there's none.
import server/scenarios
import ../main { refused }
import ./harness {
  Definition, Person, Spell, classified, definition, last_lines, run, said, with_a_clash,
}
import ./samples { absent, resident, worker }

const worked_30_days = definition("worked 30 days", "work", "last year", "30 days")

fn away_in_june(name: Str) -> Person { absent(name, "June 2020", "early July 2020") }

// It takes what was said of each date, in their order.
fn two_jobs(name: Str, hired_1: Str, quit_1: Str, hired_2: Str, quit_2: Str) -> Person {
  Person {
    name,
    dates: said([
      ("hired 1", hired_1),
      ("quit 1", quit_1),
      ("hired 2", hired_2),
      ("quit 2", quit_2),
    ]),
    order: [["hired 1", "quit 1", "hired 2", "quit 2"]],
    spells: [
      Spell { kind: "work", from: "hired 1", through: "quit 1" },
      Spell { kind: "work", from: "hired 2", through: "quit 2" },
    ],
  }
}

fn three_jobs(name: Str) -> Person {
  Person {
    name,
    dates: said([
      ("quit", "January 2020 to March 2020"),
      ("picking began", "August 2020"),
      ("picking ended", "2020-09-10"),
      ("hired", "November 2020 to December 2020"),
    ]),
    spells: [
      Spell { kind: "work", always: true, through: "quit" },
      Spell { kind: "work", from: "picking began", through: "picking ended" },
      Spell { kind: "work", from: "hired", ongoing: true },
    ],
  }
}

test "someone who can't say when they left is asked when they came back" with scenarios {
  people = [away_in_june("Ana"), away_in_june("Ben").asked(["left"])]
  expect run([resident], people) == classified("""
    Definitions
      resident: at least 365 days in a row of 365 (2020-03-22 to 2021-03-21), counting gaps of up to 30 days

    Ana
      Dates
        left: 2020-06-01 to 2020-06-30
        back: 2020-07-01 to 2020-07-10
      Answers
        resident: uncertain (255 to 365 days in a row)
          Ask when "left" was
            if 2020-06-01 to 2020-06-09: uncertain
            if 2020-06-10 to 2020-06-30: yes

    Ben
      Dates
        left: 2020-06-01 to 2020-06-30
        back: 2020-07-01 to 2020-07-10
      Answers
        resident: uncertain (255 to 365 days in a row)
          Ask when "back" was
            if 2020-07-01: yes
            if 2020-07-02 to 2020-07-10: uncertain

    """)
}

test "each date that's been asked about gives way, in whatever order they're listed"
    with scenarios {
  people = [
    three_jobs("Cy").asked(["quit"]),
    three_jobs("Di").asked(["quit", "hired"]),
    three_jobs("Ed").asked(["hired", "quit"]),
  ]
  expect run([worked_30_days], people) == classified("""
    Definitions
      worked 30 days: at least 30 days of 366 (2020-01-01 to 2020-12-31)

    Cy
      Dates
        quit: 2020-01-01 to 2020-03-31
        picking began: 2020-08-01 to 2020-08-31
        picking ended: 2020-09-10
        hired: 2020-11-01 to 2020-12-31
      Answers
        worked 30 days: uncertain (13 to 193 days)
          Ask when "hired" was
            if 2020-11-01 to 2020-12-14: yes
            if 2020-12-15 to 2020-12-31: uncertain

    Di
      Dates
        quit: 2020-01-01 to 2020-03-31
        picking began: 2020-08-01 to 2020-08-31
        picking ended: 2020-09-10
        hired: 2020-11-01 to 2020-12-31
      Answers
        worked 30 days: uncertain (13 to 193 days)
          Ask when "picking began" was
            if 2020-08-01 to 2020-08-14: yes
            if 2020-08-15 to 2020-08-31: uncertain

    Ed
      Dates
        quit: 2020-01-01 to 2020-03-31
        picking began: 2020-08-01 to 2020-08-31
        picking ended: 2020-09-10
        hired: 2020-11-01 to 2020-12-31
      Answers
        worked 30 days: uncertain (13 to 193 days)
          Ask when "picking began" was
            if 2020-08-01 to 2020-08-14: yes
            if 2020-08-15 to 2020-08-31: uncertain

    """)
}

test "a list without the best date changes nothing" with scenarios {
  people = [three_jobs("Flo").asked([]), three_jobs("Gus").asked(["hired", "picking ended"])]
  expect run([worked_30_days], people) == classified("""
    Definitions
      worked 30 days: at least 30 days of 366 (2020-01-01 to 2020-12-31)

    Flo
      Dates
        quit: 2020-01-01 to 2020-03-31
        picking began: 2020-08-01 to 2020-08-31
        picking ended: 2020-09-10
        hired: 2020-11-01 to 2020-12-31
      Answers
        worked 30 days: uncertain (13 to 193 days)
          Ask when "quit" was
            if 2020-01-01 to 2020-01-17: uncertain
            if 2020-01-18 to 2020-03-31: yes

    Gus
      Dates
        quit: 2020-01-01 to 2020-03-31
        picking began: 2020-08-01 to 2020-08-31
        picking ended: 2020-09-10
        hired: 2020-11-01 to 2020-12-31
      Answers
        worked 30 days: uncertain (13 to 193 days)
          Ask when "quit" was
            if 2020-01-01 to 2020-01-17: uncertain
            if 2020-01-18 to 2020-03-31: yes

    """)
}

test "a date gives way for every definition, and its reply still counts" with scenarios {
  definitions = [
    resident,
    definition("here 332 days", "home", "last year", "332 days"),
    definition("here 362 days", "home", "last year", "362 days"),
  ]
  dates = said([("left", "mid 2020"), ("left", "June 2020"), ("back", "early July 2020")])
  hal = Person { ..away_in_june("Hal"), dates }
  expect run(definitions, [hal.asked(["left"])]) == classified("""
    Definitions
      resident: at least 365 days in a row of 365 (2020-03-22 to 2021-03-21), counting gaps of up to 30 days
      here 332 days: at least 332 days of 366 (2020-01-01 to 2020-12-31)
      here 362 days: at least 362 days of 366 (2020-01-01 to 2020-12-31)

    Hal
      Dates
        left: 2020-06-01 to 2020-06-30
        back: 2020-07-01 to 2020-07-10
      Answers
        resident: uncertain (255 to 365 days in a row)
          Ask when "back" was
            if 2020-07-01: yes
            if 2020-07-02 to 2020-07-10: uncertain
        here 332 days: uncertain (327 to 365 days)
          Ask when "back" was
            if 2020-07-01 to 2020-07-05: yes
            if 2020-07-06 to 2020-07-10: uncertain
        here 362 days: uncertain (327 to 365 days)
          Ask when "back" was
            if 2020-07-01 to 2020-07-04: uncertain
            if 2020-07-05 to 2020-07-10: no

    """)
}

test "the report doesn't say that one date won't do, if one that was asked about would"
    with scenarios {
  lou = worker("Lou", "2020", "December 2020").asked(["hired"])
  expect last_lines(run([worked_30_days], [lou]), 3) == [
    "    worked 30 days: uncertain (1 to 366 days)",
    `      Ask when "quit" was`,
    "        if 2020-12-01 to 2020-12-31: uncertain",
  ]
}

test "a date is asked about if it decides whether two jobs make one run" with scenarios {
  steady_work = definition("steady work", "work", "last year", "most", in_a_row: true)
  with_gaps = Definition { ..steady_work, gaps_up_to: "30 days" }
  cy = two_jobs("Cy", "January 2020", "April 2020", "mid 2020", "2020")
  expect last_lines(run([with_gaps], [cy.asked(["hired 1", "hired 2", "quit 2"])]), 3) == [
    "    steady work: uncertain (62 to 366 days in a row)",
    `      Ask when "quit 1" was`,
    "        if 2020-04-01 to 2020-04-30: uncertain",
  ]

  di = two_jobs("Di", "early 2020", "mid 2020", "August 2020", "September 2020")
  expect last_lines(run([steady_work], [di.asked(["quit 1", "hired 1", "quit 2"])]), 3) == [
    "    steady work: uncertain (2 to 274 days in a row)",
    `      Ask when "hired 2" was`,
    "        if 2020-08-01 to 2020-08-31: uncertain",
  ]
}

test "a date is asked about if it decides whether an absence is short" with scenarios {
  here_270_days = definition(
    "here 270 days",
    "home",
    "last year",
    "270 days",
    in_a_row: true,
    gaps_up_to: "30 days",
  )
  ed = Person {
    name: "Ed",
    dates: said([
      ("left 1", "January 2020"),
      ("back 1", "2020"),
      ("left 2", "2020"),
      ("back 2", "late October 2020"),
    ]),
    order: [["left 1", "back 1", "left 2", "back 2"]],
    spells: [
      Spell { kind: "home", always: true, until: "left 1" },
      Spell { kind: "home", from: "back 1", until: "left 2" },
      Spell { kind: "home", from: "back 2", ongoing: true },
    ],
    already_asked: ["left 2", "back 1", "back 2"],
  }

  expect last_lines(run([here_270_days], [ed]), 3) == [
    "    here 270 days: uncertain (62 to 366 days in a row)",
    `      Ask when "left 1" was`,
    "        if 2020-01-01 to 2020-01-31: uncertain",
  ]
}

test "a date that's been asked about is asked about again, and the report says so" with scenarios {
  people = [away_in_june("Flo").asked(["back", "left"]), away_in_june("Gus").asked(["left"])]
  expect run([resident], people) == classified("""
    Definitions
      resident: at least 365 days in a row of 365 (2020-03-22 to 2021-03-21), counting gaps of up to 30 days

    Flo
      Dates
        left: 2020-06-01 to 2020-06-30
        back: 2020-07-01 to 2020-07-10
      Answers
        resident: uncertain (255 to 365 days in a row)
          Ask again when "left" was
            if 2020-06-01 to 2020-06-09: uncertain
            if 2020-06-10 to 2020-06-30: yes

    Gus
      Dates
        left: 2020-06-01 to 2020-06-30
        back: 2020-07-01 to 2020-07-10
      Answers
        resident: uncertain (255 to 365 days in a row)
          Ask when "back" was
            if 2020-07-01: yes
            if 2020-07-02 to 2020-07-10: uncertain

    """)
}

test "one definition's question may be a repeat, while another's is new" with scenarios {
  definitions = [
    definition("here most", "home", "last year", "most"),
    definition("worked most", "work", "last year", "most"),
  ]
  hal = Person {
    name: "Hal",
    dates: said([("moved", "summer 2020"), ("hired", "summer 2020")]),
    spells: [
      Spell { kind: "home", from: "moved", ongoing: true },
      Spell { kind: "work", from: "hired", ongoing: true },
    ],
    already_asked: ["moved"],
  }

  expect run(definitions, [hal]) == classified("""
    Definitions
      here most: at least 184 days of 366 (2020-01-01 to 2020-12-31)
      worked most: at least 184 days of 366 (2020-01-01 to 2020-12-31)

    Hal
      Dates
        moved: 2020-06-01 to 2020-08-31
        hired: 2020-06-01 to 2020-08-31
      Answers
        here most: uncertain (123 to 214 days)
          Ask again when "moved" was
            if 2020-06-01 to 2020-07-01: yes
            if 2020-07-02 to 2020-08-31: no
        worked most: uncertain (123 to 214 days)
          Ask when "hired" was
            if 2020-06-01 to 2020-07-01: yes
            if 2020-07-02 to 2020-08-31: no

    """)
}

test "a repeated question may also take more than one date" with scenarios {
  worked_122_days = definition("worked 122 days", "work", "last year", "122 days")
  ida = two_jobs("Ida", "January 2020", "March 2020", "June 2020", "August 2020")
    .asked(["hired 1", "quit 1", "hired 2", "quit 2"])
  expect run([worked_122_days], [ida]) == classified("""
    Definitions
      worked 122 days: at least 122 days of 366 (2020-01-01 to 2020-12-31)

    Ida
      Dates
        hired 1: 2020-01-01 to 2020-01-31
        quit 1: 2020-03-01 to 2020-03-31
        hired 2: 2020-06-01 to 2020-06-30
        quit 2: 2020-08-01 to 2020-08-31
      Answers
        worked 122 days: uncertain (64 to 183 days)
          Ask again when "hired 1" was, though it will take more than one date to settle this

    """)
}

test "dates that have been asked about still clash" with scenarios {
  ida = absent("Ida", "August 2020", "early July 2020").asked(["left", "back"])
  expect run([resident], [ida]) == with_a_clash("""
    Definitions
      resident: at least 365 days in a row of 365 (2020-03-22 to 2021-03-21), counting gaps of up to 30 days

    Ida
      Not classified, because these statements can't all be true
        "left" was August 2020 (2020-08-01 to 2020-08-31)
        "back" was early July 2020 (2020-07-01 to 2020-07-10)
        "left" came before "back"

    """)
}

test "an unknown or repeated name in already_asked is refused" with scenarios {
  (person, reason) = each(
    (away_in_june("Jo").asked(["bak"]), `"bak" isn't listed under dates`),
    (
      away_in_june("Kit").asked(["back", "left", "back"]),
      `"back" is in already_asked more than once`,
    ),
  )
  expect run([resident], [person]) == refused("file \"-\": history \"{person.name}\": {reason}")
}

test "a date gives way to a landmark that bounds it, but not to one that doesn't" with scenarios {
  ida = Person {
    name: "Ida",
    dates: said([("graduated", "2020"), ("wedding", "2020"), ("moved", "2020")]),
    order: [["wedding", "moved"]],
    spells: [Spell { kind: "home", from: "moved", ongoing: true }],
    already_asked: ["moved"],
  }

  jo = Person { ..ida, name: "Jo", already_asked: ["moved", "wedding"] }
  expect run([definition("here most", "home", "last year", "most")], [ida, jo]) == classified("""
    Definitions
      here most: at least 184 days of 366 (2020-01-01 to 2020-12-31)

    Ida
      Dates
        graduated: 2020-01-01 to 2020-12-31
        wedding: 2020-01-01 to 2020-12-31
        moved: 2020-01-01 to 2020-12-31
      Answers
        here most: uncertain (1 to 366 days)
          Ask when "wedding" was
            if 2020-01-01 to 2020-07-01: uncertain
            if 2020-07-02 to 2020-12-31: no

    Jo
      Dates
        graduated: 2020-01-01 to 2020-12-31
        wedding: 2020-01-01 to 2020-12-31
        moved: 2020-01-01 to 2020-12-31
      Answers
        here most: uncertain (1 to 366 days)
          Ask again when "moved" was
            if 2020-01-01 to 2020-07-01: yes
            if 2020-07-02 to 2020-12-31: no

    """)
}

test "a short job is asked about once the main job's dates have been" with scenarios {
  kit = Person {
    name: "Kit",
    dates: said([
      ("hired", "2020"),
      ("quit", "2020"),
      ("picking began", "2020-02-01"),
      ("picking ended", "early February 2020"),
    ]),
    spells: [
      Spell { kind: "work", from: "hired", through: "quit" },
      Spell { kind: "work", from: "picking began", through: "picking ended" },
    ],
    already_asked: ["hired", "quit"],
  }

  expect run([definition("worked 90 days", "work", "last year", "90 days")], [kit])
    == classified("""
      Definitions
        worked 90 days: at least 90 days of 366 (2020-01-01 to 2020-12-31)

      Kit
        Dates
          hired: 2020-01-01 to 2020-12-31
          quit: 2020-01-01 to 2020-12-31
          picking began: 2020-02-01
          picking ended: 2020-02-01 to 2020-02-10
        Answers
          worked 90 days: uncertain (1 to 366 days)
            Ask when "picking ended" was
              if 2020-02-01 to 2020-02-10: uncertain

      """)
}
