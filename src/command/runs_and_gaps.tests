// Definitions that ask for days in a row, or allow short gaps.
import server/scenarios
import ../main { refused }
import ./harness { Definition, Person, Spell, classified, definition, run, said }
import ./samples { absent, newcomer, resident }

test "an absence of 30 days is allowed, and one of 31 isn't" with scenarios {
  definitions = [
    Definition { ..resident, name: "plain", in_a_row: false, gaps_up_to: none },
    Definition { ..resident, name: "unbroken", threshold: "most", gaps_up_to: none },
    Definition { ..resident, name: "with gaps", in_a_row: none },
    resident,
  ]
  people = [absent("Hana", "2020-08-01", "2020-08-31"), absent("Ivo", "2020-08-01", "2020-09-01")]
  expect run(definitions, people) == classified("""
    Definitions
      plain: at least 365 days of 365 (2020-03-22 to 2021-03-21)
      unbroken: at least 183 days in a row of 365 (2020-03-22 to 2021-03-21)
      with gaps: at least 365 days of 365 (2020-03-22 to 2021-03-21), counting gaps of up to 30 days
      resident: at least 365 days in a row of 365 (2020-03-22 to 2021-03-21), counting gaps of up to 30 days

    Hana
      Dates
        left: 2020-08-01
        back: 2020-08-31
      Answers
        plain: no (335 days)
        unbroken: yes (203 days in a row)
        with gaps: yes (365 days)
        resident: yes (365 days in a row)

    Ivo
      Dates
        left: 2020-08-01
        back: 2020-09-01
      Answers
        plain: no (334 days)
        unbroken: yes (202 days in a row)
        with gaps: no (334 days)
        resident: no (202 days in a row)

    """)
}

test "a vague absence may or may not be short enough" with scenarios {
  people = [
    absent("Jo", "early August 2020", "late August 2020"),
    absent("Kit", "July 2020", "mid August 2020"),
  ]
  expect run([resident], people) == classified("""
    Definitions
      resident: at least 365 days in a row of 365 (2020-03-22 to 2021-03-21), counting gaps of up to 30 days

    Jo
      Dates
        left: 2020-08-01 to 2020-08-10
        back: 2020-08-21 to 2020-08-31
      Answers
        resident: yes (365 days in a row)

    Kit
      Dates
        left: 2020-07-01 to 2020-07-31
        back: 2020-08-11 to 2020-08-20
      Answers
        resident: uncertain (214 to 365 days in a row)
          Ask when "left" was
            if 2020-07-01 to 2020-07-11: no
            if 2020-07-12 to 2020-07-20: uncertain
            if 2020-07-21 to 2020-07-31: yes

    """)
}

test "an absence may start before the period, or end after census day" with scenarios {
  people = [
    absent("Lena", "February 2020", "2020-03-25"),
    newcomer("Max", ["2020-03-25"]),
    absent("Nia", "2021-03-15", "April 2021"),
    Person {
      name: "Omar",
      dates: said([("left", "2021-03-15")]),
      spells: [Spell { kind: "home", always: true, until: "left" }],
    },
  ]
  expect run([resident], people) == classified("""
    Definitions
      resident: at least 365 days in a row of 365 (2020-03-22 to 2021-03-21), counting gaps of up to 30 days

    Lena
      Dates
        left: 2020-02-01 to 2020-02-29
        back: 2020-03-25
      Answers
        resident: uncertain (362 to 365 days in a row)
          Ask when "left" was
            if 2020-02-01 to 2020-02-23: no
            if 2020-02-24 to 2020-02-29: yes

    Max
      Dates
        moved: 2020-03-25
      Answers
        resident: no (362 days in a row)

    Nia
      Dates
        left: 2021-03-15
        back: 2021-04-01 to 2021-04-30
      Answers
        resident: uncertain (358 to 365 days in a row)
          Ask when "back" was
            if 2021-04-01 to 2021-04-14: yes
            if 2021-04-15 to 2021-04-30: no

    Omar
      Dates
        left: 2021-03-15
      Answers
        resident: no (358 days in a row)

    """)
}

test "spells of two kinds make one run, and a shift splits a gap" with scenarios {
  all_year = Definition {
    name: "",
    counts: ["work", "training"],
    period: "last year",
    threshold: "all",
  }

  definitions = [
    Definition { ..all_year, name: "active", in_a_row: true },
    Definition { ..all_year, name: "attached", gaps_up_to: "20 days" },
  ]
  old_job = Spell { kind: "work", always: true, through: "quit" }
  new_job = Spell { kind: "work", from: "hired", ongoing: true }
  people = [
    Person {
      name: "Pia",
      dates: said([("hired", "summer 2020")]),
      spells: [Spell { kind: "training", always: true, until: "hired" }, new_job],
    },
    Person {
      name: "Raj",
      dates: said([
        ("quit", "2020-05-31"),
        ("first shift", "mid June 2020"),
        ("last shift", "mid June 2020"),
        ("hired", "2020-07-01"),
      ]),
      spells: [
        old_job,
        Spell { kind: "work", from: "first shift", through: "last shift" },
        new_job,
      ],
    },
    Person {
      name: "Sam",
      dates: said([
        ("quit", "2020-05-31"),
        ("enrolled", "mid June 2020"),
        ("dropped out", "2020-06-20"),
        ("hired", "2020-07-01"),
      ]),
      spells: [
        old_job,
        Spell { kind: "training", from: "enrolled", until: "dropped out" },
        new_job,
      ],
    },
  ]
  expect run(definitions, people) == classified("""
    Definitions
      active: at least 366 days in a row of 366 (2020-01-01 to 2020-12-31)
      attached: at least 366 days of 366 (2020-01-01 to 2020-12-31), counting gaps of up to 20 days

    Pia
      Dates
        hired: 2020-06-01 to 2020-08-31
      Answers
        active: yes (366 days in a row)
        attached: yes (366 days)

    Raj
      Dates
        quit: 2020-05-31
        first shift: 2020-06-11 to 2020-06-20
        last shift: 2020-06-11 to 2020-06-20
        hired: 2020-07-01
      Answers
        active: no (184 days in a row)
        attached: yes (366 days)

    Sam
      Dates
        quit: 2020-05-31
        enrolled: 2020-06-11 to 2020-06-20
        dropped out: 2020-06-20
        hired: 2020-07-01
      Answers
        active: no (184 days in a row)
        attached: uncertain (336 to 366 days)
          Ask when "enrolled" was
            if 2020-06-11 to 2020-06-19: yes
            if 2020-06-20: no

    """)
}

test "a year abroad has to be at a stretch" with scenarios {
  year_abroad = definition("a year abroad", "abroad", "past 120 years", "365 days", in_a_row: true)
  stay = Spell { kind: "abroad", from: "left", until: "back" }
  people = [
    Person {
      name: "Tess",
      dates: said([
        ("left", "April 2015"),
        ("back", "November 2015"),
        ("left again", "April 2016"),
        ("back again", "2016-11-15"),
      ]),
      spells: [stay, Spell { kind: "abroad", from: "left again", until: "back again" }],
    },
    Person {
      name: "Uma",
      dates: said([("left", "before 2000"), ("back", "early March 2000")]),
      spells: [stay],
    },
  ]
  expect run([year_abroad], people) == classified("""
    Definitions
      a year abroad: at least 365 days in a row of 43,830 (1901-03-22 to 2021-03-21)

    Tess
      Dates
        left: 2015-04-01 to 2015-04-30
        back: 2015-11-01 to 2015-11-30
        left again: 2016-04-01 to 2016-04-30
        back again: 2016-11-15
      Answers
        a year abroad: no (199 to 243 days in a row)

    Uma
      Dates
        left: 1999-12-31 or earlier
        back: 2000-03-01 to 2000-03-10
      Answers
        a year abroad: uncertain (61 to 36,148 days in a row)
          Ask when "left" was
            if 1999-03-02 or earlier: yes
            if 1999-03-03 to 1999-03-11: uncertain
            if 1999-03-12 to 1999-12-31: no

    """)
}

test "a gap of one day joins two jobs" with scenarios {
  steady = definition("steady", "work", "last year", "most", in_a_row: true, gaps_up_to: "1 day")
  job = Spell { kind: "work", from: "hired", through: "quit" }
  people = [
    Person {
      name: "Vik",
      dates: said([
        ("hired", "2020-04-01"),
        ("quit", "2020-06-30"),
        ("rehired", "early July 2020"),
        ("retired", "2020-10-31"),
      ]),
      spells: [job, Spell { kind: "work", from: "rehired", through: "retired" }],
    },
    Person {
      name: "Wen",
      dates: said([("hired", "2015-01-05"), ("quit", "spring 2020")]),
      spells: [job],
    },
  ]
  expect run([steady], people) == classified("""
    Definitions
      steady: at least 184 days in a row of 366 (2020-01-01 to 2020-12-31), counting gaps of up to 1 day

    Vik
      Dates
        hired: 2020-04-01
        quit: 2020-06-30
        rehired: 2020-07-01 to 2020-07-10
        retired: 2020-10-31
      Answers
        steady: uncertain (114 to 214 days in a row)
          Ask when "rehired" was
            if 2020-07-01 to 2020-07-02: yes
            if 2020-07-03 to 2020-07-10: no

    Wen
      Dates
        hired: 2015-01-05
        quit: 2020-03-01 to 2020-05-31
      Answers
        steady: no (61 to 152 days in a row)

    """)
}

test "a gap that's not in days, or reaches an end of the calendar, is refused" with scenarios {
  (period, gap, reason) = each(
    ("past 12 months", "3 months", "isn't from 1 to 366 days"),
    ("0000-01-31 to 0000-12-31", "30 days", "reaches an end of the calendar"),
  )
  hana = absent("Hana", "2020-08-01", "2020-08-31")
  expect run([Definition { ..resident, period, gaps_up_to: gap }], [hana])
    == refused("file \"q\": definition \"resident\": the gap \"{gap}\" {reason}")
}

test "a count is said to be in a row, even if it's no days or one" with scenarios {
  stayed = definition("stayed", "home", "last year", "any", in_a_row: true)
  stay = Spell { kind: "home", from: "came", until: "left" }
  people = [
    Person {
      name: "Ed",
      dates: said([("came", "2020-05-04"), ("left", "2020-05-04")]),
      spells: [stay],
    },
    Person {
      name: "Flo",
      dates: said([("came", "2020-05-04"), ("left", "2020-05-05")]),
      spells: [stay],
    },
  ]
  expect run([stayed], people) == classified("""
    Definitions
      stayed: at least 1 day in a row of 366 (2020-01-01 to 2020-12-31)

    Ed
      Dates
        came: 2020-05-04
        left: 2020-05-04
      Answers
        stayed: no (0 days in a row)

    Flo
      Dates
        came: 2020-05-04
        left: 2020-05-05
      Answers
        stayed: yes (1 day in a row)

    """)
}
