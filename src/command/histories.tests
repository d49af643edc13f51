// What a history's dates and spells mean, and when they clash.
import server/scenarios
import ../main { refused }
import ./harness { Person, classified, definition, last_lines, run, with_a_clash, without_heading }
import ./samples { newcomer, work_and_home, worker }

test "a date may be after census day, unless that's ruled out" with scenarios {
  here = definition("here", "home", "census day", "all")
  people = [
    newcomer("Fay", ["2021 or later"]),
    newcomer("Gus", ["this year", "census day or earlier"]),
  ]
  expect without_heading(run([here], people)) == classified("""
    Fay
      Dates
        moved: 2021-01-01 or later
      Answers
        here: uncertain (0 to 1 days)
          Ask when "moved" was
            if 2021-01-01 to 2021-03-21: yes
            if 2021-03-22 or later: no

    Gus
      Dates
        moved: 2021-01-01 to 2021-03-21
      Answers
        here: yes (1 day)

    """)
}

test "one shift last week counts as 1 to 7 days" with scenarios {
  ran = run(work_and_home, [worker("Hal", "last week", "last week")])
  expect last_lines(ran, 2)[0] == "    worked last week: yes (1 to 7 days)"
}

test "a spell that ends before it starts is a clash" with scenarios {
  dan = worker("Dan", "2021", "before 2021")
  expect without_heading(run(work_and_home, [dan])) == with_a_clash("""
    Dan
      Not classified, because these statements can't all be true
        "hired" was 2021 (2021-01-01 to 2021-12-31)
        "quit" was before 2021 (2020-12-31 or earlier)
        a spell of work ran from "hired" to "quit"

    """)
}

test "a name can't forge a line of the report" with scenarios {
  ran = without_heading(run(work_and_home, [Person { name: "a\nb", spells: [] }]))
  expect ran.exit_code == 0 and ran.stderr == ""
  expect ran.stdout.starts_with("a\u{FFFD}b\n  Answers\n")
}

test "a circle is a clash, even if its events could share a day" with scenarios {
  cy = Person { ..worker("Cy", "2020-05-04", "2020-05-04"), order: [["quit", "hired"]] }
  di = worker("Di", "2020-05-04", "2020-05-04")
  expect run([definition("worked", "work", "last year", "any")], [cy, di]) == with_a_clash("""
    Definitions
      worked: at least 1 day of 366 (2020-01-01 to 2020-12-31)

    Cy
      Not classified, because these statements can't all be true
        "quit" came before "hired"
        a spell of work ran from "hired" to "quit"

    Di
      Dates
        hired: 2020-05-04
        quit: 2020-05-04
      Answers
        worked: yes (1 day)

    """)
}

test "a winter with one year is refused, and no earlier history is reported" with scenarios {
  people = [newcomer("Lou", ["spring 2020"]), newcomer("Max", ["winter 2020"])]
  expect run([definition("here most", "home", "last year", "most")], people) == refused(
    `file "-": history "Max": date "moved": "winter 2020" `
      + "runs over a new year, so it needs both years, as in 2020/21"
  )
}
