import random
import server/scenarios { CommandResult, run_command, start_command, write_file }
import ./drawn_census { Person, Question }
import ./report_model

const demo_questionnaire: Str = embed "../demo/questionnaire.json"
const demo_histories: Str = embed "../demo/histories.json"
const demo_report: Str = embed "../demo/report.txt"

fn with_tool(scene: fn()) {
  scenarios.run(
    main,
    autostart: false,
    files: [("q", demo_questionnaire), ("h", demo_histories)],
    scene,
  )
}

// Returns what's printed after the definitions, for a history that's given on standard input.
fn report_on(history: Str, exit_code: Int) -> Text {
  ran = run_command("q -", input: "[{history}]")
  expect ran.exit_code == exit_code and ran.stderr == ""
  ran.stdout.cut_text("\n\n").1 else panic("a blank line follows the definitions")
}

// Replaces the demo's questionnaire. Each definition is a name, a kind, a period and a threshold.
fn write_questionnaire(definitions: [(Str, Str, Str, Str)]) {
  entries = definitions.map(((name, kind, period, threshold)) => """
    \{"name": "{name}", "counts": ["{kind}"], "period": "{period}", "threshold": "{threshold}"}
    """)
  start = `{"census_date": "2021-03-21", "kinds": ["work", "home"], "definitions": [`
  write_file("q", start + entries.join(", ") + "]}")
}

test "the demo" with scenarios {
  with_tool(() => {
    expect run_command("q h") == CommandResult { exit_code: 1, stdout: demo_report }
  })
}

// Runs the command with the questionnaire in the file q, and the histories on standard input.
pub fn run_files(questionnaire_json: Str, histories_json: Str) -> CommandResult {
  var ran = CommandResult {}
  scenarios.run(main, autostart: false, files: [("q", questionnaire_json)], () => {
    ran = run_command("q -", input: histories_json)
  })

  ran
}

test "from the two files to the report, it agrees with a model" (seed: u32) with scenarios {
  var rng = random.new(seed)
  var questions = ["c", "a", "b"].map(name => drawn_census.draw_question(edit rng, name))
  var people = ["Zoe", "Ana", "Max"].map(name => drawn_census.draw_person(edit rng, name))
  for at in 0..3 {
    renamed = Person { ..people[at], name: "asked before {at}" }
    people.push(drawn_census.draw_asked(edit rng, renamed))
  }

  histories = drawn_census.histories_json(people)

  // A question that's refused is drawn again, so that every seed gets as far as a report.
  for at in 0..questions.size {
    while report_model.refusal_of(questions[at]) is some(message) {
      expect run_files(drawn_census.questionnaire_json(questions), histories)
        == refused("file \"q\": {message}")
      questions[at] = drawn_census.draw_question(edit rng, questions[at].name)
    }
  }

  for at in 0..3 {
    renamed = Question { ..questions[at], name: "with settings {at}" }
    questions.push(drawn_census.draw_settings(edit rng, renamed))
  }

  ran = run_files(drawn_census.questionnaire_json(questions), histories)
  sections = ran.stdout.replace("\n\n", "\n|").split('|').list()
  expect ran.stderr == "" and sections.size == 1 + people.size
  expect sections[0] == report_model.definitions_text(questions)

  var exit_code = 0
  for at, person in people {
    if report_model.person_text(person, questions) is some(expected) {
      expect sections[at + 1] == expected
      continue
    }

    // Any one of a history's clashes may be reported.
    lines = sections[at + 1].lines()
    expect lines[0] == person.name
    expect lines[1] == "  Not classified, because these statements can't all be true"
    expect report_model.is_clash(person, lines[2..])
    exit_code = 1
  }

  expect ran.exit_code == exit_code
}

test "a reply to the follow-up question settles it" with scenarios {
  with_tool(() => {
    ben = `{"name": "Ben", "dates": {"moved": ["summer 2020", "before July 2020"]},`
      + `"spells": [{"kind": "living here", "from": "moved", "ongoing": true}]}`
    expect report_on(ben, 0) == """
      Ben
        Dates
          moved: 2020-06-01 to 2020-06-30
        Answers
          worked last week: no (0 days)
          here most of last year: yes (185 to 214 days)

      """
  })
}

test "a date may be after census day, unless that's ruled out" with scenarios {
  with_tool(() => {
    write_questionnaire([("here", "home", "census day", "all")])
    fay = `{"name": "Fay", "dates": {"moved": ["2021 or later"]},`
      + `"spells": [{"kind": "home", "from": "moved", "ongoing": true}]}`
    gus = `{"name": "Gus", "dates": {"moved": ["this year", "census day or earlier"]},`
      + `"spells": [{"kind": "home", "from": "moved", "ongoing": true}]}`
    expect report_on("{fay}, {gus}", 0) == """
      Fay
        Dates
          moved: 2021-01-01 or later
        Answers
          here: uncertain (0 to 1 days)
            Ask when "moved" was
              if 2021-01-01 to 2021-03-21: yes
              if 2021-03-22 or later: no

      Gus
        Dates
          moved: 2021-01-01 to 2021-03-21
        Answers
          here: yes (1 day)

      """
  })
}

test "one shift last week counts as 1 to 7 days" with scenarios {
  with_tool(() => {
    hal = `{"name": "Hal", "dates": {"began": ["last week"], "ended": ["last week"]},`
      + `"spells": [{"kind": "work", "from": "began", "through": "ended"}]}`
    expect report_on(hal, 0).contains("worked last week: yes (1 to 7 days)\n")
  })
}

test "the report says when one date won't be enough" with scenarios {
  with_tool(() => {
    eve = `{"name": "Eve", "dates": {"a": ["2020"], "b": ["2020"], "c": ["2020"], "d": ["2020"]},`
      + `"spells": [{"kind": "living here", "from": "a", "until": "b"},`
      + `{"kind": "living here", "from": "c", "until": "d"}]}`
    expect report_on(eve, 0).lines().last_items(2) == [
      "    here most of last year: uncertain (0 to 365 days)",
      `      Ask when "a" was, though it will take more than one date to settle this`,
    ]
  })
}

test "a spell that ends before it starts is a clash" with scenarios {
  with_tool(() => {
    dan = `{"name": "Dan", "dates": {"hired": ["2021"], "quit": ["before 2021"]},`
      + `"spells": [{"kind": "work", "from": "hired", "through": "quit"}]}`
    expect report_on(dan, 1) == """
      Dan
        Not classified, because these statements can't all be true
          "hired" was 2021 (2021-01-01 to 2021-12-31)
          "quit" was before 2021 (2020-12-31 or earlier)
          a spell of work ran from "hired" to "quit"

      """
  })
}

test "a name can't forge a line of the report" with scenarios {
  with_tool(() => {
    expect report_on(`{"name": "a\nb", "spells": []}`, 0).starts_with("a\u{FFFD}b\n  Answers\n")
  })
}

pub fn refused(message: Str) -> CommandResult {
  CommandResult { exit_code: 2, stderr: "refperiods: {message}\n" }
}

test "bad input is refused before anything is printed" with scenarios {
  with_tool(() => {
    expect run_command("x h") == refused(`"x": no such file or folder`)
    expect run_command("q x") == refused(`"x": no such file or folder`)
    expect run_command("h q").stderr.starts_with(`refperiods: file "h": `)
    expect run_command("q -", input: demo_histories.replace("autumn", "harvest")) == refused(
      `file "-": history "Chloe": date "moved": "harvest 2020" isn't a known date or period`
    )
    expect run_command("q").exit_code == 2
  })
}

// Runs the command on these definitions and histories, each of which is a JSON object.
fn run_census(definitions: [Text], people: [Text]) -> CommandResult {
  start = `{"census_date": "2021-03-21", "kinds": ["work", "training", "home", "abroad"],`
  write_file("q", start + `"definitions": [` + definitions.join(", ") + "]}")
  run_command("q -", input: "[" + people.join(", ") + "]")
}

fn expect_report(definitions: [Text], people: [Text], expected: Str) {
  expect run_census(definitions, people) == CommandResult { exit_code: 0, stdout: expected }
}

const resident_with_gaps: Text = `{"name": "resident", "counts": ["home"], "threshold": "all",`
  + `"period": "past 12 months", "in_a_row": true, "gaps_up_to": "30 days"}`

const worked_30_days: Text =
  `{"name": "worked 30 days", "counts": ["work"], "period": "last year", "threshold": "30 days"}`

// `asked` is the history's `already_asked`, as JSON.
fn interviewed(name: Str, fields: Str, asked: Str?) -> Text {
  list = asked else return "\{\"name\": \"{name}\", {fields}}"
  "\{\"name\": \"{name}\", {fields}, \"already_asked\": {list}}"
}

// `left` is all that was said of when the absence began, as JSON.
fn absence(left: Str) -> Text {
  `"dates": {"left": `
    + left
    + `, "back": ["early July 2020"]}, "order": [["left", "back"]],`
    + `"spells": [{"kind": "home", "always": true, "until": "left"},`
    + `{"kind": "home", "from": "back", "ongoing": true}]`
}

const three_jobs = `"dates": {"quit": ["January 2020 to March 2020"],`
  + `"picking began": ["August 2020"], "picking ended": ["2020-09-10"],`
  + `"hired": ["November 2020 to December 2020"]},`
  + `"spells": [{"kind": "work", "always": true, "through": "quit"},`
  + `{"kind": "work", "from": "picking began", "through": "picking ended"},`
  + `{"kind": "work", "from": "hired", "ongoing": true}]`

test "someone who can't say when they left is asked when they came back" with scenarios {
  away = absence(`["June 2020"]`)
  people = [interviewed("Ana", away, none), interviewed("Ben", away, `["left"]`)]
  expected = """
    Definitions
      resident: at least 365 days in a row of 365 (2020-03-22 to 2021-03-21), counting gaps of up to 30 days

    Ana
      Dates
        left: 2020-06-01 to 2020-06-30
        back: 2020-07-01 to 2020-07-10
      Answers
        resident: uncertain (255 to 365 days in a row)
          Ask when "left" was
            if 2020-06-01 to 2020-06-09: uncertain
            if 2020-06-10 to 2020-06-30: yes

    Ben
      Dates
        left: 2020-06-01 to 2020-06-30
        back: 2020-07-01 to 2020-07-10
      Answers
        resident: uncertain (255 to 365 days in a row)
          Ask when "back" was
            if 2020-07-01: yes
            if 2020-07-02 to 2020-07-10: uncertain

    """
  with_tool(() => expect_report([resident_with_gaps], people, expected))
}

test "each date that's been asked about gives way, in whatever order they're listed"
    with scenarios {
  people = [
    interviewed("Cy", three_jobs, `["quit"]`),
    interviewed("Di", three_jobs, `["quit", "hired"]`),
    interviewed("Ed", three_jobs, `["hired", "quit"]`),
  ]
  expected = """
    Definitions
      worked 30 days: at least 30 days of 366 (2020-01-01 to 2020-12-31)

    Cy
      Dates
        quit: 2020-01-01 to 2020-03-31
        picking began: 2020-08-01 to 2020-08-31
        picking ended: 2020-09-10
        hired: 2020-11-01 to 2020-12-31
      Answers
        worked 30 days: uncertain (13 to 193 days)
          Ask when "hired" was
            if 2020-11-01 to 2020-12-14: yes
            if 2020-12-15 to 2020-12-31: uncertain

    Di
      Dates
        quit: 2020-01-01 to 2020-03-31
        picking began: 2020-08-01 to 2020-08-31
        picking ended: 2020-09-10
        hired: 2020-11-01 to 2020-12-31
      Answers
        worked 30 days: uncertain (13 to 193 days)
          Ask when "picking began" was
            if 2020-08-01 to 2020-08-14: yes
            if 2020-08-15 to 2020-08-31: uncertain

    Ed
      Dates
        quit: 2020-01-01 to 2020-03-31
        picking began: 2020-08-01 to 2020-08-31
        picking ended: 2020-09-10
        hired: 2020-11-01 to 2020-12-31
      Answers
        worked 30 days: uncertain (13 to 193 days)
          Ask when "picking began" was
            if 2020-08-01 to 2020-08-14: yes
            if 2020-08-15 to 2020-08-31: uncertain

    """
  with_tool(() => expect_report([worked_30_days], people, expected))
}

test "a list without the best date changes nothing" with scenarios {
  people = [
    interviewed("Flo", three_jobs, "[]"),
    interviewed("Gus", three_jobs, `["hired", "picking ended"]`),
  ]
  expected = """
    Definitions
      worked 30 days: at least 30 days of 366 (2020-01-01 to 2020-12-31)

    Flo
      Dates
        quit: 2020-01-01 to 2020-03-31
        picking began: 2020-08-01 to 2020-08-31
        picking ended: 2020-09-10
        hired: 2020-11-01 to 2020-12-31
      Answers
        worked 30 days: uncertain (13 to 193 days)
          Ask when "quit" was
            if 2020-01-01 to 2020-01-17: uncertain
            if 2020-01-18 to 2020-03-31: yes

    Gus
      Dates
        quit: 2020-01-01 to 2020-03-31
        picking began: 2020-08-01 to 2020-08-31
        picking ended: 2020-09-10
        hired: 2020-11-01 to 2020-12-31
      Answers
        worked 30 days: uncertain (13 to 193 days)
          Ask when "quit" was
            if 2020-01-01 to 2020-01-17: uncertain
            if 2020-01-18 to 2020-03-31: yes

    """
  with_tool(() => expect_report([worked_30_days], people, expected))
}

test "a date gives way for every definition, and its reply still counts" with scenarios {
  definitions: List<Text> = [
    resident_with_gaps,
    `{"name": "here 332 days", "counts": ["home"], "period": "last year", "threshold": "332 days"}`,
    `{"name": "here 362 days", "counts": ["home"], "period": "last year", "threshold": "362 days"}`,
  ]
  hal = interviewed("Hal", absence(`["mid 2020", "June 2020"]`), `["left"]`)
  expected = """
    Definitions
      resident: at least 365 days in a row of 365 (2020-03-22 to 2021-03-21), counting gaps of up to 30 days
      here 332 days: at least 332 days of 366 (2020-01-01 to 2020-12-31)
      here 362 days: at least 362 days of 366 (2020-01-01 to 2020-12-31)

    Hal
      Dates
        left: 2020-06-01 to 2020-06-30
        back: 2020-07-01 to 2020-07-10
      Answers
        resident: uncertain (255 to 365 days in a row)
          Ask when "back" was
            if 2020-07-01: yes
            if 2020-07-02 to 2020-07-10: uncertain
        here 332 days: uncertain (327 to 365 days)
          Ask when "back" was
            if 2020-07-01 to 2020-07-05: yes
            if 2020-07-06 to 2020-07-10: uncertain
        here 362 days: uncertain (327 to 365 days)
          Ask when "back" was
            if 2020-07-01 to 2020-07-04: uncertain
            if 2020-07-05 to 2020-07-10: no

    """
  with_tool(() => expect_report(definitions, [hal], expected))
}

test "the report doesn't say that one date won't do, if one that was asked about would"
    with scenarios {
  job = `"dates": {"hired": ["2020"], "quit": ["December 2020"]},`
    + `"spells": [{"kind": "work", "from": "hired", "through": "quit"}]`
  with_tool(() => {
    ran = run_census([worked_30_days], [interviewed("Lou", job, `["hired"]`)])
    expect ran.stdout.lines().last_items(3) == [
      "    worked 30 days: uncertain (1 to 366 days)",
      `      Ask when "quit" was`,
      "        if 2020-12-01 to 2020-12-31: uncertain",
    ]
  })
}

test "a date that's been asked about is asked about again, and the report says so" with scenarios {
  away = absence(`["June 2020"]`)
  people = [interviewed("Flo", away, `["back", "left"]`), interviewed("Gus", away, `["left"]`)]
  expected = """
    Definitions
      resident: at least 365 days in a row of 365 (2020-03-22 to 2021-03-21), counting gaps of up to 30 days

    Flo
      Dates
        left: 2020-06-01 to 2020-06-30
        back: 2020-07-01 to 2020-07-10
      Answers
        resident: uncertain (255 to 365 days in a row)
          Ask again when "left" was
            if 2020-06-01 to 2020-06-09: uncertain
            if 2020-06-10 to 2020-06-30: yes

    Gus
      Dates
        left: 2020-06-01 to 2020-06-30
        back: 2020-07-01 to 2020-07-10
      Answers
        resident: uncertain (255 to 365 days in a row)
          Ask when "back" was
            if 2020-07-01: yes
            if 2020-07-02 to 2020-07-10: uncertain

    """
  with_tool(() => expect_report([resident_with_gaps], people, expected))
}

test "one definition's question may be a repeat, while another's is new" with scenarios {
  definitions: List<Text> = [
    `{"name": "here most", "counts": ["home"], "period": "last year", "threshold": "most"}`,
    `{"name": "worked most", "counts": ["work"], "period": "last year", "threshold": "most"}`,
  ]
  newcomer = `"dates": {"moved": ["summer 2020"], "hired": ["summer 2020"]},`
    + `"spells": [{"kind": "home", "from": "moved", "ongoing": true},`
    + `{"kind": "work", "from": "hired", "ongoing": true}]`
  expected = """
    Definitions
      here most: at least 184 days of 366 (2020-01-01 to 2020-12-31)
      worked most: at least 184 days of 366 (2020-01-01 to 2020-12-31)

    Hal
      Dates
        moved: 2020-06-01 to 2020-08-31
        hired: 2020-06-01 to 2020-08-31
      Answers
        here most: uncertain (123 to 214 days)
          Ask again when "moved" was
            if 2020-06-01 to 2020-07-01: yes
            if 2020-07-02 to 2020-08-31: no
        worked most: uncertain (123 to 214 days)
          Ask when "hired" was
            if 2020-06-01 to 2020-07-01: yes
            if 2020-07-02 to 2020-08-31: no

    """
  with_tool(() => expect_report(definitions, [interviewed("Hal", newcomer, `["moved"]`)], expected))
}

// It takes what was said of each date, in their order.
fn two_jobs(hired_1: Str, quit_1: Str, hired_2: Str, quit_2: Str) -> Text {
  """
    "dates": \{"hired 1": ["{hired_1}"], "quit 1": ["{quit_1}"],
      "hired 2": ["{hired_2}"], "quit 2": ["{quit_2}"]},
    "order": [["hired 1", "quit 1", "hired 2", "quit 2"]],
    "spells": [\{"kind": "work", "from": "hired 1", "through": "quit 1"},
      \{"kind": "work", "from": "hired 2", "through": "quit 2"}]
    """
}

test "a repeated question may also take more than one date" with scenarios {
  definition: Text = `{"name": "worked 122 days", "counts": ["work"], "period": "last year", "threshold": "122 days"}`
  jobs = two_jobs("January 2020", "March 2020", "June 2020", "August 2020")
  ida = interviewed("Ida", jobs, `["hired 1", "quit 1", "hired 2", "quit 2"]`)
  expected = """
    Definitions
      worked 122 days: at least 122 days of 366 (2020-01-01 to 2020-12-31)

    Ida
      Dates
        hired 1: 2020-01-01 to 2020-01-31
        quit 1: 2020-03-01 to 2020-03-31
        hired 2: 2020-06-01 to 2020-06-30
        quit 2: 2020-08-01 to 2020-08-31
      Answers
        worked 122 days: uncertain (64 to 183 days)
          Ask again when "hired 1" was, though it will take more than one date to settle this

    """
  with_tool(() => expect_report([definition], [ida], expected))
}

test "a date is asked about if it decides whether two jobs make one run" with scenarios {
  steady_work = `{"name": "steady work", "counts": ["work"], "period": "last year",`
    + `"threshold": "most", "in_a_row": true`
  cy_jobs = two_jobs("January 2020", "April 2020", "mid 2020", "2020")
  cy = interviewed("Cy", cy_jobs, `["hired 1", "hired 2", "quit 2"]`)
  di_jobs = two_jobs("early 2020", "mid 2020", "August 2020", "September 2020")
  di = interviewed("Di", di_jobs, `["quit 1", "hired 1", "quit 2"]`)
  with_tool(() => {
    with_gaps = steady_work + `, "gaps_up_to": "30 days"}`
    expect run_census([with_gaps], [cy]).stdout.lines().last_items(3) == [
      "    steady work: uncertain (62 to 366 days in a row)",
      `      Ask when "quit 1" was`,
      "        if 2020-04-01 to 2020-04-30: uncertain",
    ]

    expect run_census([steady_work + "}"], [di]).stdout.lines().last_items(3) == [
      "    steady work: uncertain (2 to 274 days in a row)",
      `      Ask when "hired 2" was`,
      "        if 2020-08-01 to 2020-08-31: uncertain",
    ]
  })
}

test "a date is asked about if it decides whether an absence is short" with scenarios {
  definition = `{"name": "here 270 days", "counts": ["home"], "period": "last year",`
    + `"threshold": "270 days", "in_a_row": true, "gaps_up_to": "30 days"}`
  absences = `"dates": {"left 1": ["January 2020"], "back 1": ["2020"], "left 2": ["2020"],`
    + `"back 2": ["late October 2020"]}, "order": [["left 1", "back 1", "left 2", "back 2"]],`
    + `"spells": [{"kind": "home", "always": true, "until": "left 1"},`
    + `{"kind": "home", "from": "back 1", "until": "left 2"},`
    + `{"kind": "home", "from": "back 2", "ongoing": true}]`
  ed = interviewed("Ed", absences, `["left 2", "back 1", "back 2"]`)
  with_tool(() => {
    expect run_census([definition], [ed]).stdout.lines().last_items(3) == [
      "    here 270 days: uncertain (62 to 366 days in a row)",
      `      Ask when "left 1" was`,
      "        if 2020-01-01 to 2020-01-31: uncertain",
    ]
  })
}

test "dates that have been asked about still clash" with scenarios {
  ida = interviewed("Ida", absence(`["August 2020"]`), `["left", "back"]`)
  expected = """
    Definitions
      resident: at least 365 days in a row of 365 (2020-03-22 to 2021-03-21), counting gaps of up to 30 days

    Ida
      Not classified, because these statements can't all be true
        "left" was August 2020 (2020-08-01 to 2020-08-31)
        "back" was early July 2020 (2020-07-01 to 2020-07-10)
        "left" came before "back"

    """
  with_tool(() => {
    expect run_census([resident_with_gaps], [ida])
      == CommandResult { exit_code: 1, stdout: expected }
  })
}

test "an unknown or repeated name in already_asked is refused" with scenarios {
  (name, asked, reason) = each(
    ("Jo", `["bak"]`, `"bak" isn't listed under dates`),
    ("Kit", `["back", "left", "back"]`, `"back" is in already_asked more than once`),
  )
  with_tool(() => {
    expect run_census([resident_with_gaps], [interviewed(name, absence(`["June 2020"]`), asked)])
      == refused("file \"-\": history \"{name}\": {reason}")
  })
}

test "a closed pipe ends it quietly, but not with success" with scenarios {
  with_tool(() => {
    running = start_command("q -", has_piped_output: true)
    running.close_output()
    running.type_text(demo_histories)
    running.close_input()
    expect running.wait_for_exit(10s) == 141
    expect running.stderr() == ""
  })
}

test "a damaged history is refused or reported, with no panic" (position: u16, digit: u8) {
  var source = copy demo_histories.bytes
  source[Int(position) % source.size] = '0' + digit % 10
  census = questionnaire.parse(demo_questionnaire)
  people = respondents.parse(source, census) catch _ { return }
  for person in people {
    assessed = assess(person.history, census.definitions)
    expect report.of_assessment(person, census.definitions, assessed).starts_with(person.name)
  }
}
