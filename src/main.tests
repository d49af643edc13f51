import random
import server/scenarios { CommandResult, run_command, start_command, write_file }
import ./drawn_census { Person, Question }
import ./report_model

const demo_questionnaire: Str = embed "../demo/questionnaire.json"
const demo_histories: Str = embed "../demo/histories.json"
const demo_report: Str = embed "../demo/report.txt"

fn with_tool(scene: fn()) {
  scenarios.run(
    main,
    autostart: false,
    files: [("q", demo_questionnaire), ("h", demo_histories)],
    scene,
  )
}

// Returns what's printed after the definitions, for a history that's given on standard input.
fn report_on(history: Str, exit_code: Int) -> Text {
  ran = run_command("q -", input: "[{history}]")
  expect ran.exit_code == exit_code and ran.stderr == ""
  ran.stdout.cut_text("\n\n").1 else panic("a blank line follows the definitions")
}

// Replaces the demo's questionnaire. Each definition is a name, a kind, a period and a threshold.
fn write_questionnaire(definitions: [(Str, Str, Str, Str)]) {
  entries = definitions.map(((name, kind, period, threshold)) => """
    \{"name": "{name}", "counts": ["{kind}"], "period": "{period}", "threshold": "{threshold}"}
    """)
  start = `{"census_date": "2021-03-21", "kinds": ["work", "home"], "definitions": [`
  write_file("q", start + entries.join(", ") + "]}")
}

test "the demo" with scenarios {
  with_tool(() => {
    expect run_command("q h") == CommandResult { exit_code: 1, stdout: demo_report }
  })
}

// Runs the command with the questionnaire in the file q, and the histories on standard input.
pub fn run_files(questionnaire_json: Str, histories_json: Str) -> CommandResult {
  var ran = CommandResult {}
  scenarios.run(main, autostart: false, files: [("q", questionnaire_json)], () => {
    ran = run_command("q -", input: histories_json)
  })

  ran
}

test "from the two files to the report, it agrees with a model" (seed: u32) with scenarios {
  var rng = random.new(seed)
  var questions = ["c", "a", "b"].map(name => drawn_census.draw_question(edit rng, name))
  var people = ["Zoe", "Ana", "Max"].map(name => drawn_census.draw_person(edit rng, name))
  for at in 0..3 {
    renamed = Person { ..people[at], name: "asked before {at}" }
    people.push(drawn_census.draw_asked(edit rng, renamed))
  }

  histories = drawn_census.histories_json(people)

  // A question that's refused is drawn again, so that every seed gets as far as a report.
  for at in 0..questions.size {
    while report_model.refusal_of(questions[at]) is some(message) {
      expect run_files(drawn_census.questionnaire_json(questions), histories)
        == refused("file \"q\": {message}")
      questions[at] = drawn_census.draw_question(edit rng, questions[at].name)
    }
  }

  for at in 0..3 {
    renamed = Question { ..questions[at], name: "with settings {at}" }
    questions.push(drawn_census.draw_settings(edit rng, renamed))
  }

  ran = run_files(drawn_census.questionnaire_json(questions), histories)
  sections = ran.stdout.replace("\n\n", "\n|").split('|').list()
  expect ran.stderr == "" and sections.size == 1 + people.size
  expect sections[0] == report_model.definitions_text(questions)

  var exit_code = 0
  for at, person in people {
    if report_model.person_text(person, questions) is some(expected) {
      expect sections[at + 1] == expected
      continue
    }

    // Any one of a history's clashes may be reported.
    lines = sections[at + 1].lines()
    expect lines[0] == person.name
    expect lines[1] == "  Not classified, because these statements can't all be true"
    expect report_model.is_clash(person, lines[2..])
    exit_code = 1
  }

  expect ran.exit_code == exit_code
}

test "a reply to the follow-up question settles it" with scenarios {
  with_tool(() => {
    ben = `{"name": "Ben", "dates": {"moved": ["summer 2020", "before July 2020"]},`
      + `"spells": [{"kind": "living here", "from": "moved", "ongoing": true}]}`
    expect report_on(ben, 0) == """
      Ben
        Dates
          moved: 2020-06-01 to 2020-06-30
        Answers
          worked last week: no (0 days)
          here most of last year: yes (185 to 214 days)

      """
  })
}

test "a date may be after census day, unless that's ruled out" with scenarios {
  with_tool(() => {
    write_questionnaire([("here", "home", "census day", "all")])
    fay = `{"name": "Fay", "dates": {"moved": ["2021 or later"]},`
      + `"spells": [{"kind": "home", "from": "moved", "ongoing": true}]}`
    gus = `{"name": "Gus", "dates": {"moved": ["this year", "census day or earlier"]},`
      + `"spells": [{"kind": "home", "from": "moved", "ongoing": true}]}`
    expect report_on("{fay}, {gus}", 0) == """
      Fay
        Dates
          moved: 2021-01-01 or later
        Answers
          here: uncertain (0 to 1 days)
            Ask when "moved" was
              if 2021-01-01 to 2021-03-21: yes
              if 2021-03-22 or later: no

      Gus
        Dates
          moved: 2021-01-01 to 2021-03-21
        Answers
          here: yes (1 day)

      """
  })
}

test "one shift last week counts as 1 to 7 days" with scenarios {
  with_tool(() => {
    hal = `{"name": "Hal", "dates": {"began": ["last week"], "ended": ["last week"]},`
      + `"spells": [{"kind": "work", "from": "began", "through": "ended"}]}`
    expect report_on(hal, 0).contains("worked last week: yes (1 to 7 days)\n")
  })
}

test "the report says when one date won't be enough" with scenarios {
  with_tool(() => {
    eve = `{"name": "Eve", "dates": {"a": ["2020"], "b": ["2020"], "c": ["2020"], "d": ["2020"]},`
      + `"spells": [{"kind": "living here", "from": "a", "until": "b"},`
      + `{"kind": "living here", "from": "c", "until": "d"}]}`
    expect report_on(eve, 0).lines().last_items(2) == [
      "    here most of last year: uncertain (0 to 365 days)",
      `      Ask when "a" was, though it will take more than one date to settle this`,
    ]
  })
}

test "a spell that ends before it starts is a clash" with scenarios {
  with_tool(() => {
    dan = `{"name": "Dan", "dates": {"hired": ["2021"], "quit": ["before 2021"]},`
      + `"spells": [{"kind": "work", "from": "hired", "through": "quit"}]}`
    expect report_on(dan, 1) == """
      Dan
        Not classified, because these statements can't all be true
          "hired" was 2021 (2021-01-01 to 2021-12-31)
          "quit" was before 2021 (2020-12-31 or earlier)
          a spell of work ran from "hired" to "quit"

      """
  })
}

test "a name can't forge a line of the report" with scenarios {
  with_tool(() => {
    expect report_on(`{"name": "a\nb", "spells": []}`, 0).starts_with("a\u{FFFD}b\n  Answers\n")
  })
}

pub fn refused(message: Str) -> CommandResult {
  CommandResult { exit_code: 2, stderr: "refperiods: {message}\n" }
}

test "bad input is refused before anything is printed" with scenarios {
  with_tool(() => {
    expect run_command("x h") == refused(`"x": no such file or folder`)
    expect run_command("q x") == refused(`"x": no such file or folder`)
    expect run_command("h q").stderr.starts_with(`refperiods: file "h": `)
    expect run_command("q -", input: demo_histories.replace("autumn", "harvest")) == refused(
      `file "-": history "Chloe": date "moved": "harvest 2020" isn't a known date or period`
    )
    expect run_command("q").exit_code == 2
  })
}

test "a closed pipe ends it quietly, but not with success" with scenarios {
  with_tool(() => {
    running = start_command("q -", has_piped_output: true)
    running.close_output()
    running.type_text(demo_histories)
    running.close_input()
    expect running.wait_for_exit(10s) == 141
    expect running.stderr() == ""
  })
}

test "a damaged history is refused or reported, with no panic" (position: u16, digit: u8) {
  var source = copy demo_histories.bytes
  source[Int(position) % source.size] = '0' + digit % 10
  census = questionnaire.parse(demo_questionnaire)
  people = respondents.parse(source, census) catch _ { return }
  for person in people {
    assessed = assess(person.history, census.definitions)
    expect report.of_assessment(person, census.definitions, assessed).starts_with(person.name)
  }
}
