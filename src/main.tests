// Tests of the command as a whole. Those of one subject are in command/.
import random
import server/scenarios { CommandResult, run_command, start_command }
import ./drawn_census { Person, Question }
import ./report_model

const demo_questionnaire: Str = embed "../demo/questionnaire.json"
const demo_histories: Str = embed "../demo/histories.json"
const demo_report: Str = embed "../demo/report.txt"

// The demo's questionnaire is in the file q, and its histories in h.
fn with_demo_files(scene: fn()) {
  scenarios.run(
    main,
    autostart: false,
    files: [("q", demo_questionnaire), ("h", demo_histories)],
    scene,
  )
}

// Runs the command with the questionnaire in the file q, and the histories on standard input.
pub fn run_files(questionnaire_json: Str, histories_json: Str) -> CommandResult {
  var ran = CommandResult {}
  scenarios.run(main, autostart: false, files: [("q", questionnaire_json)], () => {
    ran = run_command("q -", input: histories_json)
  })

  ran
}

pub fn refused(message: Str) -> CommandResult {
  CommandResult { exit_code: 2, stderr: "refperiods: {message}\n" }
}

test "the demo" with scenarios {
  with_demo_files(() => {
    expect run_command("q h") == CommandResult { exit_code: 1, stdout: demo_report }
  })
}

test "from the two files to the report, it agrees with a model" (seed: u32) with scenarios {
  var rng = random.new(seed)
  var questions = ["c", "a", "b"].map(name => drawn_census.draw_question(edit rng, name))
  var people = ["Zoe", "Ana", "Max"].map(name => drawn_census.draw_person(edit rng, name))
  for at in 0..3 {
    renamed = Person { ..people[at], name: "asked before {at}" }
    people.push(drawn_census.draw_asked(edit rng, renamed))
  }

  histories = drawn_census.histories_json(people)

  // A question that's refused is drawn again, so that every seed gets as far as a report.
  for at in 0..questions.size {
    while report_model.refusal_of(questions[at]) is some(message) {
      expect run_files(drawn_census.questionnaire_json(questions), histories)
        == refused("file \"q\": {message}")
      questions[at] = drawn_census.draw_question(edit rng, questions[at].name)
    }
  }

  for at in 0..3 {
    renamed = Question { ..questions[at], name: "with settings {at}" }
    questions.push(drawn_census.draw_settings(edit rng, renamed))
  }

  ran = run_files(drawn_census.questionnaire_json(questions), histories)
  sections = ran.stdout.replace("\n\n", "\n|").split('|').list()
  expect ran.stderr == "" and sections.size == 1 + people.size
  expect sections[0] == report_model.definitions_text(questions)

  var exit_code = 0
  for at, person in people {
    if report_model.person_text(person, questions) is some(expected) {
      expect sections[at + 1] == expected
      continue
    }

    // Any one of a history's clashes may be reported.
    lines = sections[at + 1].lines()
    expect lines[0] == person.name
    expect lines[1] == "  Not classified, because these statements can't all be true"
    expect report_model.is_clash(person, lines[2..])
    exit_code = 1
  }

  expect ran.exit_code == exit_code
}

test "bad input is refused before anything is printed" with scenarios {
  with_demo_files(() => {
    expect run_command("x h") == refused(`"x": no such file or folder`)
    expect run_command("q x") == refused(`"x": no such file or folder`)
    expect run_command("h q").stderr.starts_with(`refperiods: file "h": `)
    expect run_command("q -", input: demo_histories.replace("autumn", "harvest")) == refused(
      `file "-": history "Chloe": date "moved": "harvest 2020" isn't a known date or period`
    )
    expect run_command("q").exit_code == 2
  })
}

test "a closed pipe ends it quietly, but not with success" with scenarios {
  with_demo_files(() => {
    running = start_command("q -", has_piped_output: true)
    running.close_output()
    running.type_text(demo_histories)
    running.close_input()
    expect running.wait_for_exit(10s) == 141
    expect running.stderr() == ""
  })
}

test "a damaged history is refused or reported, with no panic" (position: u16, digit: u8) {
  var source = copy demo_histories.bytes
  source[Int(position) % source.size] = '0' + digit % 10
  census = questionnaire.parse(demo_questionnaire)
  people = respondents.parse(source, census) catch _ { return }
  for person in people {
    assessed = assess(person.history, census.definitions)
    expect report.of_assessment(person, census.definitions, assessed).starts_with(person.name)
  }
}
