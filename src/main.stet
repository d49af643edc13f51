// refperiods QUESTIONNAIRE HISTORIES
import cli
import io
import system
import ./assessment { assess }
import ./definition { Definition }
import ./input { InvalidInput }
import ./questionnaire
import ./report
import ./respondents { Respondent }

// Says whether histories with vague dates meet a census's time thresholds.
data Options {
  questionnaire: cli.File,    // the census date and the definitions, as JSON
  histories: cli.FileOrDash,  // the histories as JSON, or - for standard input
}

Options is cli.Cli { questionnaire as "QUESTIONNAIRE", histories as "HISTORIES" }

const exit_contradiction: u8 = 1
const exit_bad_input: u8 = 2
const exit_lost_output: u8 = 3

fn read_inputs(options: Options) -> (List<Definition>, List<Respondent>) {
  census = questionnaire.parse(io.read(options.questionnaire.path())) catch InvalidInput(e) {
    fail e.inside("file", "{options.questionnaire.text()}")
  }

  source = io.reader_or_stdin(options.histories.path()).read_all()
  people = respondents.parse(source, census) catch e {
    fail e.inside("file", "{options.histories.text()}")
  }

  (census.definitions, people)
}

// Returns how many of the histories contradict themselves.
fn print_report(definitions: [Definition], people: [Respondent]) -> Int {
  var contradictions = 0
  io.with_stdout(add => {
    add(report.of_definitions(definitions))
    for person in people {
      assessed = assess(person.history, definitions)
      if assessed is :contradictory(_) { contradictions += 1 }
      add("\n" + report.of_assessment(person, definitions, assessed))
    }
  })

  contradictions
}

fn main() -> u8 {
  options = cli.read<Options>("refperiods") catch e { return cli.report(e) }
  (definitions, people) = read_inputs(options) catch e {
    return match e {
      InvalidInput(invalid) =>
        io.report(exit_bad_input, "refperiods: {system.unquoted_line(invalid.message)}")
      io.Error(reason) => io.report(exit_bad_input, "refperiods: {reason}")
    }
  }

  contradictions = print_report(definitions, people) catch e {
    return io.report(exit_lost_output, "refperiods: output was lost: {e}")
  }

  if contradictions > 0 { exit_contradiction } else { 0 }
}
