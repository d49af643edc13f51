// The tests in this folder run the whole command, and have a file for each subject. These records
// have the fields of its two JSON files, and a field that's none is left out.
import json { Json }
import server/scenarios { CommandResult }
import ../main { run_files }

pub data Questionnaire {
  census_date: Text = "2021-03-21",
  week_starts: Text? = none,
  seasons: List<Season>? = none,
  kinds: List<Text> = ["work", "training", "home", "abroad"],
  definitions: List<Definition> = [],
}

pub data Season { name: Text, first_month: Int, last_month: Int }

pub data Definition {
  name: Text,
  counts: List<Text>,
  period: Text,
  threshold: Text,
  in_a_row: Bool? = none,
  gaps_up_to: Text? = none,
}

pub data Person {
  name: Text,
  dates: Map<Text, List<Text>>? = none,
  order: List<List<Text>>? = none,
  spells: List<Spell>,
  already_asked: List<Text>? = none,
}

pub data Spell {
  kind: Text,
  from: Text? = none,
  always: Bool? = none,
  through: Text? = none,
  until: Text? = none,
  ongoing: Bool? = none,
}

Questionnaire is Json
Person is Json

pub fn definition(
  name: Str,
  kind: Str,
  period: Str,
  threshold: Str,
  in_a_row: Bool? = none,
  gaps_up_to: Text? = none,
) -> Definition {
  Definition { name, counts: [kind], period, threshold, in_a_row, gaps_up_to }
}

// Each pair is an event and a phrase. An event is named again for each thing that was said of it.
pub fn said(pairs: [(Str, Str)]) -> Map<Text, List<Text>> {
  var dates = Map<Text, List<Text>>()
  for (event, phrase) in pairs { dates.get_or_insert(event, []).push(phrase) }
  dates
}

pub fn Person.asked(self, events: [Text]) -> Person {
  Person { ..self, already_asked: copy events }
}

// `census` is the rest of the questionnaire.
pub fn run(
  definitions: [Definition],
  people: [Person],
  census: Questionnaire = Questionnaire {},
) -> CommandResult {
  questionnaire = Questionnaire { ..census, definitions: copy definitions }
  run_files(json.encode(questionnaire), json.encode(copy people))
}

pub fn classified(report: Str) -> CommandResult { CommandResult { exit_code: 0, stdout: report } }

pub fn with_a_clash(report: Str) -> CommandResult { CommandResult { exit_code: 1, stdout: report } }

// Leaves out the definitions that a report begins with.
pub fn without_heading(ran: CommandResult) -> CommandResult {
  rest = ran.stdout.cut_text("\n\n").1 else panic("a blank line follows the definitions")
  CommandResult { ..ran, stdout: rest }
}

// Returns the end of a report in which every history is classified.
pub fn last_lines(ran: CommandResult, count: Size) -> List<Text> {
  expect ran.exit_code == 0 and ran.stderr == ""
  ran.stdout.lines().last_items(count).map(line => "{line}")
}
