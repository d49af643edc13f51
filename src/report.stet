// Words definitions and assessments for the questionnaire team.
import printf
import ./assessment { Assessment, Classification, Finding }
import ./definition { DayRange, Definition }
import ./history { History, Statement }
import ./ordering { Event }
import ./respondents { Respondent }

pub fn of_definitions(definitions: [Definition]) -> Text {
  joined(section("Definitions", definitions.map(definition => definition_line(definition))))
}

fn definition_line(definition: Definition) -> Text {
  needed = with_manner(definition.days_needed.with_noun("day"), definition)
  period = "{definition.period.size().with_commas()} ({definition.period.describe()})"
  line = "{definition.name}: at least {needed} of {period}"
  if definition.gaps_up_to == 0 { return line }
  "{line}, counting gaps of up to {definition.gaps_up_to.with_noun("day")}"
}

fn with_manner(days: Str, definition: Definition) -> Text {
  if definition.in_a_row { "{days} in a row" } else { days }
}

// The assessment has to be of this respondent's history, against these definitions.
pub fn of_assessment(
  respondent: Respondent,
  definitions: [Definition],
  assessed: Assessment,
) -> Text {
  joined(section(respondent.name, match assessed {
    :classified(found) => classification_lines(found, respondent.history, definitions)
    :contradictory(clash) => clash_lines(clash)
  }))
}

fn classification_lines(
  found: Classification,
  history: History,
  definitions: [Definition],
) -> List<Text> {
  var dates = List<Text>(), answers = List<Text>()
  for event, window in found.windows { dates.push("{history.events[event]}: {window.describe()}") }
  for at, finding in found.findings { answers += finding_lines(finding, definitions[at], history) }
  section("Dates", dates) + section("Answers", answers)
}

fn finding_lines(finding: Finding, definition: Definition, history: History) -> List<Text> {
  days = with_manner(describe_range(finding.range), definition)
  answer = "{definition.name}: {finding.answer.name} ({days})"
  asked = finding.follow_up else return [answer]
  question = question_about(asked.event, history)
  if asked.needs_more_dates() {
    return section(answer, ["{question}, though it will take more than one date to settle this"])
  }

  outcomes = asked.outcomes.map(outcome => "if {outcome.span.describe()}: {outcome.answer.name}")
  section(answer, section(question, outcomes))
}

fn question_about(event: Event, history: History) -> Text {
  claim result.starts_with("Ask again when") == history.already_asked.has(event)

  name = history.events[event]
  if history.already_asked.has(event) { return "Ask again when \"{name}\" was" }
  "Ask when \"{name}\" was"
}

fn describe_range(range: DayRange) -> Text {
  if range.fewest == range.most { return range.most.with_noun("day") }
  "{range.fewest.with_commas()} to {range.most.with_commas()} days"
}

fn clash_lines(clash: History) -> List<Text> {
  statements = clash.statements.map(statement => describe_clashing(statement, clash.events))
  section("Not classified, because these statements can't all be true", statements)
}

fn describe_clashing(statement: Statement, events: [Text]) -> Text {
  match statement {
    :dated(date) => "\"{events[date.event]}\" was {date.phrase} ({date.span.describe()})"
    :ordered(order) => "\"{events[order.earlier]}\" came before \"{events[order.later]}\""
    :spell(spell) => {
      order = spell.order() else panic("only a spell with two ends says anything that can clash")
      "a spell of {spell.kind} ran from \"{events[order.earlier]}\" to \"{events[order.later]}\""
    }
  }
}

// A section with no lines is left out.
fn section(heading: Str, lines: [Text]) -> List<Text> {
  if lines.is_empty() { return [] }
  var all: List<Text> = [heading]
  for line in lines { all.push("  {line}") }
  all
}

// Names come from outside, so one mustn't be able to start a line or control the terminal.
fn joined(lines: [Text]) -> Text {
  lines.map(line => "{printf.replace_control_chars(line)}\n").join("")
}
