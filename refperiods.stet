// Decides whether spells with vague dates meet a census's time thresholds. This is all that other
// projects can import. README.md has an example.
pub module

import ./src/assessment
import ./src/calendar
import ./src/definition
import ./src/follow_up
import ./src/history
import ./src/input
import ./src/ordering
import ./src/phrases
import ./src/questionnaire
import ./src/respondents
import ./src/spells

// What a questionnaire team supplies.
pub type Questionnaire = questionnaire.Questionnaire
pub type Definition = definition.Definition
pub type Span = calendar.Span
pub type Vocabulary = phrases.Vocabulary
pub type Season = phrases.Season
pub type Word = phrases.Word
pub type Weekday = phrases.Weekday

// What a person remembers.
pub type Respondent = respondents.Respondent
pub type History = history.History
pub type Statement = history.Statement
pub type VagueDate = history.VagueDate
pub type Order = ordering.Order
pub type Spell = spells.Spell
pub type End = spells.End

// What's found.
pub type Assessment = assessment.Assessment
pub type Classification = assessment.Classification
pub type Finding = assessment.Finding
pub type DayRange = definition.DayRange
pub type Answer = definition.Answer
pub type FollowUp = follow_up.FollowUp
pub type Outcome = follow_up.Outcome

// Why a file or a phrase is refused.
pub type InvalidInput = input.InvalidInput
pub type PhraseError = phrases.PhraseError

// Each function is the same as the one that the command calls, so that one's claims and tests hold
// here too.
pub fn assess(history: History, definitions: [Definition]) -> Assessment {
  claim same as assessment.assess
  claim terminates
  claim assessment.is_right_assessment(history, definitions, result)

  assessment.assess(history, definitions)
}

pub fn parse_questionnaire(source: [u8]) -> Questionnaire fails InvalidInput {
  claim same as questionnaire.parse
  claim if succeeds {
    every each in result.definitions {
      questionnaire.is_knowable(each.period, result.vocabulary)
        and questionnaire.has_room_for_gaps(each)
    }
  }

  questionnaire.parse(source)
}

pub fn parse_histories(source: [u8], census: Questionnaire) -> List<Respondent> fails InvalidInput {
  claim same as respondents.parse

  respondents.parse(source, census)
}

// A history is more precise if it allows no new reading, as when a date is tightened or an order is
// added.
pub proof fn precision_never_widens(
  vague: History,
  precise: History,
  definitions: [Definition],
  at: Size,
) {
  require at < definitions.size
  require every days: List<Int> {
    if precise.is_reading(days) { vague.is_reading(days) }
  }

  require precise.spells_of(definitions[at].kinds) == vague.spells_of(definitions[at].kinds)

  claim if assess(vague, definitions) returns first
      and assess(precise, definitions) returns second {
    if first is :classified(wide) and second is :classified(tight) {
      wide.findings[at].range.fewest <= tight.findings[at].range.fewest
        and tight.findings[at].range.most <= wide.findings[at].range.most
    }
  }
}

// Allowing longer gaps never lowers either end of a range, and asking for days in a row never
// raises either.
pub proof fn loosening_never_lowers(
  person: History,
  definitions: [Definition],
  strict: Size,
  loose: Size,
) {
  require strict < definitions.size, loose < definitions.size
  require definitions[loose].is_as_loose_as(definitions[strict])

  claim if assess(person, definitions) returns assessed {
    if assessed is :classified(found) {
      found.findings[strict].range.fewest <= found.findings[loose].range.fewest
        and found.findings[strict].range.most <= found.findings[loose].range.most
    }
  }

  counted = person.spells_of(definitions[strict].kinds)
  definition.looser_counts_for_more(definitions[strict], definitions[loose], counted)
}

// Being asked about a date changes nothing but the follow-up questions.
pub proof fn asking_tells_nothing(one: History, other: History, definitions: [Definition]) {
  require one.events == other.events, one.statements == other.statements

  claim if assess(one, definitions) returns first and assess(other, definitions) returns second {
    if first is :contradictory(_) { second == first }
  }

  claim if assess(one, definitions) returns first and assess(other, definitions) returns second {
    if first is :classified(found) {
      second is :classified(same)
        and found.windows == same.windows
        and every at in 0..definitions.size {
          found.findings[at].range == same.findings[at].range
            and found.findings[at].answer == same.findings[at].answer
        }
    }
  }

  prove every days: List<Int> { one.is_reading(days) == other.is_reading(days) }
}
