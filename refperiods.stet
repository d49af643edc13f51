// Decides whether spells with vague dates meet a census's time thresholds. This is all that other
// projects can import. README.md has an example.
pub module

import ./src/assessment
import ./src/calendar
import ./src/definition
import ./src/follow_up
import ./src/history
import ./src/input
import ./src/ordering
import ./src/phrases
import ./src/questionnaire
import ./src/respondents
import ./src/spells

// What a questionnaire team supplies.
pub type Questionnaire = questionnaire.Questionnaire
pub type Definition = definition.Definition
pub type Span = calendar.Span
pub type Vocabulary = phrases.Vocabulary
pub type Season = phrases.Season
pub type Word = phrases.Word
pub type Weekday = phrases.Weekday

// What a person remembers.
pub type Respondent = respondents.Respondent
pub type History = history.History
pub type Statement = history.Statement
pub type VagueDate = history.VagueDate
pub type Order = ordering.Order
pub type Spell = spells.Spell
pub type End = spells.End

// What's found.
pub type Assessment = assessment.Assessment
pub type Classification = assessment.Classification
pub type Finding = assessment.Finding
pub type DayRange = definition.DayRange
pub type Answer = definition.Answer
pub type FollowUp = follow_up.FollowUp
pub type Outcome = follow_up.Outcome

// Why a file or a phrase is refused.
pub type InvalidInput = input.InvalidInput
pub type PhraseError = phrases.PhraseError

pub fn assess(history: History, definitions: [Definition]) -> Assessment {
  assessment.assess(history, definitions)
}

pub fn parse_questionnaire(source: [u8]) -> Questionnaire fails InvalidInput {
  questionnaire.parse(source)
}

pub fn parse_histories(source: [u8], census: Questionnaire) -> List<Respondent> fails InvalidInput {
  respondents.parse(source, census)
}
