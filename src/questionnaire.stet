// Reads a questionnaire team's census date and definitions from JSON.
part questionnaire_proofs

import json { Json }
import time
import ./calendar { Span, first_day, last_day }
import ./definition { Definition, same_days_same_count }
import ./input { InvalidInput, check_kind, read_phrase, refuse_repeats }
import ./phrases { Season, Vocabulary, Weekday }
import ./spells { Spell, is_covered }

const longest_gap = 366

// `kinds` lists every kind of spell, so that a misspelled one is refused and not just uncounted.
pub data Questionnaire { vocabulary: Vocabulary, kinds: List<Text>, definitions: List<Definition> }

// Says that the census can know about every day of the period, and that neither end is open.
pub spec fn is_knowable(period: Span, vocabulary: Vocabulary) -> Bool {
  period.last <= vocabulary.census_date.day_number()
    and first_day < period.first
    and period.last < last_day
}

// Says that no gap that counts can reach an end of the calendar.
pub spec fn has_room_for_gaps(definition: Definition) -> Bool {
  first_day < definition.period.first - definition.gaps_up_to
    and definition.period.last + definition.gaps_up_to < last_day
}

data QuestionnaireFile is Json {
  census_date: time.Date,
  week_starts: Weekday = :monday,
  seasons: List<Season> = phrases.northern_seasons,
  kinds: List<Text>,
  definitions: List<DefinitionEntry>,
}

data DefinitionEntry {
  name: Text,
  counts: Kinds,
  period: Text,
  threshold: Text,
  in_a_row: Bool = false,
  gaps_up_to: Text?,
}

type Kinds = List<Text> where not it.is_empty(), "must name a kind of spell"

pub fn parse(source: [u8]) -> Questionnaire {
  claim if succeeds {
    every definition in result.definitions { is_knowable(definition.period, result.vocabulary) }
  }

  claim if succeeds {
    every definition in result.definitions { has_room_for_gaps(definition) }
  }

  file = json.decode_strict<QuestionnaireFile>(source) catch e {
    fail InvalidInput { message: "{e}" }
  }

  refuse_repeats("season", file.seasons.map(season => season.name.lower_ascii()))
  refuse_repeats("kind", file.kinds)
  refuse_repeats("definition", file.definitions.map(entry => entry.name))

  vocabulary = Vocabulary {
    census_date: file.census_date,
    week_starts: file.week_starts,
    seasons: file.seasons,
  }

  definitions = file.definitions.map(entry => {
    entry.resolve(vocabulary, file.kinds) catch e { fail e.inside("definition", entry.name) }
  })

  Questionnaire { vocabulary, kinds: file.kinds, definitions }
}

fn DefinitionEntry.resolve(self, vocabulary: Vocabulary, kinds: [Text]) -> Definition {
  // A kind that was dropped or misspelled would give an unfounded no.
  claim if succeeds {
    result.kinds == @counts and every kind in @counts { kinds.has(kind) }
  }

  claim if succeeds { 1 <= result.days_needed <= result.period.size() }
  claim if succeeds {
    is_knowable(result.period, vocabulary) and has_room_for_gaps(result)
  }

  claim if succeeds {
    result.in_a_row == @in_a_row
      and if @gaps_up_to is none { result.gaps_up_to == 0 } else { 1 <= result.gaps_up_to <= 366 }
  }

  refuse_repeats("kind", @counts)
  for kind in @counts { check_kind(kind, kinds) }
  period = read_period(vocabulary, @period)
  days_needed = read_threshold(@threshold, period.size())
  gaps_up_to = if @gaps_up_to is some(gap) { read_gap(gap, period) } else { 0 }
  Definition { name: @name, kinds: @counts, period, days_needed, in_a_row: @in_a_row, gaps_up_to }
}

fn read_period(vocabulary: Vocabulary, phrase: Str) -> Span {
  period = read_phrase(vocabulary, phrase)
  if period.first == first_day {
    fail InvalidInput { message: "the period \"{phrase}\" has no first day" }
  }

  // An open end is after census day, even if that's the calendar's last.
  if period.last > vocabulary.census_date.day_number() or period.last == last_day {
    fail InvalidInput { message: "the period \"{phrase}\" ends after census day" }
  }

  period
}

fn read_threshold(threshold: Str, period_size: Int) -> Int {
  lowered = threshold.lower_ascii()
  days_needed: Int? = match lowered.words().list() {
    ["any"] => 1
    ["most"] => period_size / 2 + 1
    ["all"] => period_size
    else => number_of_days(threshold)
  }

  // Any other number would give everybody the same answer.
  if days_needed is some(days) and 1 <= days <= period_size { return days }
  fail InvalidInput {
    message: "the threshold \"{threshold}\" isn't any, most, all, or from 1 to {period_size} days",
  }
}

fn read_gap(gap: Str, period: Span) -> Size {
  if number_of_days(gap) is some(days) and 1 <= days <= longest_gap {
    if first_day < period.first - days and period.last + days < last_day { return days }
    fail InvalidInput { message: "the gap \"{gap}\" reaches an end of the calendar" }
  }

  fail InvalidInput { message: "the gap \"{gap}\" isn't from 1 to {longest_gap} days" }
}

fn number_of_days(phrase: Str) -> Int? {
  lowered = phrase.lower_ascii()
  [count, "day" | "days"] = lowered.words().list() else return none
  count.to_int()
}
