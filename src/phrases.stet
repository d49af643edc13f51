// Turns a phrase such as "spring 2020" or "last week" into the days that it can mean. The same
// phrases serve for vague dates and for reference periods.
import time { Date, YearMonth }
import ./calendar { Span, first_day, last_day }

pub type Weekday = monday | tuesday | wednesday | thursday | friday | saturday | sunday

pub type Word = Text
  where not it.is_empty() and not it.bytes.any(byte => byte.is_space()), "must be one word"

// If the last month is below the first, the season runs into the next year.
pub data Season { name: Word, first_month: time.Month, last_month: time.Month }

pub const northern_seasons: List<Season> = [
  Season { name: "spring", first_month: 3, last_month: 5 },
  Season { name: "summer", first_month: 6, last_month: 8 },
  Season { name: "autumn", first_month: 9, last_month: 11 },
  Season { name: "fall", first_month: 9, last_month: 11 },
  Season { name: "winter", first_month: 12, last_month: 2 },
]

// What a questionnaire means by its words for time.
pub data Vocabulary {
  census_date: Date,
  week_starts: Weekday = :monday,
  seasons: List<Season> = northern_seasons,
}

pub table PhraseError | message: Str {
  unknown             | "isn't a known date or period"
  backward            | "ends before it starts"
  needs_both_years    | "runs over a new year, so it needs both years, as in 2020/21"
  outside_calendar    | "reaches outside the years 0000 to 9999"
}

// The thirds of a year, in months, and of a month, in days.
table Third | first_month: Int | last_month: Int | first_day: Int | last_day: Int {
  early     | 1                | 4               | 1              | 10
  mid       | 5                | 8               | 11             | 20
  late      | 9                | 12              | 21             | 31
}

pub fn Vocabulary.span_of(self, phrase: Str) -> Span fails PhraseError {
  lowered = phrase.lower_ascii()
  words = lowered.words().list()
  if words.find("to") is some(at) {
    first = @simple_span(words[..at]).first
    last = @simple_span(words[at + 1..]).last
    return Span.of(first, last) else fail PhraseError.backward
  }

  match words {
    ["before", ..] => days(first_day, @simple_span(words[1..]).first - 1)
    ["after", ..] => days(@simple_span(words[1..]).last + 1, last_day)
    [.., "or", "earlier"] => days(first_day, @simple_span(words[..words.size - 2]).last)
    [.., "or", "later"] => days(@simple_span(words[..words.size - 2]).first, last_day)
    else => @simple_span(words)
  }
}

fn Vocabulary.simple_span(self, words: [Str]) -> Span {
  match words {
    ["census", "day"] => dates(@census_date, @census_date)
    ["this", unit] => @unit_around(@census_date, unit)
    ["last", unit] => {
      start = Date.from_day_number(@unit_around(@census_date, unit).first)
      @unit_around(start.plus_days(-1) else fail PhraseError.outside_calendar, unit)
    }
    ["past", count, unit] => @past(count, unit.trim_suffix("s"))
    [digits] => numeric_span(digits)
    [name, year] => @part_of_year(name, year)
    [third_name, month_name, year] => {
      third = Third.from_name(third_name) else fail PhraseError.unknown
      month = month_named(month_name) else fail PhraseError.unknown
      start = YearMonth { year: read_year(year), month }.first_day()
      dates(start.with_day(third.first_day), start.with_day(third.last_day))
    }
    else => fail PhraseError.unknown
  }
}

// Returns the calendar week, month or year that a date is in.
fn Vocabulary.unit_around(self, date: Date, unit: Str) -> Span {
  match unit {
    "week" => {
      first = date.day_number() - (date.weekday() - 1 - Int(@week_starts)).floor_mod(7)
      days(first, first + 6)
    }
    "month" => months(date.year, date.month, date.month)
    "year" => months(date.year, 1, 12)
    else => fail PhraseError.unknown
  }
}

// Returns the given length of time that ends on census day.
fn Vocabulary.past(self, digits: Str, unit: Str) -> Span {
  number = digits.parse_digits(10) else fail PhraseError.unknown
  if number == 0 { fail PhraseError.unknown }
  count = Int(u32.of(number) else fail PhraseError.outside_calendar)
  day_before = match unit {
    "day" => @census_date.plus_days(-count)
    "week" => @census_date.plus_days(-7 * count)
    "month" => months_earlier(@census_date, count)
    "year" => months_earlier(@census_date, 12 * count)
    else => fail PhraseError.unknown
  }

  first = (day_before else fail PhraseError.outside_calendar).day_number() + 1
  days(first, @census_date.day_number())
}

// The end of a month goes back to the end of a month, so the month up to April 30 is just April.
fn months_earlier(date: Date, count: Int) -> Date? {
  earlier = try date.plus_months(-count)
  if date == date.year_month().last_day() { earlier.year_month().last_day() } else { earlier }
}

fn Vocabulary.part_of_year(self, name: Str, year: Str) -> Span {
  if @seasons.first_where(each => each.name.equals_no_case_ascii(name)) is some(season) {
    first_year = if season.first_month <= season.last_month {
      read_year(year)
    } else {
      read_year_pair(year)
    }

    return months(first_year, season.first_month, season.last_month)
  }

  if month_named(name) is some(month) { return months(read_year(year), month, month) }
  third = Third.from_name(name) else fail PhraseError.unknown
  months(read_year(year), third.first_month, third.last_month)
}

fn numeric_span(digits: Str) -> Span {
  if Date.parse(digits) is some(date) { return dates(date, date) }
  if YearMonth.parse(digits) is some(month) { return dates(month.first_day(), month.last_day()) }
  months(read_year(digits), 1, 12)
}

fn month_named(word: Str) -> time.Month? {
  index = try time.month_names.find_where(name => name.equals_no_case_ascii(word))
  time.Month.of(index + 1)
}

// A year needs all four digits, or "March 20" would quietly be a month in the year 20.
fn read_year(digits: Str) -> time.Year {
  if digits.size != 4 { fail PhraseError.unknown }
  number = digits.parse_digits(10) else fail PhraseError.unknown
  time.Year.of(number) else panic("any four digits are a year")
}

// Reads "2020/21" or "2020/2021", and returns the first year.
fn read_year_pair(text: Str) -> time.Year {
  (first, rest) = text.cut('/')
  year = read_year(first)
  second = rest else fail PhraseError.needs_both_years
  next = Int(year) + 1
  if second != next.zero_pad(4) and second != (next % 100).zero_pad(2) { fail PhraseError.unknown }
  year
}

// If the last month is below the first, it's in the next year.
fn months(year: Int, first_month: Int, last_month: Int) -> Span {
  last_year = if last_month < first_month { year + 1 } else { year }
  first = Date.of(year, first_month, 1) else fail PhraseError.outside_calendar
  last = Date.of(last_year, last_month, 1) else fail PhraseError.outside_calendar
  dates(first, last.year_month().last_day())
}

fn dates(first: Date, last: Date) -> Span { days(first.day_number(), last.day_number()) }

fn days(first: Int, last: Int) -> Span {
  Span.of(first, last) else fail PhraseError.outside_calendar
}
