fn vocabulary_on(census_date: Str) -> Vocabulary {
  Vocabulary { census_date: Date.parse(census_date) else panic("that's a date") }
}

// This census date is a Sunday.
fn meaning(phrase: Str, census_date: Str = "2021-03-21") -> Text {
  vocabulary_on(census_date).span_of(phrase).describe()
}

test "dates, months, years and their thirds" {
  expect meaning("2020-02-29") == "2020-02-29"
  expect meaning("2020-02") == "2020-02-01 to 2020-02-29"
  expect meaning(" FEBRUARY  2021 ") == "2021-02-01 to 2021-02-28"
  expect meaning("2020") == "2020-01-01 to 2020-12-31"
  expect meaning("early 2020") == "2020-01-01 to 2020-04-30"
  expect meaning("mid 2020") == "2020-05-01 to 2020-08-31"
  expect meaning("late 2020") == "2020-09-01 to 2020-12-31"
  expect meaning("early May 2020") == "2020-05-01 to 2020-05-10"
  expect meaning("mid May 2020") == "2020-05-11 to 2020-05-20"
  expect meaning("late February 2020") == "2020-02-21 to 2020-02-29"
}

test "seasons" {
  expect meaning("spring 2020") == "2020-03-01 to 2020-05-31"
  expect meaning("summer 2020") == "2020-06-01 to 2020-08-31"
  expect meaning(each("autumn 2020", "fall 2020")) == "2020-09-01 to 2020-11-30"
  expect meaning(each("winter 1999/00", "winter 1999/2000")) == "1999-12-01 to 2000-02-29"
  expect meaning("winter 2020") fails :needs_both_years
}

test "a questionnaire's own seasons replace the usual ones" {
  seasons: List<Season> = [Season { name: "Monsoon", first_month: 6, last_month: 9 }]
  vocabulary = Vocabulary { ..vocabulary_on("2021-03-21"), seasons }
  expect vocabulary.span_of("monsoon 2020").describe() == "2020-06-01 to 2020-09-30"
  expect vocabulary.span_of("spring 2020") fails :unknown
}

test "periods that are counted from census day" {
  expect meaning("census day") == "2021-03-21"
  expect meaning("this week") == "2021-03-15 to 2021-03-21"
  expect meaning("last week") == "2021-03-08 to 2021-03-14"
  expect meaning("last month", "2021-01-01") == "2020-12-01 to 2020-12-31"
  expect meaning("last year") == "2020-01-01 to 2020-12-31"
  expect meaning("past 1 day") == "2021-03-21"
  expect meaning("past 4 weeks") == "2021-02-22 to 2021-03-21"
  expect meaning("past 12 months") == "2020-03-22 to 2021-03-21"
  expect meaning("past 1 month", "2021-04-30") == "2021-04-01 to 2021-04-30"
  expect meaning("past 1 year", "2021-02-28") == "2020-03-01 to 2021-02-28"
}

test "a week can start on another day" {
  vocabulary = Vocabulary { ..vocabulary_on("2021-03-21"), week_starts: :sunday }
  expect vocabulary.span_of("last week").describe() == "2021-03-14 to 2021-03-20"
}

test "ranges and open ends" {
  expect meaning("spring 2020 to census day") == "2020-03-01 to 2021-03-21"
  expect meaning("before 2020") == "2019-12-31 or earlier"
  expect meaning("after 2020") == "2021-01-01 or later"
  expect meaning("2020 or earlier") == "2020-12-31 or earlier"
  expect meaning("2020 or later") == "2020-01-01 or later"
  expect meaning("2021 to 2020") fails :backward
}

test "a phrase that isn't understood is never guessed at" {
  phrase = each(
    "",
    "to",
    "before",
    "or later",
    "spring",
    "March 20",
    "2021-02-29",
    "winter 2020/22",
    "past 0 days",
    "last spring",
    "past few days",
    "past 3 fortnights",
    "around May 2020",
    "early spring 2020",
    "May 2O20",
  )
  expect meaning(phrase) fails :unknown
}

test "the ends of the calendar" {
  phrase =
    each("before 0000", "after 9999", "winter 9999/00", "past 3000 years", "past 99999999999 days")
  expect meaning(phrase) fails :outside_calendar
  expect meaning("last year", "0000-06-01") fails :outside_calendar
}

// The tests below look phrases up in a calendar of their own, which is written out day by day.
data Page { number: Int, year: Int, month: Int, day: Int, weekday: Text, is_month_end: Bool }

const weekdays = "monday tuesday wednesday thursday friday saturday sunday"

const month_words =
  "january february march april may june july august september october november december"

// It runs from Sunday 2017-01-01 to the end of 2022.
const pages: List<Page> = write_calendar()

fn write_calendar() -> List<Page> {
  names = weekdays.words().list()
  var written = List<Page>()
  for year in 2017..=2022 {
    for at, length in [
      31,
      if year == 2020 { 29 } else { 28 },
      31,
      30,
      31,
      30,
      31,
      31,
      30,
      31,
      30,
      31,
    ] {
      for day in 1..=length {
        (number, weekday) = (17_167 + written.size, names[(6 + written.size) % 7])
        written.push(Page {
          number,
          year,
          month: at + 1,
          day,
          weekday,
          is_month_end: day == length,
        })
      }
    }
  }

  written
}

fn Page.month_count(self) -> Int { @year * 12 + @month }

fn days_where(is_meant: fn(Page) -> Bool) -> Span? {
  Span.of((try pages.first_where(is_meant)).number, (try pages.last_where(is_meant)).number)
}

// These take in a new year, a leap day, and the February after it.
fn census_pages() -> List<Page> {
  pages.filter(page => 2019 * 12 + 12 <= page.month_count() <= 2021 * 12 + 3)
}

fn vocabulary_at(census: Page) -> Vocabulary {
  vocabulary_on("{census.year}-{census.month.zero_pad(2)}-{census.day.zero_pad(2)}")
}

test "every month and its thirds" {
  vocabulary = vocabulary_on("2021-03-21")
  year = each(2019, 2020)
  for at, name in month_words.words().list() {
    whole = days_where(page => page.year == year and page.month == at + 1)
    expect vocabulary.span_of("{name} {year}") == whole
    expect vocabulary.span_of("{year}-{(at + 1).zero_pad(2)}") == whole
    for third, word in ["early", "mid", "late"] {
      expect vocabulary.span_of("{word} {name} {year}") == days_where(page => {
        page.year == year and page.month == at + 1 and min((page.day - 1) / 10, 2) == third
      })
    }
  }
}

test "a season may start in any month, and last from one to twelve" {
  (first_month, length) = (each(1..=12), each(1..=12))
  season = Season { name: "wet", first_month, last_month: (first_month + length - 2) % 12 + 1 }
  vocabulary = Vocabulary { ..vocabulary_on("2021-03-21"), seasons: [season] }
  start = 2019 * 12 + first_month
  expect vocabulary.span_of(if first_month + length > 13 { "wet 2019/20" } else { "wet 2019" })
    == days_where(page => start <= page.month_count() < start + length)
}

test "weeks, for each day that they start on and each day of the census" {
  name = weekdays.words().list()[each(0..7)]
  week_starts = Weekday.from_name(name) else panic("that's a weekday")
  for census in census_pages().first_items(40) {
    vocabulary = Vocabulary { ..vocabulary_at(census), week_starts }
    start = pages.last_where(page => page.weekday == name and page.number <= census.number)
      else panic("the calendar starts earlier")
    expect vocabulary.span_of("this week") == Span.of(start.number, start.number + 6)
    expect vocabulary.span_of("last week") == Span.of(start.number - 7, start.number - 1)
  }
}

test "months, years and lengths of time, for each day of the census" {
  for census in census_pages() {
    vocabulary = vocabulary_at(census)
    for back, word in ["this", "last"] {
      expect vocabulary.span_of("{word} month")
        == days_where(page => page.month_count() == census.month_count() - back)
      expect vocabulary.span_of("{word} year")
        == days_where(page => page.year == census.year - back)
    }

    for (phrase, size) in [("past 90 days", 90), ("past 52 weeks", 364)] {
      expect vocabulary.span_of(phrase) == Span.of(census.number - size + 1, census.number)
    }

    // It starts after the same day of an earlier month, or after the whole of that month.
    for (phrase, count) in [("past 1 month", 1), ("past 6 months", 6), ("past 2 years", 24)] {
      before = (census.month_count() - count, if census.is_month_end { 31 } else { census.day })
      expect vocabulary.span_of(phrase) == days_where(
        page => (page.month_count(), page.day) > before and page.number <= census.number
      )
    }
  }
}
