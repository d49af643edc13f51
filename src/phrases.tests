fn vocabulary_on(census_date: Str) -> Vocabulary {
  Vocabulary { census_date: Date.parse(census_date) else panic("that's a date") }
}

// This census date is a Sunday.
fn meaning(phrase: Str, census_date: Str = "2021-03-21") -> Text {
  vocabulary_on(census_date).span_of(phrase).describe()
}

test "dates, months, years and their thirds" {
  expect meaning("2020-02-29") == "2020-02-29"
  expect meaning("2020-02") == "2020-02-01 to 2020-02-29"
  expect meaning(" FEBRUARY  2021 ") == "2021-02-01 to 2021-02-28"
  expect meaning("2020") == "2020-01-01 to 2020-12-31"
  expect meaning("early 2020") == "2020-01-01 to 2020-04-30"
  expect meaning("mid 2020") == "2020-05-01 to 2020-08-31"
  expect meaning("late 2020") == "2020-09-01 to 2020-12-31"
  expect meaning("early May 2020") == "2020-05-01 to 2020-05-10"
  expect meaning("mid May 2020") == "2020-05-11 to 2020-05-20"
  expect meaning("late February 2020") == "2020-02-21 to 2020-02-29"
}

test "seasons" {
  expect meaning("spring 2020") == "2020-03-01 to 2020-05-31"
  expect meaning("summer 2020") == "2020-06-01 to 2020-08-31"
  expect meaning(each("autumn 2020", "fall 2020")) == "2020-09-01 to 2020-11-30"
  expect meaning(each("winter 1999/00", "winter 1999/2000")) == "1999-12-01 to 2000-02-29"
  expect meaning("winter 2020") fails :needs_both_years
}

test "a questionnaire's own seasons replace the usual ones" {
  seasons: List<Season> = [Season { name: "Monsoon", first_month: 6, last_month: 9 }]
  vocabulary = Vocabulary { ..vocabulary_on("2021-03-21"), seasons }
  expect vocabulary.span_of("monsoon 2020").describe() == "2020-06-01 to 2020-09-30"
  expect vocabulary.span_of("spring 2020") fails :unknown
}

test "periods that are counted from census day" {
  expect meaning("census day") == "2021-03-21"
  expect meaning("this week") == "2021-03-15 to 2021-03-21"
  expect meaning("last week") == "2021-03-08 to 2021-03-14"
  expect meaning("last month", "2021-01-01") == "2020-12-01 to 2020-12-31"
  expect meaning("last year") == "2020-01-01 to 2020-12-31"
  expect meaning("past 1 day") == "2021-03-21"
  expect meaning("past 4 weeks") == "2021-02-22 to 2021-03-21"
  expect meaning("past 12 months") == "2020-03-22 to 2021-03-21"
  expect meaning("past 1 month", "2021-04-30") == "2021-04-01 to 2021-04-30"
  expect meaning("past 1 year", "2021-02-28") == "2020-03-01 to 2021-02-28"
}

test "a week can start on another day" {
  vocabulary = Vocabulary { ..vocabulary_on("2021-03-21"), week_starts: :sunday }
  expect vocabulary.span_of("last week").describe() == "2021-03-14 to 2021-03-20"
}

test "ranges and open ends" {
  expect meaning("spring 2020 to census day") == "2020-03-01 to 2021-03-21"
  expect meaning("before 2020") == "2019-12-31 or earlier"
  expect meaning("after 2020") == "2021-01-01 or later"
  expect meaning("2020 or earlier") == "2020-12-31 or earlier"
  expect meaning("2020 or later") == "2020-01-01 or later"
  expect meaning("2021 to 2020") fails :backward
}

test "a phrase that isn't understood is never guessed at" {
  phrase = each(
    "",
    "to",
    "before",
    "or later",
    "spring",
    "March 20",
    "2021-02-29",
    "winter 2020/22",
    "past 0 days",
    "last spring",
  )
  expect meaning(phrase) fails :unknown
}

test "the ends of the calendar" {
  phrase =
    each("before 0000", "after 9999", "winter 9999/00", "past 3000 years", "past 99999999999 days")
  expect meaning(phrase) fails :outside_calendar
}
