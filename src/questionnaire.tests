// Returns a questionnaire with one definition, which has `gaps_up_to` if there's a gap.
fn source_of(
  period: Str,
  threshold: Str,
  gap: Str? = none,
  census_date: Str = "2021-03-21",
) -> Text {
  setting = if gap is some(days) { ", \"gaps_up_to\": \"{days}\"" } else { "" }
  """
    \{"census_date": "{census_date}", "kinds": ["work"], "definitions": [
      \{"name": "d", "counts": ["work"], "period": "{period}", "threshold": "{threshold}"{setting}}]}
    """
}

const sample = source_of("last year", "most")

// With this as census day, only the calendar limits a period.
const end_of_calendar = "9999-12-31"

fn days_needed(period: Str, threshold: Str) -> Int {
  parse(source_of(period, threshold)).definitions[0].days_needed
}

fn refusal(source: Str) -> Text {
  _ = parse(source) catch e { return e.message }
  "accepted"
}

test "thresholds" {
  expect days_needed("last week", "any") == 1
  expect days_needed("last week", "all") == 7
  expect days_needed("last week", "7 days") == 7
  expect days_needed("census day", each("most", "1 day", "ALL")) == 1
}

test "most means more than half" {
  expect days_needed("2019", "most") == 183
  expect days_needed("2020", "most") == 184
}

test "a definition keeps every kind that it counts, and each is checked" {
  several = sample.replace(`"kinds": ["work"]`, `"kinds": ["work", "home", "study"]`)
  expect parse(several.replace(`["work"]`, `["study", "work"]`)).definitions[0].kinds
    == ["study", "work"]
  expect refusal(sample.replace(`["work"], "period"`, `["work", "study"], "period"`))
    == `definition "d": "study" isn't one of the questionnaire's kinds`
}

test "the team's weeks and seasons are used" {
  own = sample.replace(
    `"kinds"`,
    `"week_starts": "sunday", "seasons": [`
      + `{"name": "summer", "first_month": 12, "last_month": 2}], "kinds"`,
  )
  vocabulary = parse(own).vocabulary
  expect vocabulary.span_of("last week").describe() == "2021-03-14 to 2021-03-20"
  expect vocabulary.span_of("summer 2020/21").describe() == "2020-12-01 to 2021-02-28"
}

test "a threshold has to fit its period" {
  threshold = each("0 days", "-1 days", "367 days", "99999999999999999999 days", "half", "")
  expect refusal(source_of("last year", threshold))
    == "definition \"d\": the threshold \"{threshold}\" isn't any, most, all, or from 1 to 366 days"
}

test "an open period is refused as it was written, whatever the threshold and census day" {
  (period, reason) = each(
    ("before 2020", "has no first day"),
    ("2020  OR Earlier", "has no first day"),
    ("0000 to 2020", "has no first day"),
    ("before 2030", "has no first day"),
    ("0000 to 9999", "has no first day"),
    ("After 2020", "ends after census day"),
    ("2020 or later", "ends after census day"),
    ("2020 to 9999", "ends after census day"),
  )
  threshold = each("any", "most", "all", "90 days", "half")
  expect refusal(source_of(period, threshold, census_date: each("2021-03-21", end_of_calendar)))
    == "definition \"d\": the period \"{period}\" {reason}"
}

test "a period may run from the calendar's second day to census day, and no further" {
  dates = ["0000-01-01", "0000-01-02", "2021-03-20", "2021-03-21", "2021-03-22", "9999-12-30"]
  (census, first) = (each(0..dates.size), each(0..dates.size))
  last = each(first..dates.size)
  period = "{dates[first]} to {dates[last]}"
  start = "definition \"d\": the period \"{period}\""
  expect refusal(source_of(period, "any", census_date: dates[census]))
    == if first == 0 {
      "{start} has no first day"
    } else if last > census {
      "{start} ends after census day"
    } else {
      "accepted"
    }
}

test "a mistake is refused, with where it is" {
  expect refusal(source_of("lately", "most"))
    == `definition "d": "lately" isn't a known date or period`
  expect refusal(sample.replace(`["work"], "period"`, `["wrok"], "period"`))
    == `definition "d": "wrok" isn't one of the questionnaire's kinds`
  expect refusal(sample.replace(`["work"], "period"`, `[], "period"`))
    == `"definitions[0].counts": must name a kind of spell`
  expect refusal(
    sample.replace(
      "}]",
      `}, {"name": "d", "counts": ["work"], "period": "2020", "threshold": "any"}]`,
    )
  ) == `more than one definition is named "d"`
  expect refusal(sample.replace("03-21", "02-30")).contains("census_date")
  expect refusal(sample.replace(`"kinds"`, `"week_start": "sunday", "kinds"`))
    .contains("week_start")
  expect refusal(
    sample.replace(
      `"kinds"`,
      `"seasons": [{"name": "long rains", "first_month": 3, "last_month": 5}], "kinds"`,
    )
  ) == `"seasons[0].name": must be one word`
}

test "a repeated kind or season is refused" {
  expect refusal(sample.replace(`"kinds": ["work"]`, `"kinds": ["work", "work"]`))
    == `more than one kind is named "work"`
  expect refusal(sample.replace(`"counts": ["work"]`, `"counts": ["work", "work"]`))
    == `definition "d": more than one kind is named "work"`
  seasons = `"seasons": [{"name": "wet", "first_month": 3, "last_month": 5},`
    + `{"name": "Wet", "first_month": 9, "last_month": 11}], "kinds"`
  expect refusal(sample.replace(`"kinds"`, seasons)) == `more than one season is named "wet"`
}

// Returns the sample's settings, with these members added to its definition.
fn settings(members: Str) -> (Bool, Int) {
  definition = parse(sample.replace(`"most"`, `"most"` + members)).definitions[0]
  (definition.in_a_row, definition.gaps_up_to)
}

test "the two settings are optional, and work alone or together" {
  expect settings(each("", `, "in_a_row": false`)) == (false, 0)
  expect settings(`, "in_a_row": true`) == (true, 0)
  expect settings(`, "gaps_up_to": "1 day"`) == (false, 1)
  expect settings(`, "in_a_row": true, "gaps_up_to": " 366  DAYS"`) == (true, 366)
}

test "a gap has to be from 1 to 366 days, which is checked before the calendar's ends" {
  gap = each(
    "0 days",
    "-1 days",
    "367 Days",
    "99999999999999999999 days",
    "3 months",
    "30",
    "any",
    "",
  )
  expect refusal(source_of(each("2020", "0000-01-02"), "any", gap, end_of_calendar))
    == "definition \"d\": the gap \"{gap}\" isn't from 1 to 366 days"
}

test "a gap is checked after the threshold" {
  expect refusal(source_of("2020", "half", "3 months", end_of_calendar))
    .starts_with(`definition "d": the threshold "half"`)
}

test "a gap mustn't reach either end of the calendar" {
  expect refusal(source_of("0000-02-01 to 9999-11-30", "any", "30 Days", end_of_calendar))
    == "accepted"
  expect refusal(
    source_of(each("0000-01-31 to 2020", "2020 to 9999-12-01"), "any", "30 Days", end_of_calendar)
  ) == `definition "d": the gap "30 Days" reaches an end of the calendar`
}
