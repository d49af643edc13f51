import random
import ./fixtures { hundred_days, plain }
import ./interviews
import ./model { before, dated, history_of, job, stay }

fn needing(days_needed: Int, kind: Str, period: Span = hundred_days) -> Definition {
  plain([kind], period, days_needed)
}

fn finding_of(history: History, definition: Definition) -> Finding? {
  :classified(found) = assess(history, [definition]) else return none
  found.findings[0]
}

test "the answer changes exactly at the ends of the range" {
  history = history_of(1, [dated(0, 41, 61), stay(0, none)])
  expect finding_of(history, needing(40, "home"))?.range == DayRange { fewest: 40, most: 60 }
  expect finding_of(history, needing(40, "home"))?.answer == :yes
  expect finding_of(history, needing(each(41, 60), "home"))?.answer == :uncertain
  expect finding_of(history, needing(61, "home"))?.answer == :no
}

test "a spell of another kind isn't counted, but still orders its dates" {
  history = history_of(2, [dated(1, 1, 31), stay(0, none), job(0, 1)])
  expect finding_of(history, needing(70, "home"))?.answer == :yes
  expect finding_of(history, needing(32, "work"))?.answer == :no
}

test "a clash stops classification, even if it has nothing to do with the question" {
  circle = [before(0, 1), job(1, 0)]
  history = history_of(2, circle + [stay(none, none)])
  expect assess(history, [needing(1, "home")]) == :contradictory(history_of(2, circle))
}

test "one more date never widens the range" {
  var rng = random.new(4)
  for _ in 0..2000 {
    vague = model.random_history(edit rng, 60)
    definition = needing(10, "work", model.random_span(edit rng, 60))
    span = model.random_span(edit rng, 60)
    reply = dated(rng.below(vague.events.size), span.first, span.last)
    precise = history_of(vague.events.size, vague.statements + [reply])

    tight = finding_of(precise, definition) else continue
    wide = finding_of(vague, definition) else panic("part of a consistent history is consistent")
    expect wide.range.fewest <= tight.range.fewest <= tight.range.most <= wide.range.most
  }
}

fn shifted(history: History, shift: Int) -> History {
  history_of(history.events.size, history.statements.map(statement => {
    :dated(date) = statement else return statement
    dated(date.event, date.span.first + shift, date.span.last + shift)
  }))
}

test "a history gets the same answer at either end of the calendar" (seed: u32, any_number: Int) {
  var rng = random.new(seed)
  history = model.random_history(edit rng)
  period = model.random_span(edit rng)
  shift = each(Int(calendar.first_day), calendar.last_day + 1 - model.horizon)
  far = shifted(history, shift)

  // A caller of the library may ask for any number of days, even none.
  far_period = Span { first: period.first + shift, last: period.last + shift }
  for days_needed in [1, 2, 3, any_number] {
    expected = finding_of(history, needing(days_needed, "work", period))
    found = finding_of(far, needing(days_needed, "work", far_period))
    expect found?.range == expected?.range and found?.answer == expected?.answer
  }
}

test "the model agrees with the date that's asked about, and with each outcome" {
  var rng = random.new(6)
  for _ in 0..1500 {
    history = model.random_history(edit rng)
    definition = needing(1 + rng.below(3), "work", model.random_span(edit rng))
    asked = (finding_of(history, definition) else continue).follow_up else continue

    readings = model.readings(history)
    meeting = readings.filter(
      days => model.days_worked(history, days, definition.period) >= definition.days_needed
    )
    expected = answer_by_day(readings, meeting, asked.event)
    given = asked.outcomes.flat_map(outcome => {
      List.filled_by(outcome.span.size(), offset => (outcome.span.first + offset, outcome.answer))
    })

    expect given == expected

    for event in 0..history.events.size {
      expect share_settled(answer_by_day(readings, meeting, event)) <= share_settled(expected)
    }
  }
}

// `meeting` holds the readings that meet the threshold.
fn answer_by_day(readings: [List<Int>], meeting: [List<Int>], event: Int) -> List<(Int, Answer)> {
  var answers = List<(Int, Answer)>()
  for day in 0..model.horizon {
    total = readings.count(days => days[event] == day)
    met = meeting.count(days => days[event] == day)
    if total == 0 { continue }
    answers.push((day, if met == total { :yes } else if met == 0 { :no } else { :uncertain }))
  }

  answers
}

fn share_settled(answers: [(Int, Answer)]) -> F64 {
  F64(answers.count(((_, answer)) => answer != :uncertain)) / F64(answers.size)
}

test "with runs and gaps, the range is from the lowest count of any reading to the highest" {
  var rng = random.new(12)
  for _ in 0..3000 {
    history = model.random_history(edit rng)
    definition = model.random_definition(edit rng)
    range = (finding_of(history, definition) else continue).range
    counts = model.readings(history).map(days => model.days_counted(history, days, definition))
    expect range.fewest == counts.min() and range.most == counts.max()
  }
}

// A caller of the library may allow a gap of any length, next to either end of the calendar.
test "with runs and gaps, a history gets the same answer at either end of the calendar" {
  var rng = random.new(13)
  shift = each(Int(calendar.first_day), calendar.last_day + 1 - model.horizon)
  for _ in 0..1000 {
    history = model.random_history(edit rng)
    var definition = model.random_definition(edit rng)
    if rng.below(4) == 0 { definition.gaps_up_to = 1 << 56 }

    period = Span { first: definition.period.first + shift, last: definition.period.last + shift }
    expected = finding_of(history, definition)
    found = finding_of(shifted(history, shift), Definition { ..definition, period })
    expect found?.range == expected?.range and found?.answer == expected?.answer
  }
}

// The dates that were asked about, and the finding after each reply.
data Interview { asked: List<Size>, findings: List<Finding> }

// Replies "I don't know" to the first finding's question, and to each next, until one is repeated.
fn never_knowing(history: History, definition: Definition, first: Finding) -> Interview {
  var asked = List<Size>(), findings = List<Finding>(), question = first.follow_up
  while question is some(next) and not asked.has(next.event) {
    asked.push(next.event)
    finding = finding_of(History { ..history, already_asked: asked }, definition)
      else panic("it's still consistent")
    question = finding.follow_up
    findings.push(finding)
  }

  Interview { asked, findings }
}

test "someone who never knows is asked about the dates that can change the answer, and no other" {
  var rng = random.new(17)
  for _ in 0..3000 {
    history = model.random_history(edit rng)
    var definition = model.random_definition(edit rng)
    if rng.below(2) == 0 { definition = needing(1, "work", definition.period) }
    definition.days_needed = 1 + rng.below(definition.period.size())
    first = finding_of(history, definition) else continue
    if first.answer != :uncertain { continue }

    interview = never_knowing(history, definition, first)
    for finding in interview.findings {
      expect finding.range == first.range and finding.answer == :uncertain
      expect finding.follow_up?.needs_more_dates() == first.follow_up?.needs_more_dates()
    }

    expect interview.findings.last() == first
    expect interview.asked.sorted() == model.events_that_matter(history, definition)
  }
}

// The search isn't exhaustive, so this allows the rate that the owner does.
test "at most 1 in 400 everyday interviews repeats a question before a date that matters" {
  set_time_limit(120s)
  (in_a_row, allows_gaps) = (each(false, true), each(false, true))
  var rng = random.new(18), uncertain = 0, missed = 0
  while uncertain < 800 {
    history = interviews.draw_history(edit rng)
    definition = interviews.draw_definition(edit rng, in_a_row, allows_gaps)
    :classified(first) = assess(history, [definition]) else panic("it's drawn from true days")
    if first.findings[0].answer != :uncertain { continue }

    asked = never_knowing(history, definition, first.findings[0]).asked
    var is_missed = false
    for event in 0..history.events.size {
      if not asked.has(event)
          and interviews.is_seen_to_matter(edit rng, history, first.windows, definition, event) {
        is_missed = true
      }
    }

    uncertain += 1
    missed += Int(is_missed)
  }

  expect missed <= uncertain / 400
}
