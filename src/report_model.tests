// Works out the report for a drawn census by listing every reading. It follows README.md and
// NOTES.md, and imports nothing of the program's.
import ./drawn_census { Person, Question, Stint, census_day, dates, far_future, far_past }

type Reading = List<Int>
type Demand = within(event: Int, first: Int, last: Int) | precedes(Int, Int)

// One thing that a person said, and its line if it's part of a clash.
data Remark { demand: Demand, line: Text }

fn remarks_of(person: Person) -> List<Remark> {
  names = person.events.map(name => "\"{name}\"")
  var remarks = List<Remark>()
  for event, phrases in person.phrases {
    for phrase in phrases {
      line = "{names[event]} was {phrase.text} ({span_text(phrase.first, phrase.last)})"
      remarks.push(Remark { demand: :within(event, phrase.first, phrase.last), line })
    }
  }

  for chain in person.chains {
    for at in 1..chain.size {
      line = "{names[chain[at - 1]]} came before {names[chain[at]]}"
      remarks.push(Remark { demand: :precedes(chain[at - 1], chain[at]), line })
    }
  }

  for stint in person.stints {
    start = stint.from else continue
    end = match stint.ending {
      :through(event) | :until(event) => event
      :ongoing => continue
    }

    line = "a spell of {stint.kind} ran from {names[start]} to {names[end]}"
    remarks.push(Remark { demand: :precedes(start, end), line })
  }

  remarks
}

// Lists each way to give the events numbers from 0 to `highest` that passes the test.
fn assignments(count: Int, highest: Int, is_allowed: fn([Int]) -> Bool) -> List<Reading> {
  var found: List<Reading> = [[]]
  for _ in 0..count {
    found = found.flat_map(start => List.filled_by(highest + 1, next => start + [next]))
    found.retain(start => is_allowed(start))
  }

  found
}

fn readings_of(count: Int, remarks: [Remark]) -> List<Reading> {
  lineups = assignments(count, count - 1, places => remarks.all(remark => {
    :precedes(a, b) = remark.demand else return true
    max(a, b) >= places.size or places[a] < places[b]
  }))

  if lineups.is_empty() { return [] }
  assignments(count, far_future, days => remarks.all(remark => match remark.demand {
    :within(event, first, last) => event >= days.size or first <= days[event] <= last
    :precedes(a, b) => max(a, b) >= days.size or days[a] <= days[b]
  }))
}

// Says that the lines are the person's own remarks, that they clash, and that each is needed.
pub fn is_clash(person: Person, lines: [Str]) -> Bool {
  remarks = remarks_of(person)
  clash = lines.filter_map(line => remarks.first_where(remark => "    {remark.line}" == line))
  if clash.size != lines.size or not readings_of(person.events.size, clash).is_empty() {
    return false
  }

  clash.all(dropped => {
    not readings_of(person.events.size, clash.filter(remark => remark != dropped)).is_empty()
  })
}

fn covers(stint: Stint, days: [Int], day: Int) -> Bool {
  if stint.from is some(event) and day < days[event] { return false }
  match stint.ending {
    :through(event) => day <= days[event]
    :until(event) => day < days[event]
    :ongoing => true
  }
}

fn count_in(days: [Int], person: Person, question: Question) -> Int {
  covered = List.filled_by(far_future + 1, day => {
    person.stints.any(stint => question.counts.has(stint.kind) and covers(stint, days, day))
  })

  var counts = List<Bool>()
  for stretch in covered.chunks_by(is_covered => is_covered) {
    is_at_an_end = counts.is_empty() or counts.size + stretch.size == covered.size
    is_short_gap = not is_at_an_end and stretch.size <= question.gaps_up_to
    counts.grow_by(stretch.size, stretch[0] or is_short_gap)
  }

  var total = 0, run = 0, longest = 0
  for day in question.period.first..=question.period.last {
    total += Int(counts[day])
    run = if counts[day] { run + 1 } else { 0 }
    longest = max(longest, run)
  }

  if question.in_a_row { longest } else { total }
}

// A reading, with the days that it counts toward one question.
data Counted { days: Reading, count: Int }

fn extremes(numbers: [Int]) -> (Int, Int) {
  (numbers.min() else panic("there's a reading"), numbers.max() else panic("there's a reading"))
}

fn answer_of(readings: [Counted], question: Question) -> Text {
  met = readings.count(reading => reading.count >= question.days_needed)
  if met == readings.size { "yes" } else if met == 0 { "no" } else { "uncertain" }
}

// Returns the readings that each day would leave, as a reply about the event.
fn by_reply(readings: [Counted], event: Int) -> List<List<Counted>> {
  List.filled_by(far_future + 1, day => readings.filter(reading => reading.days[event] == day))
}

// Returns the share of replies that settle the question, the mean width of the range that they
// leave (negated), and how far the date moves the count.
fn worth_of(readings: [Counted], question: Question, event: Int) -> (F64, F64, Int) {
  left = by_reply(readings, event)
  (first, last) = extremes(readings.map(reading => reading.days[event]))
  start = question.period.first - question.gaps_up_to
  end = question.period.last + question.gaps_up_to
  size = end - start + 1
  from = if first == far_past { min(start, last) - size } else { first }
  to = if last == far_future { max(end, first) + size } else { last }

  var settled = 0, width = 0
  for reply in from..=to {
    rest = left[reply.clamp(far_past, far_future)]
    (fewest, most) = extremes(rest.map(reading => reading.count))
    settled += Int(answer_of(rest, question) != "uncertain")
    width += most - fewest
  }

  replies = F64(to - from + 1)
  by_delay = earliest_count(left[last]) - earliest_count(readings)
  by_advance = latest_count(left[first]) - latest_count(readings)
  (F64(settled) / replies, -F64(width) / replies, max(by_delay.abs(), by_advance.abs()))
}

// Readings are listed in order, so the first has every event as early as it can be.
fn earliest_count(readings: [Counted]) -> Int { readings[0].count }
fn latest_count(readings: [Counted]) -> Int { readings[readings.size - 1].count }

// Returns the readings that each reply would leave, for the replies that leave the answer open.
fn left_open(readings: [Counted], question: Question, event: Int) -> List<List<Counted>> {
  by_reply(readings, event)
    .filter(rest => not rest.is_empty() and answer_of(rest, question) == "uncertain")
}

// Gives each event in turn the day that leaves the most doubt, and returns the first that has none.
fn first_to_decide(readings: [Counted], question: Question, events: [Int]) -> Int {
  open = left_open(readings, question, events[0])
  widths = open.map(rest => {
    (fewest, most) = extremes(rest.map(reading => reading.count))
    most - fewest
  })

  widest = widths.find_where(width => width == widths.max()) else return events[0]
  first_to_decide(open[widest], question, events[1..])
}

// Says that moving the event by a day, with those that then have to move, turns some answer.
fn matters(readings: [Counted], person: Person, question: Question, event: Int) -> Bool {
  meets = Map.of(readings, reading => (reading.days, reading.count >= question.days_needed))
  remarks = remarks_of(person)
  meets.any((days, is_met) => [-1, 1].any(step => {
    var moved = copy days
    moved[event] += step
    for _ in 0..days.size {
      for remark in remarks {
        if remark.demand is :precedes(a, b) and moved[a] > moved[b] {
          moved[if step > 0 { b } else { a }] += step
        }
      }
    }

    is_met != (meets.get(moved) else return false)
  }))
}

fn follow_up_text(readings: [Counted], person: Person, question: Question) -> Text {
  worths = List.filled_by(person.events.size, event => worth_of(readings, question, event))
  worst_first = List.filled_by(worths.size, at => at).reversed().sorted_by(at => worths[at])
  ranked = worst_first.reversed()
  takes_several = worths.all(worth => worth.0 == 0.0)
  var event = if takes_several {
    first_to_decide(readings, question, worst_first)
  } else {
    ranked[0]
  }

  if person.already_asked is some(asked) and asked.has(event) {
    event = ranked.first_where(
      next => not asked.has(next) and matters(readings, person, question, next)
    ) else event
  }

  is_repeat = person.already_asked is some(asked) and asked.has(event)
  var text = "      Ask {if is_repeat { "again " } else { "" }}when \"{person.events[event]}\" was"
  if takes_several {
    return "{text}, though it will take more than one date to settle this\n"
  }

  var replies = List<(Int, Text)>()
  for day, rest in by_reply(readings, event) {
    if not rest.is_empty() { replies.push((day, answer_of(rest, question))) }
  }

  for run in replies.chunks_by(reply => reply.1) {
    text += "\n        if {span_text(run[0].0, run[run.size - 1].0)}: {run[0].1}"
  }

  text + "\n"
}

// Returns the person's part of the report, or none if the history contradicts itself.
pub fn person_text(person: Person, questions: [Question]) -> Text? {
  readings = readings_of(person.events.size, remarks_of(person))
  if readings.is_empty() { return none }

  var text = "{person.name}\n  Dates\n"
  for event, name in person.events {
    (first, last) = extremes(readings.map(days => days[event]))
    text += "    {name}: {span_text(first, last)}\n"
  }

  text += "  Answers\n"
  for question in questions {
    counted = readings.map(days => Counted { days, count: count_in(days, person, question) })
    (fewest, most) = extremes(counted.map(reading => reading.count))
    range = if fewest == most { days_text(most) } else { "{fewest} to {most} days" }
    answer = answer_of(counted, question)
    text += "    {question.name}: {answer} ({range}{row_text(question)})\n"
    if answer == "uncertain" { text += follow_up_text(counted, person, question) }
  }

  text
}

// Returns why the question is refused, or none if it's accepted.
pub fn refusal_of(question: Question) -> Text? {
  start = "definition \"{question.name}\": the period \"{question.period.text}\""
  if question.period.first == far_past { return "{start} has no first day" }
  if question.period.last > census_day { "{start} ends after census day" } else { none }
}

pub fn definitions_text(questions: [Question]) -> Text {
  var text = "Definitions\n"
  for question in questions {
    (first, last) = (question.period.first, question.period.last)
    needed = "at least {days_text(question.days_needed)}{row_text(question)} of {last - first + 1}"
    text += "  {question.name}: {needed} ({span_text(first, last)})"
    if question.gaps_up_to > 0 {
      text += ", counting gaps of up to {days_text(question.gaps_up_to)}"
    }

    text += "\n"
  }

  text
}

fn row_text(question: Question) -> Str {
  if question.in_a_row { " in a row" } else { "" }
}

fn days_text(count: Int) -> Text {
  if count == 1 { "1 day" } else { "{count} days" }
}

fn span_text(first: Int, last: Int) -> Text {
  if first == far_past and last == far_future { return "any day" }
  if first == far_past { return "{dates[last]} or earlier" }
  if last == far_future { return "{dates[first]} or later" }
  if first == last { dates[first] } else { "{dates[first]} to {dates[last]}" }
}
