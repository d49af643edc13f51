// Draws a small questionnaire and histories, and writes them as the two JSON files. It imports
// nothing of the program's.
import random

// Days are numbered from 0 to `far_future`. No phrase or gap tells the days before day 1 apart, so
// day 0 stands for them all, and the last day does the same at the other end.
pub const dates: List<Text> = [
  "2020-02-23",
  "2020-02-24",
  "2020-02-25",
  "2020-02-26",
  "2020-02-27",
  "2020-02-28",
  "2020-02-29",
  "2020-03-01",
  "2020-03-02",
  "2020-03-03",
  "2020-03-04",
  "2020-03-05",
]

pub const far_past = 0
pub const far_future = 11
pub const census_day = 8
const kinds: List<Text> = ["work", "home", "study"]
const event_names: List<Text> = ["moved", "hired", "quit", "born"]

pub data Phrase { text: Text, first: Int, last: Int }

pub data Question {
  name: Text,
  counts: List<Text>,
  period: Phrase,
  threshold: Text,
  days_needed: Int,
  in_a_row: Bool = false,
  gaps_up_to: Int = 0,
}

pub type Ending = through(Int) | until(Int) | ongoing
pub data Stint { kind: Text, from: Int?, ending: Ending }

pub data Person {
  name: Text,
  events: List<Text>,
  phrases: List<List<Phrase>>,  // All that was said of each event.
  chains: List<List<Int>>,
  stints: List<Stint>,
  already_asked: List<Int>? = none,
}

fn draw_closed_phrase(edit rng: random.Rng) -> Phrase {
  (a, b) = (3 + rng.below(7), 3 + rng.below(7))
  (first, last) = (min(a, b), max(a, b))
  size = last - first + 1
  text = if last == census_day {
    if size == 1 { "census day" } else { "past {size} days" }
  } else {
    if size == 1 { dates[first] } else { "{dates[first]} to {dates[last]}" }
  }

  Phrase { text, first, last }
}

fn draw_phrase(edit rng: random.Rng) -> Phrase {
  day = 4 + rng.below(5)
  match rng.below(10) {
    0 => Phrase { text: "before {dates[day]}", first: far_past, last: day - 1 }
    1 => Phrase { text: "after {dates[day]}", first: day + 1, last: far_future }
    2 => Phrase { text: "{dates[day]} or earlier", first: far_past, last: day }
    3 => Phrase { text: "{dates[day]} or later", first: day, last: far_future }
    else => draw_closed_phrase(edit rng)
  }
}

// Returns that many different items, in any order.
fn draw_some<T: Copy>(edit rng: random.Rng, items: [T], count: Int) -> List<T> {
  var drawn = copy items
  rng.shuffle(edit drawn)
  drawn.truncate(count)
  drawn
}

// Its period may be one that's refused.
pub fn draw_question(edit rng: random.Rng, name: Str) -> Question {
  period = draw_phrase(edit rng)
  size = period.last - period.first + 1
  least = 1 + rng.below(size)
  (threshold, days_needed): (Text, Int) = match rng.below(4) {
    0 => ("any", 1)
    1 => ("most", (size + 1).ceil_div(2))
    2 => ("all", size)
    else => ("{least} days", least)
  }

  kind_count = 1 + rng.below(kinds.size)
  Question { name, counts: draw_some(edit rng, kinds, kind_count), period, threshold, days_needed }
}

// Gives the question either setting, or both.
pub fn draw_settings(edit rng: random.Rng, question: Question) -> Question {
  gaps_up_to = rng.below(3)
  Question { ..question, in_a_row: gaps_up_to == 0 or rng.below(2) == 0, gaps_up_to }
}

// An event may have no date, an open one or two, and the history may contradict itself.
pub fn draw_person(edit rng: random.Rng, name: Str) -> Person {
  count = 2 + rng.below(3)
  positions = List.filled_by(count, event => event)
  phrases = List.filled_by(count, _ => {
    List.filled_by([0, 1, 1, 1, 1, 2][rng.below(6)], _ => draw_phrase(edit rng))
  })

  chains = List.filled_by([0, 0, 1, 2][rng.below(4)], _ => {
    length = 2 + rng.below(2)
    draw_some(edit rng, positions, length)
  })

  stints = List.filled_by(1 + rng.below(3), _ => {
    ends = draw_some(edit rng, positions, 2).sorted()
    Stint {
      kind: kinds[rng.below(kinds.size)],
      from: if rng.below(5) == 0 { none } else { ends[0] },
      ending: match rng.below(5) {
        0 => :ongoing
        1 | 2 => :through(ends[1])
        else => :until(ends[1])
      },
    }
  })

  Person { name, events: draw_some(edit rng, event_names, count), phrases, chains, stints }
}

// Lists none, some or all of the person's events as already asked about, in any order.
pub fn draw_asked(edit rng: random.Rng, person: Person) -> Person {
  count = rng.below(person.events.size + 1)
  positions = List.filled_by(person.events.size, event => event)
  Person { ..person, already_asked: draw_some(edit rng, positions, count) }
}

fn array(items: [Text]) -> Text { "[" + items.join(", ") + "]" }
fn object(members: [Text]) -> Text { `{` + members.join(", ") + "}" }
fn member(name: Str, value: Str) -> Text { "{quoted(name)}: {value}" }
fn quoted(text: Str) -> Text { "\"{text}\"" }

pub fn questionnaire_json(questions: [Question]) -> Text {
  definitions = questions.map(
    question => object(
      [
        member("name", quoted(question.name)),
        member("counts", array(question.counts.map(kind => quoted(kind)))),
        member("period", quoted(question.period.text)),
        member("threshold", quoted(question.threshold)),
      ][..] + settings_json(question)
    )
  )

  object([
    member("census_date", quoted(dates[census_day])),
    member("kinds", array(kinds.map(kind => quoted(kind)))),
    member("definitions", array(definitions)),
  ])
}

fn settings_json(question: Question) -> List<Text> {
  var members = List<Text>()
  if question.in_a_row { members.push(member("in_a_row", "true")) }
  if question.gaps_up_to > 0 {
    members.push(member("gaps_up_to", quoted("{question.gaps_up_to} days")))
  }

  members
}

pub fn histories_json(people: [Person]) -> Text {
  array(people.map(person => history_json(person)))
}

fn history_json(person: Person) -> Text {
  names = person.events.map(name => quoted(name))
  said = List.filled_by(names.size, event => {
    member(person.events[event], array(person.phrases[event].map(phrase => quoted(phrase.text))))
  })

  spells = person.stints.map(stint => object([
    member("kind", quoted(stint.kind)),
    if stint.from is some(event) { member("from", names[event]) } else { member("always", "true") },
    match stint.ending {
      :through(event) => member("through", names[event])
      :until(event) => member("until", names[event])
      :ongoing => member("ongoing", "true")
    },
  ]))

  var members: List<Text> = [
    member("name", quoted(person.name)),
    member("dates", object(said)),
    member("order", array(person.chains.map(chain => array(chain.map(event => names[event]))))),
    member("spells", array(spells)),
  ]
  if person.already_asked is some(asked) {
    members.push(member("already_asked", array(asked.map(event => names[event]))))
  }

  object(members)
}
