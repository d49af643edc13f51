// Picks the date that's most worth asking about, by trying each reply that could be given.
import ./calendar { Span, first_day, last_day }
import ./counting
import ./definition { Answer, Definition }
import ./ordering { Event }
import ./reply_ranges { range_after_each }
import ./spells { Spell, days_covered }
import ./timeline { Timeline }

// What the answer becomes if the person can only say that the event was somewhere in this span.
pub data Outcome { span: Span, answer: Answer }

// The outcomes split the event's window at each day on which the answer changes.
pub data FollowUp { event: Event, outcomes: List<Outcome> }

// Says that an outcome's yes or no holds for every reading that puts the event in its span.
pub spec fn Outcome.is_safe(
  self,
  timeline: Timeline,
  counted: [Spell],
  definition: Definition,
  event: Event,
) -> Bool {
  every days: List<Int> {
    if @answer != :uncertain
        and timeline.allows(days)
        and event < days.size
        and @span.first <= days[event] <= @span.last {
      (days_covered(counted, days, definition.period) >= definition.days_needed)
        == (@answer == :yes)
    }
  }
}

// Says that the event isn't known to the day, and may be in the period.
pub fn is_askable(timeline: Timeline, event: Event, period: Span) -> Bool {
  (first, last) = (timeline.earliest[event], timeline.latest[event])
  first < last and first <= period.last and period.first <= last
}

// Of dates that are worth the same, it picks the first.
pub fn choose(timeline: Timeline, counted: [Spell], definition: Definition) -> FollowUp? {
  proved require every spell in counted { timeline.knows(spell) }

  claim if result is some(chosen) {
    chosen.event < timeline.earliest.size and is_askable(timeline, chosen.event, definition.period)
  } else {
    every event in 0..timeline.earliest.size { not is_askable(timeline, event, definition.period) }
  }

  claim if result is some(chosen) {
    every outcome in chosen.outcomes {
      outcome.is_safe(timeline, counted, definition, chosen.event)
    }
  }

  var best: (Event, Worth)? = none
  for event in 0..timeline.earliest.size {
    if not is_askable(timeline, event, definition.period) { continue }

    worth = worth_of(timeline, counted, definition, event)
    if best is some((_, highest)) and worth <= highest { continue }
    best = (event, worth)
  }

  (event, _) = try best
  FollowUp { event, outcomes: outcomes_of(timeline, counted, definition, event) }
}

// Each span is counted afresh, so that no yes or no rests on a range that was filled in.
fn outcomes_of(
  timeline: Timeline,
  counted: [Spell],
  definition: Definition,
  event: Event,
) -> List<Outcome> {
  proved require every spell in counted { timeline.knows(spell) }
  claim every outcome in result { outcome.is_safe(timeline, counted, definition, event) }

  var outcomes = List<Outcome>()
  for span in split_window(timeline, counted, definition, event) {
    range = counting.day_range(timeline.restricted(event, span), counted, definition.period)
    outcomes.push(Outcome { span, answer: definition.answer(range) })
  }

  outcomes
}

fn split_window(
  timeline: Timeline,
  counted: [Spell],
  definition: Definition,
  event: Event,
) -> List<Span> {
  proved require every spell in counted { timeline.knows(spell) }

  window = timeline.window(event)
  replies = likely_replies(window, definition.period)
  ranges = range_after_each(timeline, counted, definition.period, event, replies)
  var spans = List<Span>(), first: Int = window.first
  for at in 1..ranges.size {
    if definition.answer(ranges[at]) == definition.answer(ranges[at - 1]) { continue }
    spans.push(Span { first, last: replies.first + at - 1 })
    first = replies.first + at
  }

  spans + [Span { first, last: window.last }]
}

// In order of importance: the share of replies that settle the question, how narrow a range they
// leave on average (its width, negated), and the date's swing.
type Worth = (F64, F64, Int)

fn worth_of(timeline: Timeline, counted: [Spell], definition: Definition, event: Event) -> Worth {
  proved require every spell in counted { timeline.knows(spell) }

  replies = likely_replies(timeline.window(event), definition.period)
  ranges = range_after_each(timeline, counted, definition.period, event, replies)
  settled = ranges.count(range => definition.answer(range) != :uncertain)
  doubt = ranges.sum(range => range.most - range.fewest)
  (
    F64(settled) / F64(ranges.size),
    -F64(doubt) / F64(ranges.size),
    swing(timeline, counted, definition.period, event),
  )
}

// An open end would outweigh every other reply with its thousands of years, so it only gets as many
// days as the period has.
fn likely_replies(window: Span, period: Span) -> Span {
  var first: Int = window.first, last: Int = window.last
  if first == first_day {
    first = max(first, min(period.first, window.last) - period.size())
  }

  if last == last_day {
    last = min(last, max(period.last, window.first) + period.size())
  }

  Span { first, last }
}

// With two equally vague jobs, no one reply need narrow the range at all. This still tells their
// dates from those that don't matter: it's how far the count moves when the event crosses its
// window, while the others stay as early, or as late, as they can.
fn swing(timeline: Timeline, counted: [Spell], period: Span, event: Event) -> Int {
  window = timeline.window(event)
  delayed = timeline.restricted(event, Span { first: window.last, last: window.last }).earliest
  advanced = timeline.restricted(event, Span { first: window.first, last: window.first }).latest
  by_delay = counting.in_reading(delayed, counted, period)
    - counting.in_reading(timeline.earliest, counted, period)
  by_advance = counting.in_reading(advanced, counted, period)
    - counting.in_reading(timeline.latest, counted, period)
  max(by_delay.abs(), by_advance.abs())
}
