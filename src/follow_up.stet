// Picks the date that's most worth asking about, by trying each reply that could be given.
part follow_up_proofs

import ./calendar { Span, first_day, last_day }
import ./counting
import ./definition { Answer, DayRange, Definition }
import ./ordering { Event }
import ./reply_ranges { range_after_each }
import ./spells { Spell, days_covered }
import ./timeline { Timeline }

// What the answer becomes if the person can only say that the event was somewhere in this span.
pub data Outcome { span: Span, answer: Answer }

// The outcomes split the event's window at each day on which the answer changes.
pub data FollowUp { event: Event, outcomes: List<Outcome> }

// Says that the outcomes run from the first day to the last, with no gap and no overlap.
pub spec fn FollowUp.splits(self, first: Int, last: Int) -> Bool {
  @outcomes.size > 0
    and @outcomes[0].span.first == first
    and @outcomes[@outcomes.size - 1].span.last == last
    and every at in 1..@outcomes.size {
      @outcomes[at].span.first == @outcomes[at - 1].span.last + 1
    }
}

// Says that no reply to this question would settle anything.
pub fn FollowUp.needs_more_dates(self) -> Bool {
  claim result == every outcome in @outcomes { outcome.answer == :uncertain }

  @outcomes.all(outcome => outcome.answer == :uncertain)
}

// Says what the answer becomes if the event is known to be on this day.
pub spec fn is_answer_after(
  timeline: Timeline,
  counted: [Spell],
  definition: Definition,
  event: Event,
  day: Int,
  answer: Answer,
) -> Bool {
  if not timeline.admits(event, day) { return false }

  may_meet = any days: List<Int> {
    timeline.allows(days)
      and days[event] == day
      and days_covered(counted, days, definition.period) >= definition.days_needed
  }

  may_miss = any days: List<Int> {
    timeline.allows(days)
      and days[event] == day
      and days_covered(counted, days, definition.period) < definition.days_needed
  }

  (may_meet, may_miss) == (answer != :no, answer != :yes)
}

// Says that the outcomes give the right answer for each day on which the event could have been.
pub spec fn FollowUp.is_exact(
  self,
  timeline: Timeline,
  counted: [Spell],
  definition: Definition,
) -> Bool {
  @event < timeline.earliest.size
    and @splits(timeline.earliest[@event], timeline.latest[@event])
    and every outcome in @outcomes {
      every day in outcome.span.first..=outcome.span.last {
        is_answer_after(timeline, counted, definition, @event, day, outcome.answer)
      }
    }
}

pub spec fn cannot_settle(
  timeline: Timeline,
  counted: [Spell],
  definition: Definition,
  event: Event,
) -> Bool {
  event < timeline.earliest.size
    and every day in timeline.earliest[event]..=timeline.latest[event] {
      is_answer_after(timeline, counted, definition, event, day, :uncertain)
    }
}

// Says that moving the event can change the count, with no other moved unless it has to be.
pub spec fn has_bearing(timeline: Timeline, counted: [Spell], period: Span, event: Event) -> Bool {
  any days: List<Int> {
    any moved: List<Int> {
      timeline.is_least_move(event, days, moved)
        and days_covered(counted, days, period) != days_covered(counted, moved, period)
    }
  }
}

// Says that the event isn't known to the day, and may be in the period.
pub fn is_askable(timeline: Timeline, event: Event, period: Span) -> Bool {
  (first, last) = (timeline.earliest[event], timeline.latest[event])
  first < last and first <= period.last and period.first <= last
}

// `range` is what's known so far, and its answer is uncertain.
pub fn choose(
  timeline: Timeline,
  counted: [Spell],
  definition: Definition,
  range: DayRange,
) -> FollowUp? {
  proved require every spell in counted { timeline.knows(spell) }
  proved require counting.is_range(timeline, counted, definition.period, range)
  proved require definition.answer(range) == :uncertain

  claim result is some(chosen)
    and chosen.is_exact(timeline, counted, definition)
    and is_askable(timeline, chosen.event, definition.period)
    and has_bearing(timeline, counted, definition.period, chosen.event)
  claim if result is some(chosen) and chosen.needs_more_dates() {
    every event in 0..timeline.earliest.size { cannot_settle(timeline, counted, definition, event) }
  }

  proof askable_dates_decide(timeline, timeline, counted, definition.period, range)
  prove every event in 0..timeline.earliest.size {
    if not is_askable(timeline, event, definition.period) {
      cannot_settle(timeline, counted, definition, event)
    }
  } by {
    unaskable_cannot_settle(timeline, counted, definition, event)
  }

  best = try best_candidate(timeline, counted, definition)
  proof effect_shows_bearing(timeline, counted, definition, range, best)
  if best.worth.2 > 0 or best.ranges.any(left => left != range) { return best.asked }

  // Where spells stand in for each other, no date may show any effect by itself.
  event = try first_to_narrow(timeline, counted, definition.period, range)
  weigh(timeline, counted, definition, event).asked
}

// Supposes that the dates turn out, one after another, to be as early as they can. Returns the
// first whose reply then narrows the range.
fn first_to_narrow(timeline: Timeline, counted: [Spell], period: Span, range: DayRange) -> Event? {
  proved require every spell in counted { timeline.knows(spell) }
  proved require counting.is_range(timeline, counted, period, range) and range.fewest < range.most

  claim result is some(event)
    and event < timeline.earliest.size
    and is_askable(timeline, event, period)
    and has_bearing(timeline, counted, period, event)

  var known = timeline
  for event, day in timeline.earliest {
    // The dates that were supposed so far have left the range as it was.
    invariant is_early_up_to(timeline, period, event, known)
      and counting.is_range(known, counted, period, range)

    if not is_askable(timeline, event, period) { continue }

    next = known.restricted(event, Span { first: day, last: day })
    left = counting.day_range(next, counted, period)
    proof narrowing_shows_bearing(timeline, counted, period, event, known, range, next, left)
    if left != range { return event }
    known = next
  }

  proof askable_dates_decide(timeline, known, counted, period, range)
  none
}

// In order of importance: the share of replies that settle the question, how narrow a range they
// leave on average (its width, negated), and the date's swing.
type Worth = (F64, F64, Int)

// A date that could be asked about, with the range that each likely reply would leave.
data Candidate { asked: FollowUp, ranges: List<DayRange>, worth: Worth }

// Of dates that are worth the same, it picks the first.
fn best_candidate(timeline: Timeline, counted: [Spell], definition: Definition) -> Candidate? {
  proved require every spell in counted { timeline.knows(spell) }

  claim is_best_up_to(timeline, counted, definition, timeline.earliest.size, result)

  var best: Candidate? = none
  for event in 0..timeline.earliest.size {
    if not is_askable(timeline, event, definition.period) { continue }

    candidate = weigh(timeline, counted, definition, event)
    if best is some(leader) and candidate.worth <= leader.worth { continue }
    best = candidate
  }

  best
}

fn weigh(timeline: Timeline, counted: [Spell], definition: Definition, event: Event) -> Candidate {
  proved require every spell in counted { timeline.knows(spell) }

  claim result.asked.event == event and result.is_true(timeline, counted, definition)

  window = timeline.window(event)
  replies = likely_replies(window, definition.period)
  ranges = range_after_each(timeline, counted, definition.period, event, replies)
  answers = ranges.map(range => definition.answer(range))
  proof answers_hold(timeline, counted, definition, event, replies, ranges, answers)

  settled = answers.count(answer => answer != :uncertain)
  doubt = ranges.sum(range => range.most - range.fewest)
  worth = (
    share(settled, ranges.size),
    -F64(doubt) / F64(ranges.size),
    swing(timeline, counted, definition.period, event),
  )

  asked = outcomes_of(event, window, replies, answers)

  prove asked.is_exact(timeline, counted, definition)
  prove asked.needs_more_dates() == (settled == 0)
  prove if asked.needs_more_dates() { cannot_settle(timeline, counted, definition, event) }
  Candidate { asked, ranges, worth }
}

fn share(some_of: Size, total: Size) -> F64 {
  proved require total > 0

  claim if some_of == 0 { result == 0.0 } else { result > 0.0 }

  F64(some_of) / F64(total)
}

// There's an answer for each day of `replies`. The rest of the window gets the nearest one.
fn outcomes_of(event: Event, window: Span, replies: Span, answers: [Answer]) -> FollowUp {
  proved require window.first <= replies.first and replies.last <= window.last
  proved require answers.size == replies.size()

  claim result.event == event and result.splits(window.first, window.last)
  claim result.needs_more_dates() == every answer in answers { answer == :uncertain }
  claim every outcome in result.outcomes { outcome.agrees_with(window, replies, answers) }

  var outcomes = List<Outcome>(), first: Int = window.first
  for at in 1..answers.size {
    invariant if outcomes.is_empty() {
      first == window.first
    } else {
      FollowUp { event, outcomes }.splits(window.first, first - 1)
    }

    invariant every day in first..replies.first + at {
      answers[at - 1] == answers[nearest(replies, day) - replies.first]
    }

    invariant every outcome in outcomes { outcome.agrees_with(window, replies, answers) }

    if answers[at] == answers[at - 1] { continue }
    outcomes.push(Outcome {
      span: Span { first, last: replies.first + at - 1 },
      answer: answers[at - 1],
    })

    first = replies.first + at
  }

  outcomes.push(Outcome {
    span: Span { first, last: window.last },
    answer: answers[answers.size - 1],
  })

  FollowUp { event, outcomes }
}

// An open end would outweigh every other reply with its thousands of years, so it only gets as many
// days as the period has.
fn likely_replies(window: Span, period: Span) -> Span {
  var first: Int = window.first, last: Int = window.last
  if first == first_day {
    first = max(first, min(period.first, window.last) - period.size())
  }

  if last == last_day {
    last = min(last, max(period.last, window.first) + period.size())
  }

  Span { first, last }
}

// With two equally vague jobs, no one reply need narrow the range at all. This still tells their
// dates from those that don't matter: it's how far the count moves when the event crosses its
// window, while the others stay as early, or as late, as they can.
fn swing(timeline: Timeline, counted: [Spell], period: Span, event: Event) -> Int {
  claim if result > 0 { has_bearing(timeline, counted, period, event) }

  window = timeline.window(event)
  delayed = timeline.restricted(event, Span { first: window.last, last: window.last }).earliest
  advanced = timeline.restricted(event, Span { first: window.first, last: window.first }).latest
  prove timeline.is_least_move(event, timeline.earliest, delayed)
  prove timeline.is_least_move(event, timeline.latest, advanced)
  by_delay = counting.in_reading(delayed, counted, period)
    - counting.in_reading(timeline.earliest, counted, period)
  by_advance = counting.in_reading(advanced, counted, period)
    - counting.in_reading(timeline.latest, counted, period)
  max(by_delay.abs(), by_advance.abs())
}
