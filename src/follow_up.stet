// Picks the date that's most worth asking about, by trying each reply that could be given.
part bearing, follow_up_proofs

import random
import ./calendar { Day, Span, first_day, last_day }
import ./counting
import ./definition { Answer, DayRange, Definition, only_reach_matters }
import ./ordering { Event }
import ./reply_ranges { range_after_each }
import ./spells { Spell }
import ./timeline { Timeline }

// What the answer becomes if the person can only say that the event was somewhere in this span.
pub data Outcome { span: Span, answer: Answer }

// The outcomes split the event's window at each day on which the answer changes.
pub data FollowUp {
  event: Event,
  outcomes: List<Outcome>,

  // No reply to this would settle anything, but a date that's already been asked about could.
  another_could_settle: Bool = false,
}

// Says that the outcomes run from the first day to the last, with no gap and no overlap.
pub spec fn FollowUp.splits(self, first: Int, last: Int) -> Bool {
  @outcomes.size > 0
    and @outcomes[0].span.first == first
    and @outcomes[@outcomes.size - 1].span.last == last
    and every at in 1..@outcomes.size {
      @outcomes[at].span.first == @outcomes[at - 1].span.last + 1
    }
}

// Says that no day of any one date would settle the question.
pub fn FollowUp.needs_more_dates(self) -> Bool {
  claim result
    == (not @another_could_settle and every outcome in @outcomes { outcome.answer == :uncertain })

  @settles_nothing() and not @another_could_settle
}

// Says that no reply to this question would settle anything.
internal fn FollowUp.settles_nothing(self) -> Bool {
  claim result == every outcome in @outcomes { outcome.answer == :uncertain }

  @outcomes.all(outcome => outcome.answer == :uncertain)
}

// Says what the answer becomes if the event is known to be on this day.
pub spec fn is_answer_after(
  timeline: Timeline,
  counted: [Spell],
  definition: Definition,
  event: Event,
  day: Int,
  answer: Answer,
) -> Bool {
  if not timeline.admits(event, day) { return false }

  may_meet = any days: List<Int> {
    timeline.allows(days)
      and days[event] == day
      and definition.count(counted, days) >= definition.days_needed
  }

  may_miss = any days: List<Int> {
    timeline.allows(days)
      and days[event] == day
      and definition.count(counted, days) < definition.days_needed
  }

  (may_meet, may_miss) == (answer != :no, answer != :yes)
}

// Says that the outcomes give the right answer for each day on which the event could have been.
internal spec fn FollowUp.is_exact(
  self,
  timeline: Timeline,
  counted: [Spell],
  definition: Definition,
) -> Bool {
  @event < timeline.earliest.size
    and @splits(timeline.earliest[@event], timeline.latest[@event])
    and every outcome in @outcomes {
      every day in outcome.span.first..=outcome.span.last {
        is_answer_after(timeline, counted, definition, @event, day, outcome.answer)
      }
    }
}

pub spec fn cannot_settle(
  timeline: Timeline,
  counted: [Spell],
  definition: Definition,
  event: Event,
) -> Bool {
  event < timeline.earliest.size
    and every day in timeline.earliest[event]..=timeline.latest[event] {
      is_answer_after(timeline, counted, definition, event, day, :uncertain)
    }
}

// Says that one reading meets the threshold, and another misses it.
pub spec fn is_in_doubt(timeline: Timeline, counted: [Spell], definition: Definition) -> Bool {
  (any days: List<Int> { timeline.allows(days) and meets(counted, definition, days) })
    and any days: List<Int> {
      timeline.allows(days) and not meets(counted, definition, days)
    }
}

spec fn meets(counted: [Spell], definition: Definition, days: [Int]) -> Bool {
  definition.count(counted, days) >= definition.days_needed
}

// Says that moving the event can change the answer, with no other moved unless it has to be.
pub spec fn has_bearing(
  timeline: Timeline,
  counted: [Spell],
  definition: Definition,
  event: Event,
) -> Bool {
  any days: List<Int> {
    any moved: List<Int> {
      timeline.is_least_move(event, days, moved)
        and meets(counted, definition, days) != meets(counted, definition, moved)
    }
  }
}

// Says that the event isn't known to the day, and may be within the definition's reach.
pub fn is_askable(timeline: Timeline, event: Event, reach: Span) -> Bool {
  (first, last) = (timeline.earliest[event], timeline.latest[event])
  first < last and first <= reach.last and reach.first <= last
}

// Says that the question is exact and can change the answer, and that it calls for more dates just
// when no one date would do.
internal spec fn FollowUp.is_worth_asking(
  self,
  timeline: Timeline,
  counted: [Spell],
  definition: Definition,
) -> Bool {
  @is_exact(timeline, counted, definition)
    and is_askable(timeline, @event, definition.reach())
    and has_bearing(timeline, counted, definition, @event)
    and @needs_more_dates() == every event in 0..timeline.earliest.size {
      cannot_settle(timeline, counted, definition, event)
    }
}

// A date that's already been asked about gives way to the next best. If there's none, it's asked
// about again, since an uncertain answer always gets a question.
pub fn choose(
  timeline: Timeline,
  counted: [Spell],
  definition: Definition,
  already_asked: [Event],
) -> FollowUp? {
  proved require every spell in counted { timeline.knows(spell) }
  proved require is_in_doubt(timeline, counted, definition)

  claim result is some(chosen) and chosen.is_worth_asking(timeline, counted, definition)
  claim if result is some(chosen)
      and (already_asked.has(chosen.event) or chosen.settles_nothing()) {
    every event in 0..timeline.earliest.size {
      already_asked.has(event) or cannot_settle(timeline, counted, definition, event)
    }
  }

  ranked = worst_to_best(timeline, counted, definition)
  best = try best_of(timeline, counted, definition, ranked)
  if not already_asked.has(best.event) { return best }

  unasked = ranked.filter(next => not already_asked.has(next.event))
  if unasked.last_where(next => not next.settles_nothing()) is some(next) {
    proof settling_is_worth_asking(timeline, counted, definition, next)
    return next
  }

  proof none_can_settle(timeline, counted, definition, ranked, already_asked)

  movable = movable_dates(timeline, counted, definition)
  for next in reverse unasked {
    if finds_bearing(timeline, counted, definition, next.event, movable) {
      chosen = FollowUp { ..next, another_could_settle: not best.needs_more_dates() }
      proof stand_in_is_worth_asking(timeline, counted, definition, best, next, chosen)
      return chosen
    }
  }

  best
}

// Returns the question for someone who hasn't been asked about any date.
fn best_of(
  timeline: Timeline,
  counted: [Spell],
  definition: Definition,
  ranked: [FollowUp],
) -> FollowUp? {
  proved require every spell in counted { timeline.knows(spell) }
  proved require is_in_doubt(timeline, counted, definition)
  proved require lists_each_askable(timeline, counted, definition, ranked)

  claim result is some(best)
    and best.is_worth_asking(timeline, counted, definition)
    and not best.another_could_settle

  if ranked.last_where(asked => not asked.settles_nothing()) is some(best) {
    proof settling_is_worth_asking(timeline, counted, definition, best)
    return best
  }

  proof none_can_settle(timeline, counted, definition, ranked, [])

  // No one date will do, and even the best may only move counts that are far from the threshold.
  // So this supposes that the dates become known, worst first, until the answer hangs on the next.
  var known = timeline
  for at, asked in ranked {
    invariant known.is_part_of(timeline) and is_in_doubt(known, counted, definition)
    invariant every supposed in ranked[..at] {
      known.earliest[supposed.event] == known.latest[supposed.event]
    }

    day = vaguest_reply(known, counted, definition, asked.event) else {
      proof reply_shows_bearing(timeline, known, counted, definition, asked.event)
      return asked
    }

    known = known.restricted(asked.event, Span { first: day, last: day })
  }

  proof askable_dates_decide(timeline, known, counted, definition)
  none
}

// Of the replies that leave the answer uncertain, returns the first that leaves the widest range.
fn vaguest_reply(
  timeline: Timeline,
  counted: [Spell],
  definition: Definition,
  event: Event,
) -> Day? {
  proved require every spell in counted { timeline.knows(spell) }

  claim match result {
    some(day) => is_answer_after(timeline, counted, definition, event, day, :uncertain)
    none => can_settle(timeline, counted, definition, event)
  }

  replies = likely_replies(timeline.window(event), definition.reach())
  ranges = range_after_each(timeline, counted, definition, event, replies)
  at = ranges.find_max_by(range => (definition.answer(range) == :uncertain, range.width()))
    else panic("a window has a day")
  if definition.answer(ranges[at]) == :uncertain { replies.first + at } else { none }
}

// In order of importance: the share of replies that settle the question, how narrow a range they
// leave on average (its width, negated), the date's swing, and how early it's listed.
type Worth = (F64, F64, Int, Int)

data Candidate { asked: FollowUp, worth: Worth }

// Returns a follow-up for each date that could be asked about.
fn worst_to_best(timeline: Timeline, counted: [Spell], definition: Definition) -> List<FollowUp> {
  proved require every spell in counted { timeline.knows(spell) }

  claim lists_each_askable(timeline, counted, definition, result)

  var candidates = List<Candidate>()
  for event in 0..timeline.earliest.size {
    invariant every candidate in candidates {
      candidate.asked.is_fit_to_ask(timeline, counted, definition)
    }

    invariant every done in 0..event {
      if is_askable(timeline, done, definition.reach()) {
        any candidate in candidates { candidate.asked.event == done }
      }
    }

    if is_askable(timeline, event, definition.reach()) {
      candidates.push(weigh(timeline, counted, definition, event))
    }
  }

  candidates.sort_by(candidate => candidate.worth)
  candidates.map(candidate => candidate.asked)
}

fn weigh(timeline: Timeline, counted: [Spell], definition: Definition, event: Event) -> Candidate {
  proved require every spell in counted { timeline.knows(spell) }

  claim result.asked.event == event and result.asked.is_exact(timeline, counted, definition)
  claim not result.asked.another_could_settle
  claim if result.asked.settles_nothing() { cannot_settle(timeline, counted, definition, event) }

  window = timeline.window(event)
  replies = likely_replies(window, definition.reach())
  ranges = range_after_each(timeline, counted, definition, event, replies)
  answers = ranges.map(range => definition.answer(range))
  proof answers_hold(timeline, counted, definition, event, replies, ranges, answers)

  settled = answers.count(answer => answer != :uncertain)
  doubt = ranges.sum(range => range.width())
  worth: Worth = (
    F64(settled) / F64(ranges.size),
    -F64(doubt) / F64(ranges.size),
    swing(timeline, counted, definition, event),
    -event,
  )

  Candidate { asked: outcomes_of(event, window, replies, answers), worth }
}

// There's an answer for each day of `replies`. The rest of the window gets the nearest one.
fn outcomes_of(event: Event, window: Span, replies: Span, answers: [Answer]) -> FollowUp {
  proved require window.first <= replies.first and replies.last <= window.last
  proved require answers.size == replies.size()

  claim result.event == event and result.splits(window.first, window.last)
  claim not result.another_could_settle
  claim result.settles_nothing() == every answer in answers { answer == :uncertain }
  claim every outcome in result.outcomes { outcome.agrees_with(window, replies, answers) }

  var outcomes = List<Outcome>(), first: Int = window.first
  for at in 1..answers.size {
    // The outcomes so far stop just before `first`, and the days since then share one answer.
    invariant if outcomes.is_empty() {
      first == window.first
    } else {
      FollowUp { event, outcomes }.splits(window.first, first - 1)
    }

    invariant every day in first..replies.first + at {
      answers[at - 1] == answers[nearest(replies, day) - replies.first]
    }

    invariant every outcome in outcomes { outcome.agrees_with(window, replies, answers) }

    if answers[at] == answers[at - 1] { continue }
    outcomes.push(Outcome {
      span: Span { first, last: replies.first + at - 1 },
      answer: answers[at - 1],
    })

    first = replies.first + at
  }

  outcomes.push(Outcome {
    span: Span { first, last: window.last },
    answer: answers[answers.size - 1],
  })

  FollowUp { event, outcomes }
}

// An open end would outweigh every other reply with its thousands of years, so it only gets as many
// days as the definition's reach has.
fn likely_replies(window: Span, reach: Span) -> Span {
  var first: Int = window.first, last: Int = window.last
  if first == first_day {
    first = max(first, min(reach.first, window.last) - reach.size())
  }

  if last == last_day {
    last = min(last, max(reach.last, window.first) + reach.size())
  }

  Span { first, last }
}

// With two equally vague jobs, no one reply need narrow the range at all. This still tells their
// dates from those that don't matter: it's how far the count moves when the event crosses its
// window, while the others stay as early, or as late, as they can.
fn swing(timeline: Timeline, counted: [Spell], definition: Definition, event: Event) -> Int {
  by_delay = counting.in_reading(timeline.most_delayed(event), counted, definition)
    - counting.in_reading(timeline.earliest, counted, definition)
  by_advance = counting.in_reading(timeline.most_advanced(event), counted, definition)
    - counting.in_reading(timeline.latest, counted, definition)
  max(by_delay.abs(), by_advance.abs())
}
