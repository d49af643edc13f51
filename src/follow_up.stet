// Picks the date that's most worth asking about, by trying each reply that could be given.
part follow_up_proofs

import ./bearing
import ./calendar { Day, Span, first_day, last_day }
import ./counting
import ./definition { Answer, DayRange, Definition }
import ./ordering { Event }
import ./reply_ranges { range_after_each }
import ./settling {
  are_exact, can_settle, cannot_settle, has_bearing, is_answer_after, is_in_doubt,
  is_right_question,
}
import ./spells { Spell }
import ./timeline { Timeline }

// What the answer becomes if the person can only say that the event was somewhere in this span.
pub data Outcome { span: Span, answer: Answer }

// The outcomes split the event's window at each day on which the answer changes.
pub data FollowUp {
  event: Event,
  outcomes: List<Outcome>,

  // No reply to this would settle anything, but a date that's already been asked about could.
  another_could_settle: Bool = false,
}

// Says that the outcomes run from the first day to the last, with no gap and no overlap.
pub spec fn FollowUp.splits(self, first: Int, last: Int) -> Bool {
  run_from(@outcomes, first, last)
}

pub spec fn run_from(outcomes: [Outcome], first: Int, last: Int) -> Bool {
  outcomes.size > 0
    and outcomes[0].span.first == first
    and outcomes[outcomes.size - 1].span.last == last
    and every at in 1..outcomes.size { outcomes[at].span.first == outcomes[at - 1].span.last + 1 }
}

// Says that no day of any one date would settle the question.
pub fn FollowUp.needs_more_dates(self) -> Bool {
  claim result
    == (not @another_could_settle and every outcome in @outcomes { outcome.answer == :uncertain })

  settle_nothing(@outcomes) and not @another_could_settle
}

pub fn settle_nothing(outcomes: [Outcome]) -> Bool {
  claim result == every outcome in outcomes { outcome.answer == :uncertain }

  outcomes.all(outcome => outcome.answer == :uncertain)
}

pub fn choose(
  timeline: Timeline,
  counted: [Spell],
  definition: Definition,
  already_asked: [Event],
) -> FollowUp? {
  proved require every spell in counted { timeline.knows(spell) }
  proved require is_in_doubt(timeline, counted, definition)

  claim result is some(asked) and is_right_question(timeline, counted, definition, asked)
  claim if result is some(asked)
      and (already_asked.has(asked.event) or settle_nothing(asked.outcomes)) {
    every event in 0..timeline.earliest.size {
      already_asked.has(event) or cannot_settle(timeline, counted, definition, event)
    }
  }

  ranked = worst_to_best(timeline, counted, definition)
  Candidate { event, outcomes } = try pick(timeline, counted, definition, ranked, already_asked)
  proof ranking_shows_who_settles(timeline, counted, definition, ranked)

  another_could_settle = settle_nothing(outcomes) and ranked.any(other => other.could_settle())
  FollowUp { event, outcomes, another_could_settle }
}

// A date that's already been asked about gives way to the next best. If there's none, it's asked
// about again, since an uncertain answer always gets a question.
fn pick(
  timeline: Timeline,
  counted: [Spell],
  definition: Definition,
  ranked: [Candidate],
  already_asked: [Event],
) -> Candidate? {
  proved require every spell in counted { timeline.knows(spell) }
  proved require is_in_doubt(timeline, counted, definition)
  proved require lists_each_candidate(timeline, counted, definition, ranked)

  claim result is some(chosen)
    and ranked.has(chosen)
    and has_bearing(timeline, counted, definition, chosen.event)
  claim if result is some(chosen)
      and (already_asked.has(chosen.event) or not chosen.could_settle()) {
    every other in ranked { already_asked.has(other.event) or not other.could_settle() }
  }

  proof settling_shows_bearing(timeline, counted, definition, ranked)
  decisive = ranked.filter(candidate => candidate.could_settle())
  if decisive.last_where(next => not already_asked.has(next.event)) is some(next) { return next }

  best = try (decisive.last() else first_to_decide(timeline, counted, definition, ranked))
  if not already_asked.has(best.event) { return best }

  movable = bearing.movable_dates(timeline, counted, definition)
  for next in reverse ranked {
    if already_asked.has(next.event) { continue }
    if bearing.finds_bearing(timeline, counted, definition, next.event, movable) { return next }
  }

  best
}

// When no one date will do, even the best may only move counts that are far from the threshold. So
// this supposes that the dates become known, worst first, until the answer hangs on the next.
fn first_to_decide(
  timeline: Timeline,
  counted: [Spell],
  definition: Definition,
  ranked: [Candidate],
) -> Candidate? {
  proved require every spell in counted { timeline.knows(spell) }
  proved require is_in_doubt(timeline, counted, definition)
  proved require lists_each_candidate(timeline, counted, definition, ranked)

  claim result is some(found)
    and ranked.has(found)
    and has_bearing(timeline, counted, definition, found.event)

  var known = timeline
  for at, candidate in ranked {
    invariant known.is_part_of(timeline) and is_in_doubt(known, counted, definition)
    invariant every supposed in ranked[..at] {
      known.earliest[supposed.event] == known.latest[supposed.event]
    }

    day = vaguest_reply(known, counted, definition, candidate.event) else {
      proof settling.reply_shows_bearing(timeline, known, counted, definition, candidate.event)
      return candidate
    }

    known = known.restricted(candidate.event, Span { first: day, last: day })
  }

  proof settling.vague_dates_decide(timeline, known, counted, definition)
  none
}

// Of the replies that leave the answer uncertain, returns the first that leaves the widest range.
fn vaguest_reply(
  timeline: Timeline,
  counted: [Spell],
  definition: Definition,
  event: Event,
) -> Day? {
  proved require every spell in counted { timeline.knows(spell) }

  claim match result {
    some(day) => is_answer_after(timeline, counted, definition, event, day, :uncertain)
    none => can_settle(timeline, counted, definition, event)
  }

  replies = likely_replies(timeline.window(event), definition.reach())
  ranges = range_after_each(timeline, counted, definition, event, replies)
  at = ranges.find_max_by(range => (definition.answer(range) == :uncertain, range.width()))
    else panic("a window has a day")
  if definition.answer(ranges[at]) == :uncertain { replies.first + at } else { none }
}

// How much there is to gain by asking about a date. Each field only breaks ties in those above it.
data Worth {
  share_settled: F64,  // The share of replies that settle the question. More is better.
  mean_width: F64,     // How wide a range the replies leave. Less is better.
  swing: Int,          // How far the date can move the count. More is better.
}

// A date that could be asked about.
data Candidate { event: Event, outcomes: List<Outcome> }

data Weighed { candidate: Candidate, worth: Worth }

fn Candidate.could_settle(self) -> Bool { not settle_nothing(@outcomes) }

// Returns a candidate for each vague date in the definition's reach.
fn worst_to_best(timeline: Timeline, counted: [Spell], definition: Definition) -> List<Candidate> {
  proved require every spell in counted { timeline.knows(spell) }

  claim lists_each_candidate(timeline, counted, definition, result)

  var weighed = List<Weighed>()
  for event in 0..timeline.earliest.size {
    invariant every each in weighed {
      each.candidate.is_accurate(timeline, counted, definition)
        and timeline.is_vague_within(each.candidate.event, definition.reach())
    }

    invariant every done in 0..event {
      if timeline.is_vague_within(done, definition.reach()) {
        any each in weighed { each.candidate.event == done }
      }
    }

    if timeline.is_vague_within(event, definition.reach()) {
      weighed.push(weigh(timeline, counted, definition, event))
    }
  }

  weighed.sort_by(each => each.rank())
  weighed.map(each => each.candidate)
}

// The higher is the better. Of two dates that are worth the same, that's the one listed first.
fn Weighed.rank(self) -> (F64, F64, Int, Int) {
  (@worth.share_settled, -@worth.mean_width, @worth.swing, -@candidate.event)
}

fn weigh(timeline: Timeline, counted: [Spell], definition: Definition, event: Event) -> Weighed {
  proved require every spell in counted { timeline.knows(spell) }

  claim result.candidate.event == event
    and result.candidate.is_accurate(timeline, counted, definition)

  window = timeline.window(event)
  replies = likely_replies(window, definition.reach())
  ranges = range_after_each(timeline, counted, definition, event, replies)
  answers = ranges.map(range => definition.answer(range))
  proof answers_hold(timeline, counted, definition, event, replies, ranges, answers)

  worth = Worth {
    share_settled: F64(answers.count(answer => answer != :uncertain)) / F64(ranges.size),
    mean_width: F64(ranges.sum(range => range.width())) / F64(ranges.size),
    swing: swing(timeline, counted, definition, event),
  }

  Weighed { candidate: Candidate { event, outcomes: outcomes_of(window, replies, answers) }, worth }
}

// There's an answer for each day of `replies`. The rest of the window gets the nearest one.
fn outcomes_of(window: Span, replies: Span, answers: [Answer]) -> List<Outcome> {
  proved require window.first <= replies.first and replies.last <= window.last
  proved require answers.size == replies.size()

  claim run_from(result, window.first, window.last)
  claim settle_nothing(result) == every answer in answers { answer == :uncertain }
  claim every outcome in result { outcome.agrees_with(window, replies, answers) }

  var outcomes = List<Outcome>(), first: Int = window.first
  for at in 1..answers.size {
    // The outcomes so far stop just before `first`, and the days since then share one answer.
    invariant if outcomes.is_empty() {
      first == window.first
    } else {
      run_from(outcomes, window.first, first - 1)
    }

    invariant every day in first..replies.first + at {
      answers[at - 1] == answers[nearest(replies, day) - replies.first]
    }

    invariant every outcome in outcomes { outcome.agrees_with(window, replies, answers) }

    if answers[at] == answers[at - 1] { continue }
    outcomes.push(Outcome {
      span: Span { first, last: replies.first + at - 1 },
      answer: answers[at - 1],
    })

    first = replies.first + at
  }

  outcomes.push(Outcome {
    span: Span { first, last: window.last },
    answer: answers[answers.size - 1],
  })

  outcomes
}

// An open end would outweigh every other reply with its thousands of years, so it only gets as many
// days as the definition's reach has.
fn likely_replies(window: Span, reach: Span) -> Span {
  var first: Int = window.first, last: Int = window.last
  if first == first_day {
    first = max(first, min(reach.first, window.last) - reach.size())
  }

  if last == last_day {
    last = min(last, max(reach.last, window.first) + reach.size())
  }

  Span { first, last }
}

// With two equally vague jobs, no one reply need narrow the range at all. This still tells their
// dates from those that don't matter: it's how far the count moves when the event crosses its
// window, while the others stay as early, or as late, as they can.
fn swing(timeline: Timeline, counted: [Spell], definition: Definition, event: Event) -> Int {
  by_delay = counting.in_reading(timeline.most_delayed(event), counted, definition)
    - counting.in_reading(timeline.earliest, counted, definition)
  by_advance = counting.in_reading(timeline.most_advanced(event), counted, definition)
    - counting.in_reading(timeline.latest, counted, definition)
  max(by_delay.abs(), by_advance.abs())
}
