// Ranks the dates that could be asked about, by trying each reply that could be given.
part weighing_proofs

import ./calendar { Span, first_day, last_day }
import ./counting
import ./definition { Answer, DayRange, Definition }
import ./follow_up { Outcome, run_from, settle_nothing }
import ./ordering { Event }
import ./reply_ranges { range_after_each }
import ./settling { are_exact, cannot_settle, has_bearing, is_answer_after, is_in_doubt }
import ./spells { Spell }
import ./timeline { Timeline }

// How much there is to gain by asking about a date. Each field only breaks ties in those above it.
data Worth {
  share_settled: F64,  // The share of replies that settle the question. More is better.
  mean_width: F64,     // How wide a range the replies leave. Less is better.
  swing: Int,          // How far the date can move the count. More is better.
}

// A date that could be asked about.
pub data Candidate { event: Event, outcomes: List<Outcome> }

data Weighed { candidate: Candidate, worth: Worth }

// The count when every date is as early as it can be, and when every date is as late.
data Extremes { at_earliest: Int, at_latest: Int }

pub fn Candidate.could_settle(self) -> Bool { not settle_nothing(@outcomes) }

// Returns a candidate for each vague date in the definition's reach.
pub fn worst_to_best(
  timeline: Timeline,
  counted: [Spell],
  definition: Definition,
) -> List<Candidate> {
  proved require every spell in counted { timeline.knows(spell) }

  claim lists_each_candidate(timeline, counted, definition, result)

  extremes = Extremes {
    at_earliest: counting.in_reading(timeline.earliest, counted, definition),
    at_latest: counting.in_reading(timeline.latest, counted, definition),
  }

  var weighed = List<Weighed>()
  for event in 0..timeline.earliest.size {
    invariant every each in weighed {
      each.candidate.is_accurate(timeline, counted, definition)
        and timeline.is_vague_within(each.candidate.event, definition.reach())
    }

    invariant every done in 0..event {
      if timeline.is_vague_within(done, definition.reach()) {
        any each in weighed { each.candidate.event == done }
      }
    }

    if timeline.is_vague_within(event, definition.reach()) {
      weighed.push(weigh(timeline, counted, definition, event, extremes))
    }
  }

  weighed.sort_by(each => each.rank())
  weighed.map(each => each.candidate)
}

// The higher is the better. Of two dates that are worth the same, that's the one listed first.
fn Weighed.rank(self) -> (F64, F64, Int, Int) {
  (@worth.share_settled, -@worth.mean_width, @worth.swing, -@candidate.event)
}

fn weigh(
  timeline: Timeline,
  counted: [Spell],
  definition: Definition,
  event: Event,
  extremes: Extremes,
) -> Weighed {
  proved require every spell in counted { timeline.knows(spell) }

  claim result.candidate.event == event
    and result.candidate.is_accurate(timeline, counted, definition)

  window = timeline.window(event)
  replies = likely_replies(window, definition.reach())
  ranges = range_after_each(timeline, counted, definition, event, replies)
  answers = ranges.map(range => definition.answer(range))
  proof answers_hold(timeline, counted, definition, event, replies, ranges, answers)

  worth = Worth {
    share_settled: F64(answers.count(answer => answer != :uncertain)) / F64(ranges.size),
    mean_width: F64(ranges.sum(range => range.width())) / F64(ranges.size),
    swing: swing(timeline, counted, definition, event, extremes),
  }

  Weighed { candidate: Candidate { event, outcomes: outcomes_of(window, replies, answers) }, worth }
}

// There's an answer for each day of `replies`. The rest of the window gets the nearest one.
fn outcomes_of(window: Span, replies: Span, answers: [Answer]) -> List<Outcome> {
  proved require window.first <= replies.first and replies.last <= window.last
  proved require answers.size == replies.size()

  claim run_from(result, window.first, window.last)
  claim settle_nothing(result) == every answer in answers { answer == :uncertain }
  claim every outcome in result { agrees_with(outcome, window, replies, answers) }

  var outcomes = List<Outcome>(), first: Int = window.first
  for at in 1..answers.size {
    // The outcomes so far stop just before `first`, and the days since then share one answer.
    invariant if outcomes.is_empty() {
      first == window.first
    } else {
      run_from(outcomes, window.first, first - 1)
    }

    invariant every day in first..replies.first + at {
      answers[at - 1] == answers[nearest(replies, day) - replies.first]
    }

    invariant every outcome in outcomes { agrees_with(outcome, window, replies, answers) }

    if answers[at] == answers[at - 1] { continue }
    outcomes.push(Outcome {
      span: Span { first, last: replies.first + at - 1 },
      answer: answers[at - 1],
    })

    first = replies.first + at
  }

  outcomes.push(Outcome {
    span: Span { first, last: window.last },
    answer: answers[answers.size - 1],
  })

  outcomes
}

// An open end would outweigh every other reply with its thousands of years, so it only gets as many
// days as the definition's reach has.
pub fn likely_replies(window: Span, reach: Span) -> Span {
  var first: Int = window.first, last: Int = window.last
  if first == first_day {
    first = max(first, min(reach.first, window.last) - reach.size())
  }

  if last == last_day {
    last = min(last, max(reach.last, window.first) + reach.size())
  }

  Span { first, last }
}

// With two equally vague jobs, no one reply need narrow the range at all. This still tells their
// dates from those that don't matter: it's how far the count moves when the event crosses its
// window, while the others stay as early, or as late, as they can.
fn swing(
  timeline: Timeline,
  counted: [Spell],
  definition: Definition,
  event: Event,
  extremes: Extremes,
) -> Int {
  delayed = counting.in_reading(timeline.most_delayed(event), counted, definition)
  advanced = counting.in_reading(timeline.most_advanced(event), counted, definition)
  max((delayed - extremes.at_earliest).abs(), (advanced - extremes.at_latest).abs())
}
