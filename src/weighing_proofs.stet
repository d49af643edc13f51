// What a ranking of candidates promises, and why.
part of weighing

spec fn nearest(span: Span, day: Int) -> Int { min(max(day, span.first), span.last) }

spec fn agrees_with(outcome: Outcome, window: Span, replies: Span, answers: [Answer]) -> Bool {
  answers.size == replies.last - replies.first + 1
    and every day in outcome.span.first..=outcome.span.last {
      window.first <= day <= window.last
        and outcome.answer == answers[nearest(replies, day) - replies.first]
    }
}

// The days of an open end that weren't tried give the same answer as the nearest one that was.
proof fn answers_hold(
  timeline: Timeline,
  counted: [Spell],
  definition: Definition,
  event: Event,
  replies: Span,
  ranges: [DayRange],
  answers: [Answer],
) {
  require timeline.admits(event, replies.first), timeline.admits(event, replies.last)
  require replies.first == timeline.earliest[event] or replies.first < definition.reach().first
  require replies.last == timeline.latest[event] or replies.last > definition.reach().last
  require ranges.size == replies.size() == answers.size
  require every at, range in ranges {
    reply_ranges.is_range_after(timeline, counted, definition, event, replies.first + at, range)
      and answers[at] == definition.answer(range)
  }

  claim every day in timeline.earliest[event]..=timeline.latest[event] {
    is_answer_after(
      timeline,
      counted,
      definition,
      event,
      day,
      answers[nearest(replies, day) - replies.first],
    )
  } by {
    reply = nearest(replies, day)
    range = ranges[reply - replies.first]
    if reply != day {
      reply_ranges.same_side_same_range(timeline, counted, definition, event, reply, day, range)
    }
  }
}

// Says that its outcomes are exact, and that if they settle nothing, no day of its date would.
spec fn Candidate.is_accurate(
  self,
  timeline: Timeline,
  counted: [Spell],
  definition: Definition,
) -> Bool {
  are_exact(timeline, counted, definition, @event, @outcomes)
    and if not @could_settle() { cannot_settle(timeline, counted, definition, @event) }
}

// Says that there's an accurate candidate for each vague date in reach, and for no other.
pub spec fn lists_each_candidate(
  timeline: Timeline,
  counted: [Spell],
  definition: Definition,
  listed: [Candidate],
) -> Bool {
  (every candidate in listed {
    candidate.is_accurate(timeline, counted, definition)
      and timeline.is_vague_within(candidate.event, definition.reach())
  })
    and every event in 0..timeline.earliest.size {
      if timeline.is_vague_within(event, definition.reach()) {
        any candidate in listed { candidate.event == event }
      }
    }
}

// A date can settle the question just if its candidate could.
pub proof fn ranking_shows_who_settles(
  timeline: Timeline,
  counted: [Spell],
  definition: Definition,
  ranked: [Candidate],
) {
  require is_in_doubt(timeline, counted, definition)
  require lists_each_candidate(timeline, counted, definition, ranked)

  claim every event in 0..timeline.earliest.size {
    cannot_settle(timeline, counted, definition, event)
      == every candidate in ranked { candidate.event != event or not candidate.could_settle() }
  } by {
    if not timeline.is_vague_within(event, definition.reach()) {
      settling.only_vague_dates_settle(timeline, counted, definition, event)
    }
  }
}

pub proof fn settling_shows_bearing(
  timeline: Timeline,
  counted: [Spell],
  definition: Definition,
  ranked: [Candidate],
) {
  require is_in_doubt(timeline, counted, definition)
  require lists_each_candidate(timeline, counted, definition, ranked)

  claim every candidate in ranked {
    if candidate.could_settle() { has_bearing(timeline, counted, definition, candidate.event) }
  } by {
    settling.reply_shows_bearing(timeline, timeline, counted, definition, candidate.event)
  }
}
