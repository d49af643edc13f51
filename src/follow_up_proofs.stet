// Lemmas for the claims about a follow-up.
part of follow_up

spec fn nearest(span: Span, day: Int) -> Int { min(max(day, span.first), span.last) }

spec fn Outcome.agrees_with(self, window: Span, replies: Span, answers: [Answer]) -> Bool {
  answers.size == replies.last - replies.first + 1 and every day in @span.first..=@span.last {
    window.first <= day <= window.last and @answer == answers[nearest(replies, day) - replies.first]
  }
}

proof fn only_vague_dates_settle(
  timeline: Timeline,
  counted: [Spell],
  definition: Definition,
  event: Event,
) {
  require event < timeline.earliest.size, not timeline.is_vague_within(event, definition.reach())
  require is_in_doubt(timeline, counted, definition)

  claim cannot_settle(timeline, counted, definition, event)

  prove every day in timeline.earliest[event]..=timeline.latest[event] {
    is_answer_after(timeline, counted, definition, event, day, :uncertain)
  } by {
    prove every days: List<Int> {
      if timeline.allows(days) {
        any twin: List<Int> {
          timeline.allows(twin)
            and twin[event] == day
            and definition.count(counted, twin) == definition.count(counted, days)
        }
      }
    } by {
      if days[event] != day {
        reply_ranges.outside_has_a_twin(timeline, counted, definition, days, event, day)
      }
    }
  }
}

// The days of an open end that weren't tried give the same answer as the nearest one that was.
proof fn answers_hold(
  timeline: Timeline,
  counted: [Spell],
  definition: Definition,
  event: Event,
  replies: Span,
  ranges: [DayRange],
  answers: [Answer],
) {
  require timeline.admits(event, replies.first), timeline.admits(event, replies.last)
  require replies.first == timeline.earliest[event] or replies.first < definition.reach().first
  require replies.last == timeline.latest[event] or replies.last > definition.reach().last
  require ranges.size == replies.size() == answers.size
  require every at, range in ranges {
    reply_ranges.is_range_after(timeline, counted, definition, event, replies.first + at, range)
      and answers[at] == definition.answer(range)
  }

  claim every day in timeline.earliest[event]..=timeline.latest[event] {
    is_answer_after(
      timeline,
      counted,
      definition,
      event,
      day,
      answers[nearest(replies, day) - replies.first],
    )
  } by {
    reply = nearest(replies, day)
    range = ranges[reply - replies.first]
    if reply != day {
      reply_ranges.same_side_same_range(timeline, counted, definition, event, reply, day, range)
    }
  }
}

// Says that its outcomes are exact, and that if they settle nothing, no day of its date would.
spec fn Candidate.is_accurate(
  self,
  timeline: Timeline,
  counted: [Spell],
  definition: Definition,
) -> Bool {
  are_exact(timeline, counted, definition, @event, @outcomes)
    and if not @could_settle() { cannot_settle(timeline, counted, definition, @event) }
}

// Says that there's an accurate candidate for each vague date in reach, and for no other.
spec fn lists_each_candidate(
  timeline: Timeline,
  counted: [Spell],
  definition: Definition,
  listed: [Candidate],
) -> Bool {
  (every candidate in listed {
    candidate.is_accurate(timeline, counted, definition)
      and timeline.is_vague_within(candidate.event, definition.reach())
  })
    and every event in 0..timeline.earliest.size {
      if timeline.is_vague_within(event, definition.reach()) {
        any candidate in listed { candidate.event == event }
      }
    }
}

// A date can settle the question just if its candidate could.
proof fn ranking_shows_who_settles(
  timeline: Timeline,
  counted: [Spell],
  definition: Definition,
  ranked: [Candidate],
) {
  require is_in_doubt(timeline, counted, definition)
  require lists_each_candidate(timeline, counted, definition, ranked)

  claim every event in 0..timeline.earliest.size {
    cannot_settle(timeline, counted, definition, event)
      == every candidate in ranked { candidate.event != event or not candidate.could_settle() }
  } by {
    if not timeline.is_vague_within(event, definition.reach()) {
      only_vague_dates_settle(timeline, counted, definition, event)
    }
  }
}

// Says that some day of the event leaves no doubt.
spec fn can_settle(
  timeline: Timeline,
  counted: [Spell],
  definition: Definition,
  event: Event,
) -> Bool {
  any day: Int {
    is_answer_after(timeline, counted, definition, event, day, :yes)
      or is_answer_after(timeline, counted, definition, event, day, :no)
  }
}

proof fn settling_shows_bearing(
  timeline: Timeline,
  counted: [Spell],
  definition: Definition,
  ranked: [Candidate],
) {
  require is_in_doubt(timeline, counted, definition)
  require lists_each_candidate(timeline, counted, definition, ranked)

  claim every candidate in ranked {
    if candidate.could_settle() { has_bearing(timeline, counted, definition, candidate.event) }
  } by {
    reply_shows_bearing(timeline, timeline, counted, definition, candidate.event)
  }
}

// A reading that a reply rules out must change its answer when it's moved to fit the reply.
proof fn reply_shows_bearing(
  timeline: Timeline,
  known: Timeline,
  counted: [Spell],
  definition: Definition,
  event: Event,
) {
  require known.is_part_of(timeline), is_in_doubt(known, counted, definition)
  require can_settle(known, counted, definition, event)

  claim has_bearing(timeline, counted, definition, event)

  prove every day: Int {
    every days: List<Int> {
      if known.allows(days)
          and is_answer_after(
            known,
            counted,
            definition,
            event,
            day,
            if meets(counted, definition, days) { :no } else { :yes },
          ) {
        has_bearing(timeline, counted, definition, event)
      }
    }
  } by {
    move_stays_inside(timeline, known, days, event, day)
  }
}

// The least move is no further than one that keeps to what's known, so it keeps to that too.
proof fn move_stays_inside(
  timeline: Timeline,
  known: Timeline,
  days: [Int],
  event: Event,
  day: Int,
) {
  require known.is_part_of(timeline), known.allows(days), known.admits(event, day)

  spec moved = timeline.moved(days, event, day)
  claim timeline.is_least_move(event, days, moved) and known.allows(moved) and moved[event] == day

  prove timeline.allows(known.moved(days, event, day))
  prove ordering.is_nearer(days, moved, known.moved(days, event, day))
}

// Once every vague date in reach is known, all the readings give the same count.
proof fn vague_dates_decide(
  timeline: Timeline,
  known: Timeline,
  counted: [Spell],
  definition: Definition,
) {
  require known.is_part_of(timeline)
  require every event in 0..timeline.earliest.size {
    if timeline.is_vague_within(event, definition.reach()) {
      known.earliest[event] == known.latest[event]
    }
  }

  claim not is_in_doubt(known, counted, definition)

  prove every days: List<Int> {
    if known.allows(days) {
      definition.count(counted, days) == definition.count(counted, known.earliest)
    }
  } by {
    only_reach_matters(definition, counted, days, known.earliest)
  }
}
