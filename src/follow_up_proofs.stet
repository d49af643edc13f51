// Lemmas for the claims about a follow-up.
part of follow_up

spec fn nearest(span: Span, day: Int) -> Int { min(max(day, span.first), span.last) }

spec fn Outcome.agrees_with(self, window: Span, replies: Span, answers: [Answer]) -> Bool {
  answers.size == replies.last - replies.first + 1 and every day in @span.first..=@span.last {
    window.first <= day <= window.last and @answer == answers[nearest(replies, day) - replies.first]
  }
}

proof fn unaskable_cannot_settle(
  timeline: Timeline,
  counted: [Spell],
  definition: Definition,
  event: Event,
) {
  require event < timeline.earliest.size, not is_askable(timeline, event, definition.period)
  require any days: List<Int> {
    timeline.allows(days)
      and days_covered(counted, days, definition.period) >= definition.days_needed
  }

  require any days: List<Int> {
    timeline.allows(days)
      and days_covered(counted, days, definition.period) < definition.days_needed
  }

  claim cannot_settle(timeline, counted, definition, event)

  prove every day in timeline.earliest[event]..=timeline.latest[event] {
    is_answer_after(timeline, counted, definition, event, day, :uncertain)
  } by {
    prove every days: List<Int> {
      if timeline.allows(days) {
        any twin: List<Int> {
          timeline.allows(twin)
            and twin[event] == day
            and days_covered(counted, twin, definition.period)
              == days_covered(counted, days, definition.period)
        }
      }
    } by {
      if days[event] != day {
        reply_ranges.outside_has_a_twin(timeline, counted, definition.period, days, event, day)
      }
    }
  }
}

// The days of an open end that weren't tried give the same answer as the nearest one that was.
proof fn answers_hold(
  timeline: Timeline,
  counted: [Spell],
  definition: Definition,
  event: Event,
  replies: Span,
  ranges: [DayRange],
  answers: [Answer],
) {
  require timeline.admits(event, replies.first), timeline.admits(event, replies.last)
  require replies.first == timeline.earliest[event] or replies.first < definition.period.first
  require replies.last == timeline.latest[event] or replies.last > definition.period.last
  require ranges.size == replies.size() == answers.size
  require every at, range in ranges {
    reply_ranges.is_range_after(
      timeline,
      counted,
      definition.period,
      event,
      replies.first + at,
      range,
    ) and answers[at] == definition.answer(range)
  }

  claim every day in timeline.earliest[event]..=timeline.latest[event] {
    is_answer_after(
      timeline,
      counted,
      definition,
      event,
      day,
      answers[nearest(replies, day) - replies.first],
    )
  } by {
    reply = nearest(replies, day)
    range = ranges[reply - replies.first]
    if reply != day {
      reply_ranges.same_side_same_range(
        timeline, counted, definition.period, event, reply, day, range,
      )
    }
  }
}

// Says that the candidate's outcomes and ranges are right, and that its worth agrees with them.
spec fn Candidate.is_true(
  self,
  timeline: Timeline,
  counted: [Spell],
  definition: Definition,
) -> Bool {
  event = @asked.event
  @asked.is_exact(timeline, counted, definition)
    and (every range in @ranges {
      any day: Int {
        reply_ranges.is_range_after(timeline, counted, definition.period, event, day, range)
      }
    })
    and @asked.needs_more_dates()
      == (every range in @ranges { definition.answer(range) == :uncertain })
    and @asked.needs_more_dates() == (@worth.0 == 0.0)
    and @worth.0 >= 0.0
    and (if @asked.needs_more_dates() { cannot_settle(timeline, counted, definition, event) })
    and if @worth.2 > 0 { has_bearing(timeline, counted, definition.period, event) }
}

// Says that there's a candidate if any event below `end` is askable, and that it can settle the
// question if any of them can.
spec fn is_best_up_to(
  timeline: Timeline,
  counted: [Spell],
  definition: Definition,
  end: Int,
  best: Candidate?,
) -> Bool {
  end <= timeline.earliest.size
    and (if best is some(leader) {
      leader.is_true(timeline, counted, definition)
        and is_askable(timeline, leader.asked.event, definition.period)
    })
    and every event in 0..end {
      if is_askable(timeline, event, definition.period) {
        best is some(leader)
          and (leader.worth.0 > 0.0 or cannot_settle(timeline, counted, definition, event))
      }
    }
}

proof fn effect_shows_bearing(
  timeline: Timeline,
  counted: [Spell],
  definition: Definition,
  range: DayRange,
  candidate: Candidate,
) {
  require counting.is_range(timeline, counted, definition.period, range)
  require candidate.is_true(timeline, counted, definition)

  claim every left in candidate.ranges {
    if left != range {
      has_bearing(timeline, counted, definition.period, candidate.asked.event)
    }
  } by {
    prove every day: Int {
      if reply_ranges.is_range_after(
        timeline, counted, definition.period, candidate.asked.event, day, left,
      ) {
        has_bearing(timeline, counted, definition.period, candidate.asked.event)
      }
    } by {
      reply_shows_bearing(
        timeline, counted, definition.period, candidate.asked.event, day, range, left,
      )
    }
  }
}

// A reading whose count the reply rules out must change its count when it's moved to fit the reply.
proof fn reply_shows_bearing(
  timeline: Timeline,
  counted: [Spell],
  period: Span,
  event: Event,
  day: Int,
  range: DayRange,
  left: DayRange,
) {
  require counting.is_range(timeline, counted, period, range), left != range
  require reply_ranges.is_range_after(timeline, counted, period, event, day, left)

  claim has_bearing(timeline, counted, period, event)

  prove every days: List<Int> {
    if timeline.allows(days)
        and not (left.fewest <= days_covered(counted, days, period) <= left.most) {
      has_bearing(timeline, counted, period, event)
    }
  } by {
    move_shows_bearing(timeline, counted, period, event, days, timeline.moved(days, event, day))
  }
}

proof fn move_shows_bearing(
  timeline: Timeline,
  counted: [Spell],
  period: Span,
  event: Event,
  days: [Int],
  moved: [Int],
) {
  require timeline.is_least_move(event, days, moved)
  require days_covered(counted, days, period) != days_covered(counted, moved, period)

  claim has_bearing(timeline, counted, period, event)
}

// Says that `known` has just the readings in which each askable event below `end` is at its
// earliest.
spec fn is_early_up_to(timeline: Timeline, period: Span, end: Int, known: Timeline) -> Bool {
  end <= timeline.earliest.size
    and known.earliest.size == timeline.earliest.size
    and known.orders == timeline.orders
    and every days: List<Int> {
      known.allows(days)
        == (timeline.allows(days) and every event in 0..end {
          if is_askable(timeline, event, period) { days[event] == timeline.earliest[event] }
        })
    }
}

proof fn narrowing_shows_bearing(
  timeline: Timeline,
  counted: [Spell],
  period: Span,
  event: Event,
  known: Timeline,
  range: DayRange,
  next: Timeline,
  left: DayRange,
) {
  require is_early_up_to(timeline, period, event, known),
    counting.is_range(known, counted, period, range)
  require is_early_up_to(timeline, period, event + 1, next),
    counting.is_range(next, counted, period, left)

  claim if left != range { has_bearing(timeline, counted, period, event) }

  prove every days: List<Int> {
    if known.allows(days)
        and not (left.fewest <= days_covered(counted, days, period) <= left.most) {
      has_bearing(timeline, counted, period, event)
    }
  } by {
    moved = timeline.moved(days, event, timeline.earliest[event])
    prove timeline.allows(timeline.earliest) and ordering.is_nearer(days, moved, timeline.earliest)
    prove next.allows(moved)
  }
}

// Once every askable date is known, all the readings give the same count.
proof fn askable_dates_decide(
  timeline: Timeline,
  known: Timeline,
  counted: [Spell],
  period: Span,
  range: DayRange,
) {
  require counting.is_range(known, counted, period, range)

  spec is_fixed = is_early_up_to(timeline, period, timeline.earliest.size, known)
  claim if is_fixed { range.fewest == range.most }

  prove every days: List<Int> {
    if is_fixed and known.allows(days) {
      days_covered(counted, days, period) == days_covered(counted, timeline.earliest, period)
    }
  }
}
