// Lemmas for the claims about a follow-up.
part of follow_up

spec fn nearest(span: Span, day: Int) -> Int { min(max(day, span.first), span.last) }

spec fn Outcome.agrees_with(self, window: Span, replies: Span, answers: [Answer]) -> Bool {
  answers.size == replies.last - replies.first + 1 and every day in @span.first..=@span.last {
    window.first <= day <= window.last and @answer == answers[nearest(replies, day) - replies.first]
  }
}

proof fn range_gives_answer(
  timeline: Timeline,
  counted: [Spell],
  definition: Definition,
  event: Event,
  day: Int,
  range: DayRange,
) {
  require reply_ranges.is_range_after(timeline, counted, definition.period, event, day, range)
  claim is_answer_after(timeline, counted, definition, event, day, definition.answer(range))
}

pub proof fn unaskable_cannot_settle(
  timeline: Timeline,
  counted: [Spell],
  definition: Definition,
  event: Event,
) {
  require event < timeline.earliest.size, not is_askable(timeline, event, definition.period)
  require any days: List<Int> {
    timeline.allows(days)
      and days_covered(counted, days, definition.period) >= definition.days_needed
  }

  require any days: List<Int> {
    timeline.allows(days)
      and days_covered(counted, days, definition.period) < definition.days_needed
  }

  claim cannot_settle(timeline, counted, definition, event)

  prove every day in timeline.earliest[event]..=timeline.latest[event] {
    is_answer_after(timeline, counted, definition, event, day, :uncertain)
  } by {
    prove every days: List<Int> {
      if timeline.allows(days) {
        any twin: List<Int> {
          timeline.allows(twin)
            and twin[event] == day
            and days_covered(counted, twin, definition.period)
              == days_covered(counted, days, definition.period)
        }
      }
    } by {
      if days[event] != day {
        reply_ranges.outside_has_a_twin(timeline, counted, definition.period, days, event, day)
      }
    }
  }
}
