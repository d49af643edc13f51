// What it means for a date to settle a question or to bear on it, and for a follow-up to be right.
// Only claims use these.
part settling_proofs

import ./definition { Answer, Definition, only_reach_matters }
import ./follow_up { FollowUp, Outcome, run_from }
import ./ordering { Event }
import ./reply_ranges
import ./spells { Spell }
import ./timeline { Timeline }

// Says what the answer becomes if the event is known to be on this day.
pub spec fn is_answer_after(
  timeline: Timeline,
  counted: [Spell],
  definition: Definition,
  event: Event,
  day: Int,
  answer: Answer,
) -> Bool {
  if not timeline.admits(event, day) { return false }

  may_meet = any days: List<Int> {
    timeline.allows(days)
      and days[event] == day
      and definition.count(counted, days) >= definition.days_needed
  }

  may_miss = any days: List<Int> {
    timeline.allows(days)
      and days[event] == day
      and definition.count(counted, days) < definition.days_needed
  }

  (may_meet, may_miss) == (answer != :no, answer != :yes)
}

// Says that the outcomes give the right answer for each day on which the event could have been.
pub spec fn are_exact(
  timeline: Timeline,
  counted: [Spell],
  definition: Definition,
  event: Event,
  outcomes: [Outcome],
) -> Bool {
  event < timeline.earliest.size
    and run_from(outcomes, timeline.earliest[event], timeline.latest[event])
    and every outcome in outcomes {
      every day in outcome.span.first..=outcome.span.last {
        is_answer_after(timeline, counted, definition, event, day, outcome.answer)
      }
    }
}

// Says that every day of the event leaves the answer uncertain.
pub spec fn cannot_settle(
  timeline: Timeline,
  counted: [Spell],
  definition: Definition,
  event: Event,
) -> Bool {
  event < timeline.earliest.size
    and every day in timeline.earliest[event]..=timeline.latest[event] {
      is_answer_after(timeline, counted, definition, event, day, :uncertain)
    }
}

// Says that some day of the event leaves no doubt.
pub spec fn can_settle(
  timeline: Timeline,
  counted: [Spell],
  definition: Definition,
  event: Event,
) -> Bool {
  any day: Int {
    is_answer_after(timeline, counted, definition, event, day, :yes)
      or is_answer_after(timeline, counted, definition, event, day, :no)
  }
}

// Says that one reading meets the threshold, and another misses it.
pub spec fn is_in_doubt(timeline: Timeline, counted: [Spell], definition: Definition) -> Bool {
  (any days: List<Int> { timeline.allows(days) and meets(counted, definition, days) })
    and any days: List<Int> {
      timeline.allows(days) and not meets(counted, definition, days)
    }
}

spec fn meets(counted: [Spell], definition: Definition, days: [Int]) -> Bool {
  definition.count(counted, days) >= definition.days_needed
}

// Says that moving the event can change the answer, with no other moved unless it has to be.
pub spec fn has_bearing(
  timeline: Timeline,
  counted: [Spell],
  definition: Definition,
  event: Event,
) -> Bool {
  any days: List<Int> {
    any moved: List<Int> {
      timeline.is_least_move(event, days, moved)
        and meets(counted, definition, days) != meets(counted, definition, moved)
    }
  }
}

// Says that the question is exact and can change the answer, and that it calls for more dates just
// when no one date would do.
pub spec fn is_right_question(
  timeline: Timeline,
  counted: [Spell],
  definition: Definition,
  asked: FollowUp,
) -> Bool {
  are_exact(timeline, counted, definition, asked.event, asked.outcomes)
    and timeline.is_vague_within(asked.event, definition.reach())
    and has_bearing(timeline, counted, definition, asked.event)
    and asked.needs_more_dates() == every event in 0..timeline.earliest.size {
      cannot_settle(timeline, counted, definition, event)
    }
}
