// Carries what's proved of a timeline over to the history that it came from.
part of assessment

// Says that the timeline and the spells have the history's readings, and give them the same counts.
spec fn is_summary(
  history: History,
  definition: Definition,
  timeline: Timeline,
  counted: [Spell],
) -> Bool {
  timeline.earliest.size == history.events.size and every days: List<Int> {
    timeline.allows(days) == history.is_reading(days)
      and definition.count(counted, days) == days_counted(history, definition, days)
  }
}

proof fn follow_up_is_sound(
  history: History,
  timeline: Timeline,
  definition: Definition,
  counted: [Spell],
  asked: FollowUp,
) {
  require is_summary(history, definition, timeline, counted)
  require settling.is_right_question(timeline, counted, definition, asked)
  require if history.already_asked.has(asked.event) or follow_up.settle_nothing(asked.outcomes) {
    every event in 0..timeline.earliest.size {
      history.already_asked.has(event)
        or settling.cannot_settle(timeline, counted, definition, event)
    }
  }

  claim is_sound_follow_up(history, definition, asked)

  prove is_exact_window(history, asked.event, timeline.window(asked.event))
  prove has_bearing(history, definition, asked.event)
  prove every outcome in asked.outcomes {
    every day in outcome.span.first..=outcome.span.last {
      is_right_reply(history, definition, asked.event, day, outcome.answer)
    }
  } by {
    reply_is_right(history, timeline, definition, counted, asked.event, day, outcome.answer)
  }

  prove every event in 0..timeline.earliest.size {
    settling.cannot_settle(timeline, counted, definition, event) == every truth: List<Int> {
      if history.is_reading(truth) {
        is_right_reply(history, definition, event, truth[event], :uncertain)
      }
    }
  } by {
    settles_alike(history, timeline, definition, counted, event)
  }
}

proof fn settles_alike(
  history: History,
  timeline: Timeline,
  definition: Definition,
  counted: [Spell],
  event: Size,
) {
  require is_summary(history, definition, timeline, counted), event < timeline.earliest.size

  claim settling.cannot_settle(timeline, counted, definition, event) == every truth: List<Int> {
    if history.is_reading(truth) {
      is_right_reply(history, definition, event, truth[event], :uncertain)
    }
  }

  prove every day in timeline.earliest[event]..=timeline.latest[event] {
    history.is_reading(timeline.around(day))
      and timeline.around(day)[event] == day
      and settling.is_answer_after(timeline, counted, definition, event, day, :uncertain)
        == is_right_reply(history, definition, event, day, :uncertain)
  }
}

proof fn reply_is_right(
  history: History,
  timeline: Timeline,
  definition: Definition,
  counted: [Spell],
  event: Size,
  day: Int,
  answer: Answer,
) {
  require is_summary(history, definition, timeline, counted)
  require settling.is_answer_after(timeline, counted, definition, event, day, answer)

  claim is_right_reply(history, definition, event, day, answer)
}
