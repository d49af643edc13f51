// Lemmas for the claims about a follow-up.
part of follow_up

spec fn nearest(span: Span, day: Int) -> Int { min(max(day, span.first), span.last) }

spec fn Outcome.agrees_with(self, window: Span, replies: Span, answers: [Answer]) -> Bool {
  answers.size == replies.last - replies.first + 1 and every day in @span.first..=@span.last {
    window.first <= day <= window.last and @answer == answers[nearest(replies, day) - replies.first]
  }
}

proof fn unaskable_cannot_settle(
  timeline: Timeline,
  counted: [Spell],
  definition: Definition,
  event: Event,
) {
  require event < timeline.earliest.size, not is_askable(timeline, event, definition.reach())
  require is_in_doubt(timeline, counted, definition)

  claim cannot_settle(timeline, counted, definition, event)

  prove every day in timeline.earliest[event]..=timeline.latest[event] {
    is_answer_after(timeline, counted, definition, event, day, :uncertain)
  } by {
    prove every days: List<Int> {
      if timeline.allows(days) {
        any twin: List<Int> {
          timeline.allows(twin)
            and twin[event] == day
            and definition.count(counted, twin) == definition.count(counted, days)
        }
      }
    } by {
      if days[event] != day {
        reply_ranges.outside_has_a_twin(timeline, counted, definition, days, event, day)
      }
    }
  }
}

// The days of an open end that weren't tried give the same answer as the nearest one that was.
proof fn answers_hold(
  timeline: Timeline,
  counted: [Spell],
  definition: Definition,
  event: Event,
  replies: Span,
  ranges: [DayRange],
  answers: [Answer],
) {
  require timeline.admits(event, replies.first), timeline.admits(event, replies.last)
  require replies.first == timeline.earliest[event] or replies.first < definition.reach().first
  require replies.last == timeline.latest[event] or replies.last > definition.reach().last
  require ranges.size == replies.size() == answers.size
  require every at, range in ranges {
    reply_ranges.is_range_after(timeline, counted, definition, event, replies.first + at, range)
      and answers[at] == definition.answer(range)
  }

  claim every day in timeline.earliest[event]..=timeline.latest[event] {
    is_answer_after(
      timeline,
      counted,
      definition,
      event,
      day,
      answers[nearest(replies, day) - replies.first],
    )
  } by {
    reply = nearest(replies, day)
    range = ranges[reply - replies.first]
    if reply != day {
      reply_ranges.same_side_same_range(timeline, counted, definition, event, reply, day, range)
    }
  }
}

spec fn FollowUp.is_fit_to_ask(
  self,
  timeline: Timeline,
  counted: [Spell],
  definition: Definition,
) -> Bool {
  @is_exact(timeline, counted, definition)
    and is_askable(timeline, @event, definition.reach())
    and not @another_could_settle
    and if @settles_nothing() { cannot_settle(timeline, counted, definition, @event) }
}

// Says that there's an exact follow-up for each askable date, and for no other.
spec fn lists_each_askable(
  timeline: Timeline,
  counted: [Spell],
  definition: Definition,
  listed: [FollowUp],
) -> Bool {
  (every asked in listed { asked.is_fit_to_ask(timeline, counted, definition) })
    and every event in 0..timeline.earliest.size {
      if is_askable(timeline, event, definition.reach()) {
        any asked in listed { asked.event == event }
      }
    }
}

proof fn none_can_settle(
  timeline: Timeline,
  counted: [Spell],
  definition: Definition,
  listed: [FollowUp],
  left_out: [Event],
) {
  require is_in_doubt(timeline, counted, definition)
  require lists_each_askable(timeline, counted, definition, listed)
  require every asked in listed { left_out.has(asked.event) or asked.settles_nothing() }

  claim every event in 0..timeline.earliest.size {
    left_out.has(event) or cannot_settle(timeline, counted, definition, event)
  } by {
    if not is_askable(timeline, event, definition.reach()) {
      unaskable_cannot_settle(timeline, counted, definition, event)
    }
  }
}

// Says that some day of the event leaves no doubt.
spec fn can_settle(
  timeline: Timeline,
  counted: [Spell],
  definition: Definition,
  event: Event,
) -> Bool {
  any day: Int {
    is_answer_after(timeline, counted, definition, event, day, :yes)
      or is_answer_after(timeline, counted, definition, event, day, :no)
  }
}

proof fn settling_is_worth_asking(
  timeline: Timeline,
  counted: [Spell],
  definition: Definition,
  asked: FollowUp,
) {
  require is_in_doubt(timeline, counted, definition)
  require asked.is_fit_to_ask(timeline, counted, definition), not asked.settles_nothing()

  claim asked.is_worth_asking(timeline, counted, definition)

  reply_shows_bearing(timeline, timeline, counted, definition, asked.event)
}

proof fn stand_in_is_worth_asking(
  timeline: Timeline,
  counted: [Spell],
  definition: Definition,
  best: FollowUp,
  next: FollowUp,
  chosen: FollowUp,
) {
  require best.is_worth_asking(timeline, counted, definition)
  require next.is_fit_to_ask(timeline, counted, definition), next.settles_nothing()
  require has_bearing(timeline, counted, definition, next.event)
  require chosen == FollowUp { ..next, another_could_settle: not best.needs_more_dates() }

  claim chosen.is_worth_asking(timeline, counted, definition)
}

// A reading that a reply rules out must change its answer when it's moved to fit the reply.
proof fn reply_shows_bearing(
  timeline: Timeline,
  known: Timeline,
  counted: [Spell],
  definition: Definition,
  event: Event,
) {
  require known.is_part_of(timeline), is_in_doubt(known, counted, definition)
  require can_settle(known, counted, definition, event)

  claim has_bearing(timeline, counted, definition, event)

  prove every day: Int {
    every days: List<Int> {
      if known.allows(days)
          and is_answer_after(
            known,
            counted,
            definition,
            event,
            day,
            if meets(counted, definition, days) { :no } else { :yes },
          ) {
        has_bearing(timeline, counted, definition, event)
      }
    }
  } by {
    move_stays_inside(timeline, known, days, event, day)
  }
}

// The least move is no further than one that keeps to what's known, so it keeps to that too.
proof fn move_stays_inside(
  timeline: Timeline,
  known: Timeline,
  days: [Int],
  event: Event,
  day: Int,
) {
  require known.is_part_of(timeline), known.allows(days), known.admits(event, day)

  spec moved = timeline.moved(days, event, day)
  claim timeline.is_least_move(event, days, moved) and known.allows(moved) and moved[event] == day

  prove timeline.allows(known.moved(days, event, day))
  prove ordering.is_nearer(days, moved, known.moved(days, event, day))
}

// Once every askable date is known, all the readings give the same count.
proof fn askable_dates_decide(
  timeline: Timeline,
  known: Timeline,
  counted: [Spell],
  definition: Definition,
) {
  require known.is_part_of(timeline)
  require every event in 0..timeline.earliest.size {
    if is_askable(timeline, event, definition.reach()) {
      known.earliest[event] == known.latest[event]
    }
  }

  claim not is_in_doubt(known, counted, definition)

  prove every days: List<Int> {
    if known.allows(days) {
      definition.count(counted, days) == definition.count(counted, known.earliest)
    }
  } by {
    only_reach_matters(definition, counted, days, known.earliest)
  }
}
