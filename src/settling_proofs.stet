// Lemmas about which dates can settle a question, or bear on it.
part of settling

pub proof fn only_vague_dates_settle(
  timeline: Timeline,
  counted: [Spell],
  definition: Definition,
  event: Event,
) {
  require event < timeline.earliest.size, not timeline.is_vague_within(event, definition.reach())
  require is_in_doubt(timeline, counted, definition)

  claim cannot_settle(timeline, counted, definition, event)

  prove every day in timeline.earliest[event]..=timeline.latest[event] {
    is_answer_after(timeline, counted, definition, event, day, :uncertain)
  } by {
    prove every days: List<Int> {
      if timeline.allows(days) {
        any twin: List<Int> {
          timeline.allows(twin)
            and twin[event] == day
            and definition.count(counted, twin) == definition.count(counted, days)
        }
      }
    } by {
      if days[event] != day {
        reply_ranges.outside_has_a_twin(timeline, counted, definition, days, event, day)
      }
    }
  }
}

// A reading that a reply rules out must change its answer when it's moved to fit the reply.
pub proof fn reply_shows_bearing(
  timeline: Timeline,
  known: Timeline,
  counted: [Spell],
  definition: Definition,
  event: Event,
) {
  require known.is_part_of(timeline), is_in_doubt(known, counted, definition)
  require can_settle(known, counted, definition, event)

  claim has_bearing(timeline, counted, definition, event)

  prove every day: Int {
    every days: List<Int> {
      if known.allows(days)
          and is_answer_after(
            known,
            counted,
            definition,
            event,
            day,
            if meets(counted, definition, days) { :no } else { :yes },
          ) {
        has_bearing(timeline, counted, definition, event)
      }
    }
  } by {
    move_stays_inside(timeline, known, days, event, day)
  }
}

// The least move is no further than one that keeps to what's known, so it keeps to that too.
proof fn move_stays_inside(
  timeline: Timeline,
  known: Timeline,
  days: [Int],
  event: Event,
  day: Int,
) {
  require known.is_part_of(timeline), known.allows(days), known.admits(event, day)

  spec moved = timeline.moved(days, event, day)
  claim timeline.is_least_move(event, days, moved) and known.allows(moved) and moved[event] == day

  prove timeline.allows(known.moved(days, event, day))
  prove ordering.is_nearer(days, moved, known.moved(days, event, day))
}

// Once every vague date in reach is known, all the readings give the same count.
pub proof fn vague_dates_decide(
  timeline: Timeline,
  known: Timeline,
  counted: [Spell],
  definition: Definition,
) {
  require known.is_part_of(timeline)
  require every event in 0..timeline.earliest.size {
    if timeline.is_vague_within(event, definition.reach()) {
      known.earliest[event] == known.latest[event]
    }
  }

  claim not is_in_doubt(known, counted, definition)

  prove every days: List<Int> {
    if known.allows(days) {
      definition.count(counted, days) == definition.count(counted, known.earliest)
    }
  } by {
    only_reach_matters(definition, counted, days, known.earliest)
  }
}
