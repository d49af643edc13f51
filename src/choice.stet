// Chooses which of the ranked dates to ask about.
import ./bearing
import ./calendar { Day, Span }
import ./definition { Definition }
import ./follow_up { FollowUp, settle_nothing }
import ./ordering { Event }
import ./reply_ranges { range_after_each }
import ./settling {
  can_settle, cannot_settle, has_bearing, is_answer_after, is_in_doubt, is_right_question,
}
import ./spells { Spell }
import ./timeline { Timeline }
import ./weighing { Candidate, lists_each_candidate }

pub fn choose(
  timeline: Timeline,
  counted: [Spell],
  definition: Definition,
  already_asked: [Event],
) -> FollowUp? {
  proved require every spell in counted { timeline.knows(spell) }
  proved require is_in_doubt(timeline, counted, definition)

  claim result is some(asked) and is_right_question(timeline, counted, definition, asked)
  claim if result is some(asked)
      and (already_asked.has(asked.event) or settle_nothing(asked.outcomes)) {
    every event in 0..timeline.earliest.size {
      already_asked.has(event) or cannot_settle(timeline, counted, definition, event)
    }
  }

  ranked = weighing.worst_to_best(timeline, counted, definition)
  Candidate { event, outcomes } = try pick(timeline, counted, definition, ranked, already_asked)
  proof weighing.ranking_shows_who_settles(timeline, counted, definition, ranked)

  another_could_settle = settle_nothing(outcomes) and ranked.any(other => other.could_settle())
  FollowUp { event, outcomes, another_could_settle }
}

// A date that's already been asked about gives way to the next best. If there's none, it's asked
// about again, since an uncertain answer always gets a question.
fn pick(
  timeline: Timeline,
  counted: [Spell],
  definition: Definition,
  ranked: [Candidate],
  already_asked: [Event],
) -> Candidate? {
  proved require every spell in counted { timeline.knows(spell) }
  proved require is_in_doubt(timeline, counted, definition)
  proved require lists_each_candidate(timeline, counted, definition, ranked)

  claim result is some(chosen)
    and ranked.has(chosen)
    and has_bearing(timeline, counted, definition, chosen.event)
  claim if result is some(chosen)
      and (already_asked.has(chosen.event) or not chosen.could_settle()) {
    every other in ranked { already_asked.has(other.event) or not other.could_settle() }
  }

  proof weighing.settling_shows_bearing(timeline, counted, definition, ranked)
  decisive = ranked.filter(candidate => candidate.could_settle())
  if decisive.last_where(next => not already_asked.has(next.event)) is some(next) { return next }

  best = try (decisive.last() else first_to_decide(timeline, counted, definition, ranked))
  if not already_asked.has(best.event) { return best }

  movable = bearing.movable_dates(timeline, counted, definition)
  for next in reverse ranked {
    if already_asked.has(next.event) { continue }
    if bearing.finds_bearing(timeline, counted, definition, next.event, movable) { return next }
  }

  best
}

// When no one date will do, even the best may only move counts that are far from the threshold. So
// this supposes that the dates become known, worst first, until the answer hangs on the next.
fn first_to_decide(
  timeline: Timeline,
  counted: [Spell],
  definition: Definition,
  ranked: [Candidate],
) -> Candidate? {
  proved require every spell in counted { timeline.knows(spell) }
  proved require is_in_doubt(timeline, counted, definition)
  proved require lists_each_candidate(timeline, counted, definition, ranked)

  claim result is some(found)
    and ranked.has(found)
    and has_bearing(timeline, counted, definition, found.event)

  var known = timeline
  for at, candidate in ranked {
    invariant known.is_part_of(timeline) and is_in_doubt(known, counted, definition)
    invariant every supposed in ranked[..at] {
      known.earliest[supposed.event] == known.latest[supposed.event]
    }

    day = vaguest_reply(known, counted, definition, candidate.event) else {
      proof settling.reply_shows_bearing(timeline, known, counted, definition, candidate.event)
      return candidate
    }

    known = known.restricted(candidate.event, Span { first: day, last: day })
  }

  proof settling.vague_dates_decide(timeline, known, counted, definition)
  none
}

// Of the replies that leave the answer uncertain, returns the first that leaves the widest range.
fn vaguest_reply(
  timeline: Timeline,
  counted: [Spell],
  definition: Definition,
  event: Event,
) -> Day? {
  proved require every spell in counted { timeline.knows(spell) }

  claim match result {
    some(day) => is_answer_after(timeline, counted, definition, event, day, :uncertain)
    none => can_settle(timeline, counted, definition, event)
  }

  replies = weighing.likely_replies(timeline.window(event), definition.reach())
  ranges = range_after_each(timeline, counted, definition, event, replies)
  at = ranges.find_max_by(range => (definition.answer(range) == :uncertain, range.width()))
    else panic("a window has a day")
  if definition.answer(ranges[at]) == :uncertain { replies.first + at } else { none }
}
