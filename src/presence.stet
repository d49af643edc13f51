// Boils a timeline's spells down to the days that no reading can leave free of them.
part presence_proofs

import ./calendar { far_future, far_past }
import ./ordering { Order, at_most, keeps }
import ./spells { Spell, is_covered }
import ./timeline { Timeline }

// No reading leaves a stretch of days free if it starts by `lasts_to` and reaches `begun_by`. So if
// `begun_by` comes first, every day from one to the other is covered. Otherwise at least one is, as
// for a job "sometime last week".
pub data Presence { begun_by: Int, lasts_to: Int }

pub spec fn Presence.rules_out(self, first: Int, last: Int) -> Bool {
  first <= @lasts_to and @begun_by <= last
}

pub spec fn is_free(counted: [Spell], days: [Int], first: Int, last: Int) -> Bool {
  every day in first..=last { not is_covered(counted, days, day) }
}

// Says that `one` covers no day before `end` that `other` doesn't.
pub spec fn covers_no_more(counted: [Spell], one: [Int], other: [Int], end: Int) -> Bool {
  every day in far_past..end {
    if is_covered(counted, one, day) { is_covered(counted, other, day) }
  }
}

// Says that this is a reading in which no event is after the day unless it has to be.
pub spec fn is_prompt_after(timeline: Timeline, days: [Int], day: Int) -> Bool {
  timeline.allows(days)
    and every event in 0..days.size { days[event] <= max(timeline.earliest[event], day) }
}

// Says that the reading can be changed to free the stretch, and cover no new day before it.
pub spec fn can_be_freed(
  timeline: Timeline,
  counted: [Spell],
  days: [Int],
  first: Int,
  last: Int,
) -> Bool {
  any freed: List<Int> {
    is_prompt_after(timeline, freed, last + 1)
      and is_free(counted, freed, first, last)
      and covers_no_more(counted, freed, days, first)
  }
}

// Says that a stretch is never free if a presence rules it out, and can always be freed otherwise.
pub spec fn decides(
  timeline: Timeline,
  counted: [Spell],
  presences: [Presence],
  first: Int,
  last: Int,
) -> Bool {
  opaque

  if (any presence in presences { presence.rules_out(first, last) }) {
    every days: List<Int> {
      if timeline.allows(days) { not is_free(counted, days, first, last) }
    }
  } else {
    every days: List<Int> {
      if is_prompt_after(timeline, days, first - 1) {
        can_be_freed(timeline, counted, days, first, last)
      }
    }
  }
}

pub spec fn decides_all(timeline: Timeline, counted: [Spell], presences: [Presence]) -> Bool {
  every first in far_past + 1..far_future {
    every last in first..far_future { decides(timeline, counted, presences, first, last) }
  }
}

// These are all that stops days from being free. Any stretches that they allow can be free in the
// same reading, so long as there's a day between each and the next.
pub fn unavoidable(timeline: Timeline, counted: [Spell]) -> List<Presence> {
  proved require every spell in counted { timeline.knows(spell) }
  claim decides_all(timeline, counted, result)

  (earliest, latest) = squeeze(timeline, counted)
  presences = counted.filter_map(spell => left_of(spell, timeline, earliest, latest))
  proof what_is_left_decides(timeline, counted, earliest, latest, presences)
  presences
}

// Supposes that every spell is squeezed into one day, and narrows the dates again. Where that
// pushes a date's earliest day past its latest, the days between can't be squeezed out.
fn squeeze(timeline: Timeline, counted: [Spell]) -> (List<Int>, List<Int>) {
  proved require every spell in counted { timeline.knows(spell) }
  claim is_least_squeeze(timeline, counted, result.0, result.1)

  var floor = copy timeline.earliest, ceiling = copy timeline.latest
  for at, spell in counted {
    invariant at_most(timeline.earliest, floor) and at_most(ceiling, timeline.latest)
    invariant every done in counted[..at] {
      (if done.end is none and done.start is some(start) { floor[start] == far_future })
        and if done.start is none and done.end is some(end) { ceiling[end.event] == far_past }
    }

    invariant every other: List<Int> {
      (if is_squeezed_up(timeline, counted, other) { at_most(floor, other) })
        and if is_squeezed_down(timeline, counted, other) { at_most(other, ceiling) }
    }

    if spell.end is none and spell.start is some(start) { floor[start] = far_future }
    if spell.start is none and spell.end is some(end) { ceiling[end.event] = far_past }
  }

  orders = timeline.orders + ends_before_starts(timeline, counted)
  earliest = ordering.lowest(floor, List.filled(floor.size, far_future), orders, 0)
    else panic("no day is after the far future")
  (earliest, ordering.highest(ceiling, orders))
}

// The latest come first, so that one pass carries a change back along a chain of stays.
fn ends_before_starts(timeline: Timeline, counted: [Spell]) -> List<Order> {
  claim every back in result {
    any spell in counted {
      spell.order() == Order { earlier: back.later, later: back.earlier }
    }
  }

  claim every spell in counted {
    if spell.order() is some(order) {
      result.has(Order { earlier: order.later, later: order.earlier })
    }
  }

  counted
    .filter_map(spell => spell.order())
    .map(order => Order { earlier: order.later, later: order.earlier })
    .sorted_by(order => -timeline.places[order.earlier])
}

// Returns what's left of a spell once it's squeezed. One that includes its end always keeps a day.
fn left_of(spell: Spell, timeline: Timeline, earliest: [Int], latest: [Int]) -> Presence? {
  begun_by = if spell.start is some(start) { latest[start] } else { far_past }
  end = spell.end else return Presence { begun_by, lasts_to: far_future }
  lasts_to = earliest[end.event] - 1
  if end.is_included {
    return Presence { begun_by, lasts_to: max(lasts_to, timeline.earliest[end.event]) }
  }

  if begun_by <= lasts_to { Presence { begun_by, lasts_to } } else { none }
}
