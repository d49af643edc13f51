// Boils a timeline's spells down to the days that no reading can leave free of them.
import ./calendar { far_future, far_past }
import ./ordering { Order }
import ./spells { Spell }
import ./timeline { Timeline }

// No reading leaves a stretch of days free if it starts by `lasts_to` and reaches `begun_by`. So if
// `begun_by` comes first, every day from one to the other is covered. Otherwise at least one is, as
// for a job "sometime last week".
pub data Presence { begun_by: Int, lasts_to: Int }

// These are all that stops days from being free. Any stretches that they allow can be free in the
// same reading, so long as there's a day between each and the next.
pub fn unavoidable(timeline: Timeline, counted: [Spell]) -> List<Presence> {
  // This supposes that every spell is squeezed into one day, and narrows the dates again. Where
  // that pushes a date's earliest day past its latest, the days between can't be squeezed out.
  var floor = copy timeline.earliest, ceiling = copy timeline.latest
  for spell in counted {
    if spell.end is none and spell.start is some(start) { floor[start] = far_future }
    if spell.start is none and spell.end is some(end) { ceiling[end.event] = far_past }
  }

  orders = timeline.orders + ends_before_starts(timeline, counted)
  earliest = ordering.lowest(floor, List.filled(floor.size, far_future), orders, 0)
    else panic("no day is after the far future")
  latest = ordering.highest(ceiling, orders)
  counted.filter_map(spell => left_of(spell, timeline, earliest, latest))
}

// The latest come first, so that one pass carries a change back along a chain of stays.
fn ends_before_starts(timeline: Timeline, counted: [Spell]) -> List<Order> {
  counted
    .filter_map(spell => spell.order())
    .map(order => Order { earlier: order.later, later: order.earlier })
    .sorted_by(order => -timeline.places[order.earlier])
}

// Returns what's left of a spell once it's squeezed. One that includes its end always keeps a day.
fn left_of(spell: Spell, timeline: Timeline, earliest: [Int], latest: [Int]) -> Presence? {
  begun_by = if spell.start is some(start) { latest[start] } else { far_past }
  end = spell.end else return Presence { begun_by, lasts_to: far_future }
  lasts_to = earliest[end.event] - 1
  if end.is_included {
    return Presence { begun_by, lasts_to: max(lasts_to, timeline.earliest[end.event]) }
  }

  if begun_by <= lasts_to { Presence { begun_by, lasts_to } } else { none }
}
