// Looks for a case in which a date changes the answer, though it can't settle it alone.
part of follow_up

// A search stops at another date if each of that one's days would settle the question.
type Search = found | stopped_at(Event) | exhausted

type Side = early | late

// Trying every day of all the other dates together would take far too long. So a true is certain,
// but a false only says that no such case was found.
fn finds_bearing(
  timeline: Timeline,
  counted: [Spell],
  definition: Definition,
  event: Event,
  others: [Event],
) -> Bool {
  proved require every spell in counted { timeline.knows(spell) }

  claim if result { has_bearing(timeline, counted, definition, event) }

  for side in Side.all {
    match search(timeline, counted, definition, event, others, side) {
      :found => return true
      :exhausted => {}
      :stopped_at(decider) => {
        // It may only have decided everything because of the days that were supposed before it.
        reordered = [decider] + others.filter(other => other != decider)
        if search(timeline, counted, definition, event, reordered, side) == :found { return true }
      }
    }
  }

  false
}

// Supposes that the other dates become known in turn, each on one side of its open replies. At
// either side the question is all but settled, so that's where the event is likeliest to tip it.
fn search(
  timeline: Timeline,
  counted: [Spell],
  definition: Definition,
  event: Event,
  others: [Event],
  side: Side,
) -> Search {
  proved require every spell in counted { timeline.knows(spell) }

  claim if result == :found { has_bearing(timeline, counted, definition, event) }

  var known = timeline
  for other in others {
    invariant known.is_part_of(timeline)

    open = open_replies(known, counted, definition, other) else return :stopped_at(other)
    early = known.restricted(other, Span { first: open.first, last: open.first })
    late = known.restricted(other, Span { first: open.last, last: open.last })
    if settles_at_an_end(early, counted, definition, event) {
      proof reply_shows_bearing(timeline, early, counted, definition, event)
      return :found
    }

    if settles_at_an_end(late, counted, definition, event) {
      proof reply_shows_bearing(timeline, late, counted, definition, event)
      return :found
    }

    known = if side == :early { early } else { late }
  }

  :exhausted
}

// Returns the span from the first reply that leaves the answer uncertain to the last, if any does.
fn open_replies(
  timeline: Timeline,
  counted: [Spell],
  definition: Definition,
  event: Event,
) -> Span? {
  proved require every spell in counted { timeline.knows(spell) }

  claim if result is some(open) {
    is_answer_after(timeline, counted, definition, event, open.first, :uncertain)
      and is_answer_after(timeline, counted, definition, event, open.last, :uncertain)
  }

  replies = likely_replies(timeline.window(event), definition.reach())
  ranges = range_after_each(timeline, counted, definition, event, replies)
  first = try ranges.find_where(range => definition.answer(range) == :uncertain)
  last = try ranges.find_last_where(range => definition.answer(range) == :uncertain)
  Span { first: replies.first + first, last: replies.first + last }
}

fn settles_at_an_end(
  timeline: Timeline,
  counted: [Spell],
  definition: Definition,
  event: Event,
) -> Bool {
  proved require every spell in counted { timeline.knows(spell) }

  claim if result { can_settle(timeline, counted, definition, event) }

  window = timeline.window(event)
  [window.first, window.last].any(day => {
    definition.answer(range_after(timeline, counted, definition, event, day)) != :uncertain
  })
}
