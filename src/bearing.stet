// Looks for a case in which a date changes the answer, though it can't settle it alone.
part of follow_up

// A search stops at another date if each of that one's days would settle the question.
type Search = found | stopped_at(Event) | exhausted

// Trying every day of all the other dates together would take far too long. So a true is certain,
// but a false only says that no such case was found.
fn finds_bearing(
  timeline: Timeline,
  counted: [Spell],
  definition: Definition,
  event: Event,
  others: [Event],
) -> Bool {
  match search(timeline, counted, definition, event, others) {
    :found => true
    :exhausted => false
    :stopped_at(decider) => {
      // It may only have decided everything because of the days that were supposed before it.
      reordered = [decider] + others.filter(other => other != decider)
      search(timeline, counted, definition, event, reordered) == :found
    }
  }
}

// Supposes that the other dates become known in turn. At the ends of a date's open replies, the
// question is all but settled, so that's where the event is likeliest to tip it.
fn search(
  timeline: Timeline,
  counted: [Spell],
  definition: Definition,
  event: Event,
  others: [Event],
) -> Search {
  var known = timeline
  for other in others {
    open = open_replies(known, counted, definition, other) else return :stopped_at(other)
    for day in [open.first, open.last] {
      borderline = known.restricted(other, Span { first: day, last: day })
      if settles_at_an_end(borderline, counted, definition, event) { return :found }
    }

    known = known.restricted(other, Span { first: open.vaguest, last: open.vaguest })
  }

  :exhausted
}

fn settles_at_an_end(
  timeline: Timeline,
  counted: [Spell],
  definition: Definition,
  event: Event,
) -> Bool {
  window = timeline.window(event)
  [window.first, window.last].any(day => {
    definition.answer(range_after(timeline, counted, definition, event, day)) != :uncertain
  })
}
