// Finds the range of days that would be left by each exact reply about one event.
part reply_proofs, reply_fewest_proofs, reply_most_proofs

import ./calendar { Day, Span }
import ./counting
import ./definition {
  DayRange, Definition, is_same_side, only_reach_matters, plain_counts_covered_days,
}
import ./ordering { Event }
import ./spells { Spell, covered_between, days_covered, is_covered }
import ./timeline { Timeline }

// Says that the readings that put the event on the day have counts in the range, and reach each
// end.
pub spec fn is_range_after(
  timeline: Timeline,
  counted: [Spell],
  definition: Definition,
  event: Event,
  day: Int,
  range: DayRange,
) -> Bool {
  timeline.admits(event, day)
    and (every days: List<Int> {
      if timeline.allows(days) and days[event] == day {
        range.fewest <= definition.count(counted, days) <= range.most
      }
    })
    and (any days: List<Int> {
      timeline.allows(days)
        and days[event] == day
        and definition.count(counted, days) == range.fewest
    })
    and any days: List<Int> {
      timeline.allows(days) and days[event] == day and definition.count(counted, days) == range.most
    }
}

// Returns the range that would be left if the event were on each day of `replies`. Counting for
// every day would be slow, so most of the ranges are filled in.
pub fn range_after_each(
  timeline: Timeline,
  counted: [Spell],
  definition: Definition,
  event: Event,
  replies: Span,
) -> List<DayRange> {
  proved require every spell in counted { timeline.knows(spell) }
  proved require timeline.admits(event, replies.first) and timeline.admits(event, replies.last)

  claim result.size == replies.size()
  claim every at, range in result {
    is_range_after(timeline, counted, definition, event, replies.first + at, range)
  }

  reach = definition.reach()
  var ranges = List<DayRange>()
  while ranges.size < replies.size() {
    first = replies.first + ranges.size
    if first < reach.first or first > reach.last {
      // All the days on one side of the definition's reach leave the same range.
      last = if first < reach.first { min(replies.last, reach.first - 1) } else { replies.last }
      range = range_after(timeline, counted, definition, event, first)
      prove every day in first..=last {
        is_range_after(timeline, counted, definition, event, day, range)
      } by {
        same_side_same_range(timeline, counted, definition, event, first, day, range)
      }

      ranges += List.filled(last - first + 1, range)
    } else if definition.is_plain() {
      stretch = quiet_stretch(timeline, definition.period, Span { first, last: replies.last })
      ranges += straight_run(timeline, counted, definition, event, stretch)
    } else {
      // With runs or gaps, a range can jump on any day. But each is quick to find.
      ranges.push(range_after(timeline, counted, definition, event, first))
    }
  }

  ranges
}

fn range_after(
  timeline: Timeline,
  counted: [Spell],
  definition: Definition,
  event: Event,
  day: Day,
) -> DayRange {
  proved require every spell in counted { timeline.knows(spell) }
  claim is_range_after(timeline, counted, definition, event, day, result)

  counting.day_range(
    timeline.restricted(event, Span { first: day, last: day }),
    counted,
    definition,
  )
}

// Returns the days at the start of `rest` on which no window or period starts or ends. If one does
// on the first day, it returns just that day.
fn quiet_stretch(timeline: Timeline, period: Span, rest: Span) -> Span {
  proved require period.first <= rest.first <= period.last

  claim result.first == rest.first and result.last <= rest.last
  claim result.size() == 1 or is_quiet(timeline, period, result)

  edges = timeline.earliest + timeline.latest + [period.first, period.last]
  next_edge = edges.filter(edge => edge >= rest.first).min() else panic("the period's end is one")
  Span { first: rest.first, last: max(rest.first, min(rest.last, next_edge - 1)) }
}

// Over a quiet stretch, each end of the range moves by 1, 0 or -1 a day, and bends at most twice.
// This returns the ranges for a straight run of days at its start. It halves the stretch until the
// first two ranges are in line with the last, so even a long one takes few counts.
fn straight_run(
  timeline: Timeline,
  counted: [Spell],
  definition: Definition,
  event: Event,
  stretch: Span,
) -> List<DayRange> {
  proved require every spell in counted { timeline.knows(spell) }
  proved require definition.is_plain()
  proved require stretch.size() == 1 or is_quiet(timeline, definition.period, stretch)

  claim 1 <= result.size <= stretch.size()
  claim every at, range in result {
    is_range_after(timeline, counted, definition, event, stretch.first + at, range)
  }

  proof plain_counts_covered_days(definition, counted)
  previous = range_after(timeline, counted, definition, event, stretch.first)
  if stretch.size() == 1 { return [previous] }

  day = stretch.first + 1
  next = range_after(timeline, counted, definition, event, day)
  var length = stretch.last - day
  while length > 0 {
    run = Span { first: stretch.first, last: day + length }
    final = range_after(timeline, counted, definition, event, run.last)
    if in_line(previous, next, length) == final {
      filled = List.filled_by(length + 1, days => in_line(previous, next, days))
      prove every days, range in filled {
        is_range_after(timeline, counted, definition, event, day + days, range)
      } by {
        line_is_exact(
          timeline, counted, definition.period, event, run, day, previous, next, final, days, range,
        )
      }

      return [previous] + filled
    }

    length /= 2
  }

  [previous, next]
}

// Returns the range that many days after `next`, if it goes on changing as it did from `previous`.
fn in_line(previous: DayRange, next: DayRange, days: Int) -> DayRange {
  DayRange {
    fewest: next.fewest + (next.fewest - previous.fewest) * days,
    most: next.most + (next.most - previous.most) * days,
  }
}
