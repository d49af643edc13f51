// Finds the range of days that would be left by each exact reply about one event.
import ./calendar { Day, Span }
import ./counting
import ./definition { DayRange }
import ./ordering { Event }
import ./spells { Spell }
import ./timeline { Timeline }

// Returns the range that would be left if the event were on each day of `replies`. Counting for
// every day would be slow, so most of the ranges are filled in.
pub fn range_after_each(
  timeline: Timeline,
  counted: [Spell],
  period: Span,
  event: Event,
  replies: Span,
) -> List<DayRange> {
  proved require every spell in counted { timeline.knows(spell) }

  var ranges = List<DayRange>()
  while ranges.size < replies.size() {
    first = replies.first + ranges.size
    if first < period.first or first > period.last {
      // All the days on one side of the period leave the same range.
      last = if first < period.first { min(replies.last, period.first - 1) } else { replies.last }
      ranges += List.filled(last - first + 1, range_after(timeline, counted, period, event, first))
    } else {
      stretch = quiet_stretch(timeline, period, Span { first, last: replies.last })
      ranges += ranges_over(timeline, counted, period, event, stretch)
    }
  }

  ranges
}

fn range_after(
  timeline: Timeline,
  counted: [Spell],
  period: Span,
  event: Event,
  day: Day,
) -> DayRange {
  proved require every spell in counted { timeline.knows(spell) }

  counting.day_range(timeline.restricted(event, Span { first: day, last: day }), counted, period)
}

// Returns the days at the start of `rest` on which no window or period starts or ends. If one does
// on the first day, it returns just that day.
fn quiet_stretch(timeline: Timeline, period: Span, rest: Span) -> Span {
  var last: Int = rest.last
  for edge in timeline.earliest + timeline.latest + [period.first, period.last] {
    if edge >= rest.first { last = min(last, edge - 1) }
  }

  Span { first: rest.first, last: max(rest.first, last) }
}

// Over a quiet stretch, each end of the range soon moves at a steady 1, 0 or -1 a day. It may bend
// first, so this counts day by day until two ranges in a row are in line with the last day's.
fn ranges_over(
  timeline: Timeline,
  counted: [Spell],
  period: Span,
  event: Event,
  stretch: Span,
) -> List<DayRange> {
  proved require every spell in counted { timeline.knows(spell) }

  var ranges: List<DayRange> = [range_after(timeline, counted, period, event, stretch.first)]
  if stretch.size() == 1 { return ranges }

  final = range_after(timeline, counted, period, event, stretch.last)
  for day in stretch.first + 1..stretch.last {
    previous = ranges[ranges.size - 1]
    next = range_after(timeline, counted, period, event, day)
    if in_line(previous, next, stretch.last - day) == final {
      return ranges + List.filled_by(stretch.last - day + 1, days => in_line(previous, next, days))
    }

    ranges.push(next)
  }

  ranges + [final]
}

// Returns the range that many days after `next`, if it goes on changing as it did from `previous`.
fn in_line(previous: DayRange, next: DayRange, days: Int) -> DayRange {
  DayRange {
    fewest: next.fewest + (next.fewest - previous.fewest) * days,
    most: next.most + (next.most - previous.most) * days,
  }
}
