// Spells of work or residence, and the days that they cover once their dates are exact.
import ./calendar { Span }
import ./ordering { Event, Order }

// A last day at work is included in its spell. A moving day isn't, as it belongs to the next home.
pub data End { event: Event, is_included: Bool }

// A spell with no start has always been under way, and one with no end never stops.
pub data Spell { kind: Text, start: Event?, end: End? }

// A spell starts before it ends.
pub fn Spell.order(self) -> Order? { Order { earlier: try @start, later: (try @end).event } }

// Here and below, `days` holds the day of each event.
pub fn Spell.has_begun(self, days: [Int], day: Int) -> Bool { days[@start else return true] <= day }

pub fn Spell.is_over(self, days: [Int], day: Int) -> Bool {
  end = @end else return false
  if end.is_included { days[end.event] < day } else { days[end.event] <= day }
}

pub fn Spell.is_under_way(self, days: [Int], day: Int) -> Bool {
  @has_begun(days, day) and not @is_over(days, day)
}

pub spec fn Spell.covers(self, days: [Int], day: Int) -> Bool {
  (if @start is some(start) { start < days.size and days[start] <= day })
    and if @end is some(end) {
      end.event < days.size and day < days[end.event] + Int(end.is_included)
    }
}

pub spec fn is_covered(spells: [Spell], days: [Int], day: Int) -> Bool {
  any spell in spells { spell.covers(days, day) }
}

// Counts the covered days from `first` up to `end`, which is left out. A day only counts once.
pub spec fn covered_between(spells: [Spell], days: [Int], first: Int, end: Int) -> Int {
  decreases end - first

  if end <= first { return 0 }
  covered_between(spells, days, first, end - 1) + Int(is_covered(spells, days, end - 1))
}

pub spec fn days_covered(spells: [Spell], days: [Int], period: Span) -> Int {
  covered_between(spells, days, period.first, period.last + 1)
}
