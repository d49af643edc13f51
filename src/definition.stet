// A census's time threshold, and the answer that a range of days gives to it.
part definition_proofs

import ./calendar { Span, first_day, last_day }
import ./spells { Spell, covered_between, days_covered, is_covered }

// It's met if spells of these kinds give a count of at least `days_needed` days of the period.
pub data Definition {
  name: Text,
  kinds: List<Text>,
  period: Span,
  days_needed: Int,
  in_a_row: Bool = false,  // Only the longest run of days counts.
  gaps_up_to: Size = 0,    // A gap between covered days counts, if it has no more days than this.
}

// Says that it has neither setting, so its count is just the number of covered days.
pub fn Definition.is_plain(self) -> Bool { not @in_a_row and @gaps_up_to == 0 }

// Returns the days on which a spell can matter: the period, and a gap's length on each side.
pub fn Definition.reach(self) -> Span {
  Span {
    first: max(@period.first - @gaps_up_to, first_day),
    last: min(@period.last + @gaps_up_to, last_day),
  }
}

// Says that it counts the same spells over the same period, allows gaps that are at least as long,
// and only asks for days in a row if the other does.
pub spec fn Definition.is_as_loose_as(self, other: Definition) -> Bool {
  @kinds == other.kinds
    and @period == other.period
    and @gaps_up_to >= other.gaps_up_to
    and (other.in_a_row or not @in_a_row)
}

// A day counts if it's covered, or in a short gap. The gap may run outside the period.
pub spec fn Definition.counts_day(self, counted: [Spell], days: [Int], day: Int) -> Bool {
  any before in day - @gaps_up_to..=day {
    is_covered(counted, days, before)
      and any after in day..=before + @gaps_up_to + 1 { is_covered(counted, days, after) }
  }
}

// Returns the count that a reading gives.
pub spec fn Definition.count(self, counted: [Spell], days: [Int]) -> Int {
  opaque

  @count_through(counted, days, @period.last)
}

// Returns the count for the part of the period up to and including `last`.
pub spec fn Definition.count_through(self, counted: [Spell], days: [Int], last: Int) -> Int {
  decreases last - @period.first + 1
  claim result >= 0

  if last < @period.first { return 0 }
  before = @count_through(counted, days, last - 1)
  if last > @period.last { return before }
  if @in_a_row { return max(before, @run_ending(counted, days, last)) }
  before + Int(@counts_day(counted, days, last))
}

spec fn Definition.run_ending(self, counted: [Spell], days: [Int], last: Int) -> Int {
  decreases last - @period.first + 1
  claim result >= 0

  if last < @period.first or not @counts_day(counted, days, last) { return 0 }
  @run_ending(counted, days, last - 1) + 1
}

// Returns what a count becomes after one more run of days, which may reach outside the period.
pub fn Definition.with_run(self, count: Int, first: Int, last: Int) -> Int {
  claim result == @after_run(count, first, last)

  inside = max(min(last, @period.last) - max(first, @period.first) + 1, 0)
  if @in_a_row { max(count, inside) } else { count + inside }
}

// The lowest and the highest count that a definition could give, with its gaps and runs.
pub data DayRange { fewest: Int, most: Int }

pub fn DayRange.width(self) -> Int { @most - @fewest }

pub type Answer = yes | no | uncertain

pub fn Definition.answer(self, range: DayRange) -> Answer {
  if range.fewest >= @days_needed { return :yes }
  if range.most < @days_needed { :no } else { :uncertain }
}
