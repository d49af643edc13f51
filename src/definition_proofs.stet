// Lemmas about the count that a definition gives to a reading.
part of definition

pub proof fn plain_counts_covered_days(definition: Definition, counted: [Spell]) {
  require definition.is_plain()

  claim every days: List<Int> {
    definition.count(counted, days) == days_covered(counted, days, definition.period)
  } by {
    plain_count_through(definition, counted, days, definition.period.last)
  }
}

proof fn plain_count_through(definition: Definition, counted: [Spell], days: [Int], last: Int) {
  require definition.is_plain(), last <= definition.period.last
  decreases last - definition.period.first + 1

  claim definition.count_through(counted, days, last)
    == covered_between(counted, days, definition.period.first, last + 1)

  if last >= definition.period.first { plain_count_through(definition, counted, days, last - 1) }
}

// A count doesn't fall if more days count, or if they no longer have to be in a row.
proof fn more_days_count_for_more(
  strict: Definition,
  loose: Definition,
  counted: [Spell],
  one: [Int],
  other: [Int],
  last: Int,
) {
  require strict.period == loose.period, last <= strict.period.last
  require strict.in_a_row or not loose.in_a_row
  require every day in strict.period.first..=strict.period.last {
    if strict.counts_day(counted, one, day) { loose.counts_day(counted, other, day) }
  }

  decreases last - strict.period.first + 1

  claim strict.run_ending(counted, one, last) <= loose.run_ending(counted, other, last)
  claim loose.run_ending(counted, other, last) <= loose.count_through(counted, other, last)
  claim strict.count_through(counted, one, last) <= loose.count_through(counted, other, last)

  if last >= strict.period.first {
    more_days_count_for_more(strict, loose, counted, one, other, last - 1)
  }
}

pub proof fn looser_counts_for_more(strict: Definition, loose: Definition, counted: [Spell]) {
  require loose.is_as_loose_as(strict)

  claim every days: List<Int> { strict.count(counted, days) <= loose.count(counted, days) } by {
    more_days_count_for_more(strict, loose, counted, days, days, strict.period.last)
  }
}

// Says that `other` covers each day that `one` does, of those that a gap could reach.
pub spec fn Definition.sees_no_more(self, counted: [Spell], one: [Int], other: [Int]) -> Bool {
  every day in @period.first - @gaps_up_to..=@period.last + @gaps_up_to {
    if is_covered(counted, one, day) { is_covered(counted, other, day) }
  }
}

pub proof fn covering_more_counts_for_more(
  definition: Definition,
  counted: [Spell],
  one: [Int],
  other: [Int],
) {
  require definition.sees_no_more(counted, one, other)
  claim definition.count(counted, one) <= definition.count(counted, other)

  more_days_count_for_more(definition, definition, counted, one, other, definition.period.last)
}

// Says that the two readings cover the same days, from a gap's length before the period up to
// `last`.
pub spec fn Definition.sees_the_same(
  self,
  counted: [Spell],
  one: [Int],
  other: [Int],
  last: Int,
) -> Bool {
  every day in @period.first - @gaps_up_to..=last {
    is_covered(counted, one, day) == is_covered(counted, other, day)
  }
}

// What happens after a day doesn't matter if no gap from the period can run past that day.
pub proof fn same_days_same_count(
  definition: Definition,
  counted: [Spell],
  one: [Int],
  other: [Int],
  last: Int,
) {
  require definition.sees_the_same(counted, one, other, last), last >= definition.period.last
  require last >= definition.period.last + definition.gaps_up_to or is_covered(counted, one, last)

  claim definition.count(counted, one) == definition.count(counted, other)

  more_days_count_for_more(definition, definition, counted, one, other, definition.period.last)
  more_days_count_for_more(definition, definition, counted, other, one, definition.period.last)
}

pub spec fn is_same_side(span: Span, one: Int, other: Int) -> Bool {
  max(one, other) < span.first or min(one, other) > span.last
}

// Moving dates about on either side of a definition's reach doesn't change its count.
pub proof fn only_reach_matters(
  definition: Definition,
  counted: [Spell],
  one: [Int],
  other: [Int],
) {
  require one.size == other.size
  require every event in 0..one.size {
    first_day <= one[event] <= last_day
      and first_day <= other[event] <= last_day
      and (one[event] == other[event] or is_same_side(definition.reach(), one[event], other[event]))
  }

  claim definition.count(counted, one) == definition.count(counted, other)

  covering_more_counts_for_more(definition, counted, one, other)
  covering_more_counts_for_more(definition, counted, other, one)
}

pub proof fn count_only_grows(
  definition: Definition,
  counted: [Spell],
  days: [Int],
  from: Int,
  to: Int,
) {
  require from <= to
  decreases to - from

  spec before = definition.count_through(counted, days, from)
  claim before <= definition.count_through(counted, days, to)
  claim if (every day in from + 1..=min(to, definition.period.last) {
    not definition.counts_day(counted, days, day)
  }) {
    definition.count_through(counted, days, to) == before
  }

  if from < to { count_only_grows(definition, counted, days, from, to - 1) }
}

pub proof fn count_is_final(definition: Definition, counted: [Spell], days: [Int], last: Int) {
  require every day in last + 1..=definition.period.last {
    not definition.counts_day(counted, days, day)
  }

  decreases last - definition.period.last

  claim definition.count(counted, days) == definition.count_through(counted, days, last)

  if last > definition.period.last { count_is_final(definition, counted, days, last - 1) }
}

// This is `with_run`, for numbers of any size.
pub spec fn Definition.after_run(self, count: Int, first: Int, last: Int) -> Int {
  inside = max(min(last, @period.last) - max(first, @period.first) + 1, 0)
  if @in_a_row { max(count, inside) } else { count + inside }
}

// Says that each day of the period counts, from `first` to `last`.
pub spec fn Definition.counts_all(
  self,
  counted: [Spell],
  days: [Int],
  first: Int,
  last: Int,
) -> Bool {
  every day in max(first, @period.first)..=min(last, @period.last) {
    @counts_day(counted, days, day)
  }
}

// Says that no run of the period's days carries on into this one.
pub spec fn Definition.starts_afresh(self, counted: [Spell], days: [Int], day: Int) -> Bool {
  day <= @period.first or day - 1 > @period.last or not @counts_day(counted, days, day - 1)
}

// The days after one that doesn't count add at most what one run would, and just that if they are
// one.
pub proof fn run_adds(
  definition: Definition,
  counted: [Spell],
  days: [Int],
  first: Int,
  last: Int,
) {
  require first <= last + 1
  require definition.starts_afresh(counted, days, first)
  decreases last - first + 1

  spec most = definition.after_run(definition.count_through(counted, days, first - 1), first, last)
  spec length = max(last - max(first, definition.period.first) + 1, 0)
  claim definition.count_through(counted, days, last) <= most
  claim last > definition.period.last or definition.run_ending(counted, days, last) <= length
  claim if definition.counts_all(counted, days, first, last) {
    definition.count_through(counted, days, last) == most
      and (last > definition.period.last or definition.run_ending(counted, days, last) == length)
  }

  if first <= last { run_adds(definition, counted, days, first, last - 1) }
}
