// Why no reading does better than every plan.
part of breaks

// The search starts here, on the last day that's too early to matter.
spec fn first_stop(definition: Definition) -> Int {
  definition.period.first - definition.gaps_up_to - 1
}

spec fn is_break(
  counted: [Spell],
  definition: Definition,
  days: [Int],
  first: Int,
  last: Int,
) -> Bool {
  first_stop(definition) < first
    and first + definition.gaps_up_to <= last < far_future
    and is_free(counted, days, first, last)
}

// Says that one of the breaks can span these days, and comes after no more than this count.
spec fn has_match(breaks: [Break], first: Int, last: Int, count: Int) -> Bool {
  any taken in breaks {
    taken.plan.last < first and last < taken.due and taken.plan.count <= count
  }
}

// Says that each of the reading's breaks that starts by the day has its match in the list.
spec fn keeps_up(
  breaks: [Break],
  counted: [Spell],
  definition: Definition,
  days: [Int],
  day: Int,
) -> Bool {
  every first in far_past..=day {
    every last in first..far_future {
      if is_break(counted, definition, days, first, last) {
        has_match(breaks, first, last, definition.count_through(counted, days, first - 1))
      }
    }
  }
}

// Returns the first day of a break around a day that doesn't count, by going back from `first`.
spec fn break_around(
  counted: [Spell],
  definition: Definition,
  days: [Int],
  day: Int,
  first: Int,
) -> Int {
  require not definition.counts_day(counted, days, day), is_free(counted, days, first, day)
  require day - definition.gaps_up_to <= first <= day
  decreases first - day + definition.gaps_up_to

  claim day - definition.gaps_up_to <= result <= day
  claim is_free(counted, days, result, result + definition.gaps_up_to)

  if first == day - definition.gaps_up_to or is_covered(counted, days, first - 1) { return first }
  break_around(counted, definition, days, day, first - 1)
}

// Some plan does as well as the reading does by `last`, which is the first day since the stop that
// it covers, or else the last stop. This goes back through that day's run to the break before it.
proof fn run_has_a_plan(
  counted: [Spell],
  definition: Definition,
  days: [Int],
  breaks: [Break],
  day: Int,
  plans: [Plan],
  first: Int,
  last: Int,
) {
  require keeps_up(breaks, counted, definition, days, day),
    are_plans_through(day, breaks, definition, plans)
  require first_stop(definition) < day <= last, is_free(counted, days, day, last - 1)
  require last <= definition.period.last or last == day == definition.period.last + 1
  require first <= last, definition.counts_all(counted, days, first, last)
  decreases first - definition.period.first

  claim any plan in plans {
    plan.count <= definition.count_through(counted, days, last)
      and (plan.last <= last or last > definition.period.last)
  }

  if first <= definition.period.first {
    run_adds(definition, counted, days, first, last)
  } else if definition.counts_day(counted, days, first - 1) {
    run_has_a_plan(counted, definition, days, breaks, day, plans, first - 1, last)
  } else {
    start = break_around(counted, definition, days, first - 1, first - 1)
    (from, to) = (min(start, day), start + definition.gaps_up_to)
    count_only_grows(definition, counted, days, from - 1, first - 1)
    run_adds(definition, counted, days, first, last)
  }
}

// A break that starts after the stop is either part of an earlier one, or follows a plan that's as
// good as the reading. This looks from `at` onward for a covered day between the two.
proof fn later_break_has_a_plan(
  counted: [Spell],
  definition: Definition,
  days: [Int],
  breaks: [Break],
  day: Int,
  plans: [Plan],
  first: Int,
  last: Int,
  at: Int,
) {
  require keeps_up(breaks, counted, definition, days, day),
    are_plans_through(day, breaks, definition, plans)
  require first_stop(definition) <= day <= at <= first <= definition.period.last + 1
  require is_break(counted, definition, days, first, last), is_free(counted, days, day, at - 1)
  decreases first - at

  spec count = definition.count_through(counted, days, first - 1)
  claim has_match(breaks, first, last, count)
    or any plan in plans { plan.last < first and plan.count <= count }

  if day == first_stop(definition) or at == first { return }
  if is_covered(counted, days, at) {
    run_has_a_plan(counted, definition, days, breaks, day, plans, at, at)
  } else {
    later_break_has_a_plan(counted, definition, days, breaks, day, plans, first, last, at + 1)
  }
}

proof fn stop_keeps_up(
  timeline: Timeline,
  counted: [Spell],
  definition: Definition,
  presences: [Presence],
  days: List<Int>,
  breaks: [Break],
  day: Int,
  plans: [Plan],
  next: Int,
  due: Int,
  added: [Break],
) {
  require decides_all(timeline, counted, presences), timeline.allows(days)
  require keeps_up(breaks, counted, definition, days, day),
    are_plans_through(day, breaks, definition, plans)
  require first_stop(definition) <= day, is_next_stop(day, presences, definition, next, due)
  require are_breaks_after(plans, due, definition, added)

  claim every first in far_past..=next {
    every last in first..far_future {
      if is_break(counted, definition, days, first, last) {
        has_match(breaks + added, first, last, definition.count_through(counted, days, first - 1))
      }
    }
  } by {
    if first > day {
      later_break_has_a_plan(counted, definition, days, breaks, day, plans, first, last, day)
    }
  }
}
