// Why some reading does as well as each plan.
part of breaks

// Says that some reading keeps to the plan's count, whatever is later done to the days after it.
spec fn Plan.is_possible(
  self,
  timeline: Timeline,
  counted: [Spell],
  definition: Definition,
) -> Bool {
  opaque

  any days: List<Int> {
    is_prompt_after(timeline, days, @last) and @is_kept_by(counted, definition, days)
  }
}

spec fn Plan.is_kept_by(self, counted: [Spell], definition: Definition, days: [Int]) -> Bool {
  every other: List<Int> {
    if covers_no_more(counted, other, days, @last) {
      definition.count_through(counted, other, @last) <= @count
    }
  }
}

// Says that the break can be long enough, and that no presence ends it before it's due.
spec fn Break.is_possible(
  self,
  timeline: Timeline,
  counted: [Spell],
  definition: Definition,
  presences: [Presence],
) -> Bool {
  @plan.is_possible(timeline, counted, definition)
    and far_past <= @plan.last
    and @plan.last + definition.gaps_up_to + 2 <= @due <= far_future
    and every each in presences { each.lasts_to <= @plan.last or each.begun_by >= @due }
}

proof fn plans_are_possible(
  timeline: Timeline,
  counted: [Spell],
  definition: Definition,
  presences: [Presence],
  breaks: [Break],
  day: Int,
  plans: [Plan],
) {
  require decides_all(timeline, counted, presences), far_past <= day
  require every taken in breaks { taken.is_possible(timeline, counted, definition, presences) }
  require are_plans_through(day, breaks, definition, plans)

  claim every plan in plans {
    plan.last >= day and plan.is_possible(timeline, counted, definition)
  } by {
    if breaks.first_where(taken => plan.follows(taken, day, definition)) is some(taken) {
      next_run_is_possible(timeline, counted, definition, presences, taken, day, plan)
    } else {
      one_run_is_possible(timeline, counted, definition, day, plan)
    }
  }
}

proof fn one_run_is_possible(
  timeline: Timeline,
  counted: [Spell],
  definition: Definition,
  day: Int,
  plan: Plan,
) {
  require plan.is_unbroken(day, definition), far_past <= day
  claim plan.is_possible(timeline, counted, definition)

  prove every other: List<Int> { definition.count_through(counted, other, day) <= plan.count } by {
    run_adds(definition, counted, other, far_past, day)
  }
}

proof fn next_run_is_possible(
  timeline: Timeline,
  counted: [Spell],
  definition: Definition,
  presences: [Presence],
  taken: Break,
  day: Int,
  plan: Plan,
) {
  require decides_all(timeline, counted, presences), plan.follows(taken, day, definition)
  require taken.is_possible(timeline, counted, definition, presences)

  claim plan.is_possible(timeline, counted, definition)

  (first, last) = (taken.plan.last + 1, min(taken.due, plan.last) - 1)
  prove decides(timeline, counted, presences, first, last)
  prove every days: List<Int> {
    if is_prompt_after(timeline, days, first - 1)
        and taken.plan.is_kept_by(counted, definition, days) {
      plan.is_possible(timeline, counted, definition)
    }
  } by {
    prove every freed: List<Int> {
      if is_free(counted, freed, first, last) and covers_no_more(counted, freed, days, first) {
        plan.is_kept_by(counted, definition, freed)
      }
    } by {
      freeing_keeps_the_plan(counted, definition, taken.plan, last, plan, days, freed)
    }
  }
}

proof fn freeing_keeps_the_plan(
  counted: [Spell],
  definition: Definition,
  earlier: Plan,
  last: Int,
  plan: Plan,
  days: [Int],
  freed: [Int],
) {
  require earlier.last + definition.gaps_up_to < last < plan.last, far_past <= earlier.last
  require plan.count == definition.after_run(earlier.count, last + 1, plan.last)
  require earlier.is_kept_by(counted, definition, days)
  require is_free(counted, freed, earlier.last + 1, last)
  require covers_no_more(counted, freed, days, earlier.last + 1)

  claim every other: List<Int> {
    if covers_no_more(counted, other, freed, plan.last) {
      definition.count_through(counted, other, plan.last) <= plan.count
    }
  } by {
    count_only_grows(definition, counted, other, earlier.last, last)
    run_adds(definition, counted, other, last + 1, plan.last)
  }
}

proof fn whole_plan_has_a_reading(
  timeline: Timeline,
  counted: [Spell],
  definition: Definition,
  plan: Plan,
) {
  require plan.is_possible(timeline, counted, definition), plan.last >= definition.period.last
  claim any days: List<Int> {
    timeline.allows(days) and definition.count(counted, days) <= plan.count
  }

  prove every days: List<Int> {
    if plan.is_kept_by(counted, definition, days) { definition.count(counted, days) <= plan.count }
  } by {
    count_is_final(definition, counted, days, plan.last)
  }
}
