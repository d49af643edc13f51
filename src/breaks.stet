// Finds the lowest count for a definition that allows gaps or asks for days in a row, by choosing
// where the breaks fall. A break is a stretch of free days that's too long to count.
part breaks_best_proofs, breaks_sound_proofs

import ./calendar { far_future, far_past }
import ./definition { Definition, count_is_final, count_only_grows, run_adds }
import ./presence { Presence, covers_no_more, decides, decides_all, is_free, is_prompt_after }
import ./spells { Spell, is_covered }
import ./timeline { Timeline }

// One way to place the breaks so far. Its latest run ends on `last`, and gives this count by then.
data Plan { last: Int, count: Int }

// A break that follows a plan's latest run. The next run has to start by the day `due`.
data Break { plan: Plan, due: Int }

// Covering the fewest days needn't give the lowest count, since a shift in the middle of a break
// can leave two short gaps. But a run need only end where a presence does, or as soon after as
// leaves room for the break before it. So this visits those days in turn, and keeps the best plans.
pub fn lowest_count(timeline: Timeline, counted: [Spell], definition: Definition) -> Int {
  proved require every spell in counted { timeline.knows(spell) }

  claim every days: List<Int> {
    if timeline.allows(days) { result <= definition.count(counted, days) }
  }

  claim any days: List<Int> {
    timeline.allows(days) and definition.count(counted, days) == result
  }

  presences = presence.unavoidable(timeline, counted)
  var breaks = List<Break>(), day: Int = definition.period.first - definition.gaps_up_to - 1
  while day <= definition.period.last {
    // Some reading does as well as each break so far, and none does better than them all.
    invariant every taken in breaks { taken.is_possible(timeline, counted, definition, presences) }
    invariant every days: List<Int> {
      if timeline.allows(days) { keeps_up(breaks, counted, definition, days, day) }
    }

    decreases definition.period.last + 1 - day

    (next, due) = next_stop(day, presences, definition)
    plans = plans_through(day, breaks, definition)
    added = breaks_after(plans, due, definition)
    proof plans_are_possible(timeline, counted, definition, presences, breaks, day, plans)
    prove every days: List<Int> {
      if timeline.allows(days) { keeps_up(breaks + added, counted, definition, days, next) }
    } by {
      stop_keeps_up(
        timeline, counted, definition, presences, days, breaks, day, plans, next, due, added,
      )
    }

    breaks += added
    day = next
  }

  plans = plans_through(day, breaks, definition)
  best = plans.min_by(plan => plan.count) else panic("one plan has no break")
  proof plans_are_possible(timeline, counted, definition, presences, breaks, day, plans)
  proof whole_plan_has_a_reading(timeline, counted, definition, best)
  prove every days: List<Int> {
    if timeline.allows(days) { best.count <= definition.count(counted, days) }
  } by {
    run_has_a_plan(counted, definition, days, breaks, day, plans, day, day)
  }

  best.count
}

// Returns the next day to visit, and the day by which a break that starts by then has to be over.
fn next_stop(day: Int, presences: [Presence], definition: Definition) -> (Int, Int) {
  proved require day <= definition.period.last
  claim is_next_stop(day, presences, definition, result.0, result.1)

  var next: Int = definition.period.last + 1, due = far_future
  for each in presences {
    if each.lasts_to <= day { continue }
    next = min(next, each.lasts_to)
    due = min(due, each.begun_by)
  }

  (next, due)
}

// Returns the plans whose latest run lasts to the day: one after each break, and one with no break.
fn plans_through(day: Int, breaks: [Break], definition: Definition) -> List<Plan> {
  claim are_plans_through(day, breaks, definition, result)

  unbroken = Plan { last: day, count: definition.with_run(0, far_past, day) }
  breaks.map(taken => taken.then_run(day, definition)) + [unbroken]
}

// The run starts as late as it can, and ends on the day, unless the break would be too short.
fn Break.then_run(self, day: Int, definition: Definition) -> Plan {
  claim result.follows(self, day, definition)

  last = max(day, @plan.last + definition.gaps_up_to + 2)
  Plan { last, count: definition.with_run(@plan.count, min(@due, last), last) }
}

// Returns a break after each of the best plans that has room for one.
fn breaks_after(plans: [Plan], due: Int, definition: Definition) -> List<Break> {
  claim are_breaks_after(plans, due, definition, result)

  unbeaten(plans)
    .filter(plan => due - plan.last - 1 > definition.gaps_up_to)
    .map(plan => Break { plan, due })
}

fn Plan.is_as_good_as(self, other: Plan) -> Bool { @last <= other.last and @count <= other.count }

// Without this, the number of plans would double at each stop.
fn unbeaten(plans: [Plan]) -> List<Plan> {
  claim every plan in result { plans.has(plan) }
  claim every plan in plans {
    any other in result { other.is_as_good_as(plan) }
  }

  var kept = List<Plan>()
  for plan in plans {
    if kept.any(other => other.is_as_good_as(plan)) { continue }
    kept.retain(other => not plan.is_as_good_as(other))
    kept.push(plan)
  }

  kept
}

spec fn is_next_stop(
  day: Int,
  presences: [Presence],
  definition: Definition,
  next: Int,
  due: Int,
) -> Bool {
  day < next <= definition.period.last + 1
    and due <= far_future
    and (every each in presences {
      if each.lasts_to > day { next <= each.lasts_to and due <= each.begun_by }
    })
    and (due == far_future
      or any each in presences { each.lasts_to > day and each.begun_by == due })
}

spec fn Plan.is_unbroken(self, day: Int, definition: Definition) -> Bool {
  @last == day and @count == definition.after_run(0, far_past, day)
}

spec fn Plan.follows(self, taken: Break, day: Int, definition: Definition) -> Bool {
  @last == max(day, taken.plan.last + definition.gaps_up_to + 2)
    and @count == definition.after_run(taken.plan.count, min(taken.due, @last), @last)
}

spec fn are_plans_through(
  day: Int,
  breaks: [Break],
  definition: Definition,
  plans: [Plan],
) -> Bool {
  (any plan in plans { plan.is_unbroken(day, definition) })
    and (every taken in breaks {
      any plan in plans { plan.follows(taken, day, definition) }
    })
    and every plan in plans {
      plan.is_unbroken(day, definition)
        or any taken in breaks { plan.follows(taken, day, definition) }
    }
}

spec fn are_breaks_after(plans: [Plan], due: Int, definition: Definition, added: [Break]) -> Bool {
  (every taken in added {
    taken.due == due and plans.has(taken.plan) and due - taken.plan.last - 1 > definition.gaps_up_to
  })
    and every plan in plans {
      if due - plan.last - 1 > definition.gaps_up_to {
        any taken in added { taken.plan.is_as_good_as(plan) }
      }
    }
}
