// Finds the lowest count for a definition that allows gaps or asks for days in a row, by choosing
// where the breaks fall. A break is a stretch of free days that's too long to count.
import ./calendar { far_future, far_past }
import ./definition { Definition }
import ./presence { Presence }
import ./spells { Spell }
import ./timeline { Timeline }

// One way to place the breaks so far. Its latest run ends on `last`, and gives this count by then.
data Plan { last: Int, count: Int }

// A break that follows a plan's latest run. The next run has to start by the day `due`.
data Break { plan: Plan, due: Int }

// Covering the fewest days needn't give the lowest count, since a shift in the middle of a break
// can leave two short gaps. But a run need only end where a presence does, or as soon after as
// leaves room for the break before it. So this visits those days in turn, and keeps the best plans.
pub fn fewest(timeline: Timeline, counted: [Spell], definition: Definition) -> Int {
  var ahead = presence.unavoidable(timeline, counted), breaks = List<Break>()
  var day: Int = definition.period.first - definition.gaps_up_to - 1
  while day <= definition.period.last {
    ahead.retain(presence => presence.lasts_to > day)
    (next, due) = next_stop(ahead, definition)
    for plan in unbeaten(plans_through(day, breaks, definition)) {
      if due - plan.last - 1 > definition.gaps_up_to { breaks.push(Break { plan, due }) }
    }

    day = next
  }

  plans_through(day, breaks, definition).map(plan => plan.count).min()
    else panic("one plan has no break")
}

// Returns the next day to visit, and the day by which a break that starts by then has to be over.
fn next_stop(ahead: [Presence], definition: Definition) -> (Int, Int) {
  var next: Int = definition.period.last + 1, due = far_future
  for presence in ahead {
    next = min(next, presence.lasts_to)
    due = min(due, presence.begun_by)
  }

  (next, due)
}

// Returns the plans whose latest run lasts to the day: one after each break, and one with no break.
fn plans_through(day: Int, breaks: [Break], definition: Definition) -> List<Plan> {
  unbroken = Plan { last: day, count: definition.with_run(0, far_past, day) }
  breaks.map(taken => taken.then_run(day, definition)) + [unbroken]
}

// The run starts as late as it can, and ends on the day, unless the break would be too short.
fn Break.then_run(self, day: Int, definition: Definition) -> Plan {
  last = max(day, @plan.last + definition.gaps_up_to + 2)
  Plan { last, count: definition.with_run(@plan.count, min(@due, last), last) }
}

fn Plan.is_as_good_as(self, other: Plan) -> Bool { @last <= other.last and @count <= other.count }

// Without this, the number of plans would double at each stop.
fn unbeaten(plans: [Plan]) -> List<Plan> {
  var kept = List<Plan>()
  for plan in plans {
    if kept.any(other => other.is_as_good_as(plan)) { continue }
    kept.retain(other => not plan.is_as_good_as(other))
    kept.push(plan)
  }

  kept
}
