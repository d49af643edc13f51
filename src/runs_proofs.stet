// Why counting a run at a time gives a definition's count.
part of runs

// Says that the stretches are in order, and hold just the days that the reading covers.
spec fn lists_covered_days(stretches: [Stretch], counted: [Spell], days: [Int]) -> Bool {
  (every later in 0..stretches.size {
    every earlier in 0..later { stretches[earlier].first <= stretches[later].first }
  })
    and (every stretch in stretches {
      stretch.first <= stretch.last
        and every day in stretch.first..=stretch.last { is_covered(counted, days, day) }
    })
    and every day in far_past..=far_future {
      if is_covered(counted, days, day) {
        any stretch in stretches { stretch.first <= day <= stretch.last }
      }
    }
}

// Says that a run of counted days starts as `run` does, and that `total` is the count before it.
spec fn is_tally(
  definition: Definition,
  counted: [Spell],
  days: [Int],
  total: Int,
  run: Stretch,
) -> Bool {
  far_past <= run.first <= run.last
    and total == definition.count_through(counted, days, run.first - 1)
    and definition.starts_afresh(counted, days, run.first)
    and definition.counts_all(counted, days, run.first, run.last)
    and (run.last == far_past or is_covered(counted, days, run.last))
}

proof fn long_gap_ends_a_run(
  definition: Definition,
  counted: [Spell],
  days: [Int],
  stretches: [Stretch],
  at: Size,
  total: Int,
  run: Stretch,
) {
  require at < stretches.size, lists_covered_days(stretches, counted, days)
  require is_tally(definition, counted, days, total, run)
  require every done in stretches[..at] { done.last <= run.last }
  require stretches[at].first > run.last + definition.gaps_up_to + 1

  claim is_tally(
    definition,
    counted,
    days,
    definition.after_run(total, run.first, run.last),
    stretches[at],
  )

  next = stretches[at]

  run_adds(definition, counted, days, run.first, run.last)
  count_only_grows(definition, counted, days, run.last, next.first - 1)
}

spec fn is_tally_of(
  definition: Definition,
  counted: [Spell],
  stretches: [Stretch],
  total: Int,
  run: Stretch,
) -> Bool {
  every days: List<Int> {
    if lists_covered_days(stretches, counted, days) {
      is_tally(definition, counted, days, total, run)
    }
  }
}

proof fn tally_goes_on(
  definition: Definition,
  counted: [Spell],
  stretches: [Stretch],
  at: Size,
  total: Int,
  run: Stretch,
) {
  require at < stretches.size, is_tally_of(definition, counted, stretches, total, run)
  require every done in stretches[..at] { done.last <= run.last }

  spec next = stretches[at]
  claim if next.first > run.last + definition.gaps_up_to + 1 {
    is_tally_of(
      definition,
      counted,
      stretches,
      definition.after_run(total, run.first, run.last),
      next,
    )
  } else {
    is_tally_of(definition, counted, stretches, total, Stretch {
      ..run,
      last: max(run.last, next.last),
    })
  }

  if next.first > run.last + definition.gaps_up_to + 1 {
    prove every days: List<Int> {
      if lists_covered_days(stretches, counted, days) {
        is_tally(definition, counted, days, definition.after_run(total, run.first, run.last), next)
      }
    } by {
      long_gap_ends_a_run(definition, counted, days, stretches, at, total, run)
    }
  }
}

proof fn tally_ends(
  definition: Definition,
  counted: [Spell],
  stretches: [Stretch],
  total: Int,
  run: Stretch,
) {
  require is_tally_of(definition, counted, stretches, total, run)
  require every done in stretches { done.last <= run.last }

  claim every days: List<Int> {
    if lists_covered_days(stretches, counted, days) {
      definition.count(counted, days) == definition.after_run(total, run.first, run.last)
    }
  } by {
    run_adds(definition, counted, days, run.first, run.last)
    count_is_final(definition, counted, days, run.last)
  }
}
