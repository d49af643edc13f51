// The library's entry point, which assesses one history against a census's definitions.
part assessment_proofs

import ./calendar { Span }
import ./clash
import ./counting
import ./definition { Answer, DayRange, Definition }
import ./follow_up { FollowUp }
import ./history { History }
import ./spells { Spell, covered_between, days_covered, is_covered }
import ./timeline { Timeline, narrow }

pub data Finding { range: DayRange, answer: Answer, follow_up: FollowUp? }

// It has a narrowed window for each event, and a finding for each definition.
pub data Classification { windows: List<Span>, findings: List<Finding> }

// A contradictory history is cut down to statements that clash.
pub type Assessment = classified(Classification) | contradictory(History)

pub fn assess(history: History, definitions: [Definition]) -> Assessment {
  claim terminates
  claim (result is :classified(_)) == history.is_consistent()
  claim if result is :contradictory(found) { clash.is_clash_of(found, history) }
  claim if result is :classified(found) {
    found.windows.size == history.events.size
      and every event, window in found.windows { is_exact_window(history, event, window) }
  }

  claim if result is :classified(found) {
    found.findings.size == definitions.size and every at, finding in found.findings {
      is_exact_range(history, definitions[at], finding.range)
        and is_right_answer(history, definitions[at], finding.answer)
    }
  }

  // Every uncertain answer, and no other, names a date to ask about.
  claim if result is :classified(found) {
    every at, finding in found.findings {
      (finding.follow_up is not none) == (finding.answer == :uncertain)
        and if finding.follow_up is some(asked) {
          is_sound_follow_up(history, definitions[at], asked)
        }
    }
  }

  timeline = narrow(history) else return :contradictory(clash.isolate(history))
  :classified(Classification {
    windows: List.filled_by(history.events.size, event => timeline.window(event)),
    findings: definitions.map(definition => find(history, timeline, definition)),
  })
}

fn find(history: History, timeline: Timeline, definition: Definition) -> Finding {
  proved require narrow(history) == timeline

  claim is_exact_range(history, definition, result.range)
  claim is_right_answer(history, definition, result.answer)
  claim (result.follow_up is not none) == (result.answer == :uncertain)
  claim if result.follow_up is some(asked) { is_sound_follow_up(history, definition, asked) }

  counted = history.spells_of(definition.kinds)
  range = counting.day_range(timeline, counted, definition.period)
  answer = definition.answer(range)
  if answer != :uncertain { return Finding { range, answer, follow_up: none } }

  chosen = follow_up.choose(timeline, counted, definition)
  prove chosen is some(asked) and is_sound_follow_up(history, definition, asked) by {
    if chosen is some(asked) {
      follow_up_is_sound(history, timeline, definition, counted, asked)
    }
  }

  Finding { range, answer, follow_up: chosen }
}

// Every reading puts the event inside its window, and some reading puts it on each end.
spec fn is_exact_window(history: History, event: Int, window: Span) -> Bool {
  0 <= event < history.events.size
    and (every days: List<Int> {
      if history.is_reading(days) { window.first <= days[event] <= window.last }
    })
    and (any days: List<Int> { history.is_reading(days) and days[event] == window.first })
    and any days: List<Int> { history.is_reading(days) and days[event] == window.last }
}

spec fn days_counted(history: History, definition: Definition, days: [Int]) -> Int {
  days_covered(history.spells_of(definition.kinds), days, definition.period)
}

// Every reading's count is inside the range, and some reading reaches each end.
spec fn is_exact_range(history: History, definition: Definition, range: DayRange) -> Bool {
  (every days: List<Int> {
    if history.is_reading(days) {
      range.fewest <= days_counted(history, definition, days) <= range.most
    }
  })
    and (any days: List<Int> {
      history.is_reading(days) and days_counted(history, definition, days) == range.fewest
    })
    and any days: List<Int> {
      history.is_reading(days) and days_counted(history, definition, days) == range.most
    }
}

// A yes or a no holds for every reading, and an answer is uncertain only if two readings disagree.
spec fn is_right_answer(history: History, definition: Definition, answer: Answer) -> Bool {
  may_meet = any days: List<Int> {
    history.is_reading(days) and days_counted(history, definition, days) >= definition.days_needed
  }

  may_miss = any days: List<Int> {
    history.is_reading(days) and days_counted(history, definition, days) < definition.days_needed
  }

  match answer {
    :yes => not may_miss
    :no => not may_meet
    :uncertain => may_meet and may_miss
  }
}

// The date isn't known to the day, and bears on the answer. Each day that it could have been is
// listed once, with the answer that it would give. If none would settle the question, no day of any
// other date would.
spec fn is_sound_follow_up(history: History, definition: Definition, asked: FollowUp) -> Bool {
  (any window: Span {
    is_exact_window(history, asked.event, window)
      and window.first < window.last
      and asked.splits(window.first, window.last)
  })
    and has_bearing(history, definition, asked.event)
    and (every outcome in asked.outcomes {
      every day in outcome.span.first..=outcome.span.last {
        is_right_reply(history, definition, asked.event, day, outcome.answer)
      }
    })
    and if (every outcome in asked.outcomes { outcome.answer == :uncertain }) {
      needs_several_dates(history, definition)
    }
}

// Moving the event can turn a yes to a no or back, with no other event moved unless it has to be.
spec fn has_bearing(history: History, definition: Definition, event: Int) -> Bool {
  any days: List<Int> {
    any moved: List<Int> {
      history.is_least_move(event, days, moved)
        and (days_counted(history, definition, days) >= definition.days_needed)
          != (days_counted(history, definition, moved) >= definition.days_needed)
    }
  }
}

// Of the readings that put the event on the day, a yes or a no holds for all, and the answer is
// uncertain only if two disagree.
spec fn is_right_reply(
  history: History,
  definition: Definition,
  event: Int,
  day: Int,
  answer: Answer,
) -> Bool {
  if not (0 <= event < history.events.size) { return false }

  may_meet = any days: List<Int> {
    history.is_reading(days)
      and days[event] == day
      and days_counted(history, definition, days) >= definition.days_needed
  }

  may_miss = any days: List<Int> {
    history.is_reading(days)
      and days[event] == day
      and days_counted(history, definition, days) < definition.days_needed
  }

  match answer {
    :yes => may_meet and not may_miss
    :no => may_miss and not may_meet
    :uncertain => may_meet and may_miss
  }
}

// Whatever really happened, the exact day of any one event would leave the answer uncertain.
spec fn needs_several_dates(history: History, definition: Definition) -> Bool {
  every truth: List<Int> {
    if history.is_reading(truth) {
      every event, day in truth { is_right_reply(history, definition, event, day, :uncertain) }
    }
  }
}

// A history is more precise if it allows no new reading, as when a date is tightened or an order is
// added.
pub proof fn precision_never_widens(
  vague: History,
  precise: History,
  definitions: [Definition],
  at: Size,
) {
  require at < definitions.size
  require every days: List<Int> {
    if precise.is_reading(days) { vague.is_reading(days) }
  }

  require precise.spells_of(definitions[at].kinds) == vague.spells_of(definitions[at].kinds)

  claim if assess(vague, definitions) returns first
      and assess(precise, definitions) returns second {
    if first is :classified(wide) and second is :classified(tight) {
      wide.findings[at].range.fewest <= tight.findings[at].range.fewest
        and tight.findings[at].range.most <= wide.findings[at].range.most
    }
  }
}
