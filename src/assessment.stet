// The library's entry point, which assesses one history against a census's definitions.
part assessment_proofs

import ./calendar { Span }
import ./choice
import ./clash
import ./counting
import ./definition { Answer, DayRange, Definition }
import ./follow_up { FollowUp }
import ./history { History }
import ./settling
import ./spells { Spell }
import ./timeline { Timeline, narrow }

pub data Finding { range: DayRange, answer: Answer, follow_up: FollowUp? }

// It has a narrowed window for each event, and a finding for each definition.
pub data Classification { windows: List<Span>, findings: List<Finding> }

// A contradictory history is cut down to statements that clash.
pub type Assessment = classified(Classification) | contradictory(History)

pub fn assess(history: History, definitions: [Definition]) -> Assessment {
  claim terminates
  claim is_right_assessment(history, definitions, result)

  timeline = narrow(history) else {
    // The caller gets the clash as a History, which mustn't depend on what's been asked about.
    return :contradictory(clash.isolate(History { ..history, already_asked: [] }))
  }

  :classified(Classification {
    windows: List.filled_by(history.events.size, event => timeline.window(event)),
    findings: definitions.map(definition => find(history, timeline, definition)),
  })
}

fn find(history: History, timeline: Timeline, definition: Definition) -> Finding {
  proved require narrow(history) == timeline

  claim is_right_finding(history, definition, result)

  counted = history.spells_of(definition.kinds)
  range = counting.day_range(timeline, counted, definition)
  answer = definition.answer(range)
  if answer != :uncertain { return Finding { range, answer, follow_up: none } }

  chosen = choice.choose(timeline, counted, definition, history.already_asked)
  prove chosen is some(asked) and is_sound_follow_up(history, definition, asked) by {
    if chosen is some(asked) {
      follow_up_is_sound(history, timeline, definition, counted, asked)
    }
  }

  Finding { range, answer, follow_up: chosen }
}

// What's promised of `assess`, both here and to other projects.
pub spec fn is_right_assessment(
  history: History,
  definitions: [Definition],
  assessed: Assessment,
) -> Bool {
  match assessed {
    :contradictory(found) => not history.is_consistent() and clash.is_clash_of(found, history)
    :classified(found) => history.is_consistent()
      and found.windows.size == history.events.size
      and (every event, window in found.windows { is_exact_window(history, event, window) })
      and found.findings.size == definitions.size
      and every at, finding in found.findings {
        is_right_finding(history, definitions[at], finding)
      }
  }
}

// The range and the answer are right. Every uncertain answer, and no other, names a date to ask
// about.
spec fn is_right_finding(history: History, definition: Definition, finding: Finding) -> Bool {
  is_exact_range(history, definition, finding.range)
    and is_right_answer(history, definition, finding.answer)
    and (finding.follow_up is not none) == (finding.answer == :uncertain)
    and if finding.follow_up is some(asked) { is_sound_follow_up(history, definition, asked) }
}

// Every reading puts the event inside its window, and some reading puts it on each end.
spec fn is_exact_window(history: History, event: Int, window: Span) -> Bool {
  0 <= event < history.events.size
    and (every days: List<Int> {
      if history.is_reading(days) { window.first <= days[event] <= window.last }
    })
    and (any days: List<Int> { history.is_reading(days) and days[event] == window.first })
    and any days: List<Int> { history.is_reading(days) and days[event] == window.last }
}

spec fn days_counted(history: History, definition: Definition, days: [Int]) -> Int {
  definition.count(history.spells_of(definition.kinds), days)
}

// Every reading's count is inside the range, and some reading reaches each end.
spec fn is_exact_range(history: History, definition: Definition, range: DayRange) -> Bool {
  (every days: List<Int> {
    if history.is_reading(days) {
      range.fewest <= days_counted(history, definition, days) <= range.most
    }
  })
    and (any days: List<Int> {
      history.is_reading(days) and days_counted(history, definition, days) == range.fewest
    })
    and any days: List<Int> {
      history.is_reading(days) and days_counted(history, definition, days) == range.most
    }
}

// A yes or a no holds for every reading, and an answer is uncertain only if two readings disagree.
spec fn is_right_answer(history: History, definition: Definition, answer: Answer) -> Bool {
  may_meet = any days: List<Int> {
    history.is_reading(days) and days_counted(history, definition, days) >= definition.days_needed
  }

  may_miss = any days: List<Int> {
    history.is_reading(days) and days_counted(history, definition, days) < definition.days_needed
  }

  match answer {
    :yes => not may_miss
    :no => not may_meet
    :uncertain => may_meet and may_miss
  }
}

// The date isn't known to the day, and bears on the answer. Each day that it could have been is
// listed once, with the answer that it would give. If none would settle the question, or if it's
// been asked about before, no date that's still to be asked about would settle it.
spec fn is_sound_follow_up(history: History, definition: Definition, asked: FollowUp) -> Bool {
  (any window: Span {
    is_exact_window(history, asked.event, window)
      and window.first < window.last
      and asked.splits(window.first, window.last)
  })
    and has_bearing(history, definition, asked.event)
    and (every outcome in asked.outcomes {
      every day in outcome.span.first..=outcome.span.last {
        is_right_reply(history, definition, asked.event, day, outcome.answer)
      }
    })
    and asked.needs_more_dates() == needs_several_dates(history, definition)
    and if history.already_asked.has(asked.event)
        or (every outcome in asked.outcomes { outcome.answer == :uncertain }) {
          no_new_date_settles(history, definition)
        }
}

// Moving the event can turn a yes to a no or back, with no other event moved unless it has to be.
spec fn has_bearing(history: History, definition: Definition, event: Int) -> Bool {
  any days: List<Int> {
    any moved: List<Int> {
      history.is_least_move(event, days, moved)
        and (days_counted(history, definition, days) >= definition.days_needed)
          != (days_counted(history, definition, moved) >= definition.days_needed)
    }
  }
}

// Of the readings that put the event on the day, a yes or a no holds for all, and the answer is
// uncertain only if two disagree.
spec fn is_right_reply(
  history: History,
  definition: Definition,
  event: Int,
  day: Int,
  answer: Answer,
) -> Bool {
  if not (0 <= event < history.events.size) { return false }

  may_meet = any days: List<Int> {
    history.is_reading(days)
      and days[event] == day
      and days_counted(history, definition, days) >= definition.days_needed
  }

  may_miss = any days: List<Int> {
    history.is_reading(days)
      and days[event] == day
      and days_counted(history, definition, days) < definition.days_needed
  }

  match answer {
    :yes => may_meet and not may_miss
    :no => may_miss and not may_meet
    :uncertain => may_meet and may_miss
  }
}

// Whatever really happened, the exact day of any one event would leave the answer uncertain.
spec fn needs_several_dates(history: History, definition: Definition) -> Bool {
  every truth: List<Int> {
    if history.is_reading(truth) {
      every event, day in truth { is_right_reply(history, definition, event, day, :uncertain) }
    }
  }
}

// The same, of just the events that haven't been asked about.
spec fn no_new_date_settles(history: History, definition: Definition) -> Bool {
  every truth: List<Int> {
    if history.is_reading(truth) {
      every event, day in truth {
        history.already_asked.has(event)
          or is_right_reply(history, definition, event, day, :uncertain)
      }
    }
  }
}
