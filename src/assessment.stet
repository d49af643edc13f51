// The library's entry point, which assesses one history against a census's definitions.
import ./calendar { Span }
import ./clash
import ./counting
import ./definition { Answer, DayRange, Definition }
import ./follow_up { FollowUp }
import ./history { History }
import ./spells { Spell, covered_between, days_covered, is_covered }
import ./timeline { Timeline, narrow }

pub data Finding { range: DayRange, answer: Answer, follow_up: FollowUp? }

// It has a narrowed window for each event, and a finding for each definition.
pub data Classification { windows: List<Span>, findings: List<Finding> }

// A contradictory history is cut down to statements that clash.
pub type Assessment = classified(Classification) | contradictory(History)

pub fn assess(history: History, definitions: [Definition]) -> Assessment {
  claim (result is :classified(_)) == history.is_consistent()
  claim if result is :contradictory(found) { clash.is_clash_of(found, history) }
  claim if result is :classified(found) {
    found.windows.size == history.events.size
      and every event, window in found.windows { is_exact_window(history, event, window) }
  }

  claim if result is :classified(found) {
    found.findings.size == definitions.size and every at, finding in found.findings {
      is_exact_range(history, definitions[at], finding.range)
        and is_right_answer(history, definitions[at], finding.answer)
    }
  }

  // Every uncertain answer, and no other, names a date to ask about.
  claim if result is :classified(found) {
    every at, finding in found.findings {
      (finding.follow_up is not none) == (finding.answer == :uncertain)
        and if finding.follow_up is some(asked) {
          is_sound_follow_up(history, definitions[at], asked)
        }
    }
  }

  timeline = narrow(history) else return :contradictory(clash.isolate(history))
  :classified(Classification {
    windows: List.filled_by(history.events.size, event => timeline.window(event)),
    findings: definitions.map(definition => find(history, timeline, definition)),
  })
}

fn find(history: History, timeline: Timeline, definition: Definition) -> Finding {
  proved require narrow(history) == timeline

  claim is_exact_range(history, definition, result.range)
  claim is_right_answer(history, definition, result.answer)
  claim (result.follow_up is not none) == (result.answer == :uncertain)
  claim if result.follow_up is some(asked) { is_sound_follow_up(history, definition, asked) }

  counted = history.spells_of(definition.kinds)
  range = counting.day_range(timeline, counted, definition.period)
  answer = definition.answer(range)
  if answer != :uncertain { return Finding { range, answer, follow_up: none } }

  proof readings_agree_unless_askable(timeline, counted, definition.period)
  Finding { range, answer, follow_up: follow_up.choose(timeline, counted, definition) }
}

// Every reading puts the event inside its window, and some reading puts it on each end.
spec fn is_exact_window(history: History, event: Int, window: Span) -> Bool {
  0 <= event < history.events.size
    and (every days: List<Int> {
      if history.is_reading(days) { window.first <= days[event] <= window.last }
    })
    and (any days: List<Int> { history.is_reading(days) and days[event] == window.first })
    and any days: List<Int> { history.is_reading(days) and days[event] == window.last }
}

spec fn days_counted(history: History, definition: Definition, days: [Int]) -> Int {
  days_covered(history.spells_of(definition.kinds), days, definition.period)
}

// Every reading's count is inside the range, and some reading reaches each end.
spec fn is_exact_range(history: History, definition: Definition, range: DayRange) -> Bool {
  (every days: List<Int> {
    if history.is_reading(days) {
      range.fewest <= days_counted(history, definition, days) <= range.most
    }
  })
    and (any days: List<Int> {
      history.is_reading(days) and days_counted(history, definition, days) == range.fewest
    })
    and any days: List<Int> {
      history.is_reading(days) and days_counted(history, definition, days) == range.most
    }
}

// A yes or a no holds for every reading, and an answer is uncertain only if two readings disagree.
spec fn is_right_answer(history: History, definition: Definition, answer: Answer) -> Bool {
  may_meet = any days: List<Int> {
    history.is_reading(days) and days_counted(history, definition, days) >= definition.days_needed
  }

  may_miss = any days: List<Int> {
    history.is_reading(days) and days_counted(history, definition, days) < definition.days_needed
  }

  match answer {
    :yes => not may_miss
    :no => not may_meet
    :uncertain => may_meet and may_miss
  }
}

// The date isn't known to the day, and each outcome's yes or no holds for every reading in its
// span.
spec fn is_sound_follow_up(history: History, definition: Definition, asked: FollowUp) -> Bool {
  if asked.event >= history.events.size { return false }

  is_vague = any one: List<Int> {
    history.is_reading(one) and any other: List<Int> {
      history.is_reading(other) and one[asked.event] < other[asked.event]
    }
  }

  is_vague and every outcome in asked.outcomes {
    outcome.answer == :uncertain or every days: List<Int> {
      if history.is_reading(days) and outcome.span.first <= days[asked.event] <= outcome.span.last {
        (days_counted(history, definition, days) >= definition.days_needed)
          == (outcome.answer == :yes)
      }
    }
  }
}

// A history is more precise if it allows no new reading, as when a date is tightened or an order is
// added.
pub proof fn precision_never_widens(
  vague: History,
  precise: History,
  definitions: [Definition],
  at: Size,
) {
  require at < definitions.size
  require every days: List<Int> {
    if precise.is_reading(days) { vague.is_reading(days) }
  }

  require precise.spells_of(definitions[at].kinds) == vague.spells_of(definitions[at].kinds)

  claim if assess(vague, definitions) returns first
      and assess(precise, definitions) returns second {
    if first is :classified(wide) and second is :classified(tight) {
      wide.findings[at].range.fewest <= tight.findings[at].range.fewest
        and tight.findings[at].range.most <= wide.findings[at].range.most
    }
  }
}

// If there's no date to ask about, every reading gives the same count.
proof fn readings_agree_unless_askable(timeline: Timeline, counted: [Spell], period: Span) {
  spec is_fixed = every event in 0..timeline.earliest.size {
    not follow_up.is_askable(timeline, event, period)
  }

  claim every days: List<Int> {
    if is_fixed and timeline.allows(days) {
      days_covered(counted, days, period) == days_covered(counted, timeline.earliest, period)
    }
  }
}
