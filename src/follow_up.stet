// A follow-up question, as the library hands it to its callers.
import ./calendar { Span }
import ./definition { Answer }
import ./ordering { Event }

// What the answer becomes if the person can only say that the event was somewhere in this span.
pub data Outcome { span: Span, answer: Answer }

// The outcomes split the event's window at each day on which the answer changes.
pub data FollowUp {
  event: Event,
  outcomes: List<Outcome>,

  // No reply to this would settle anything, but a date that's already been asked about could.
  another_could_settle: Bool = false,
}

// Says that the outcomes run from the first day to the last, with no gap and no overlap.
pub spec fn FollowUp.splits(self, first: Int, last: Int) -> Bool {
  run_from(@outcomes, first, last)
}

pub spec fn run_from(outcomes: [Outcome], first: Int, last: Int) -> Bool {
  outcomes.size > 0
    and outcomes[0].span.first == first
    and outcomes[outcomes.size - 1].span.last == last
    and every at in 1..outcomes.size { outcomes[at].span.first == outcomes[at - 1].span.last + 1 }
}

// Says that no day of any one date would settle the question.
pub fn FollowUp.needs_more_dates(self) -> Bool {
  claim result
    == (not @another_could_settle and every outcome in @outcomes { outcome.answer == :uncertain })

  settle_nothing(@outcomes) and not @another_could_settle
}

pub fn settle_nothing(outcomes: [Outcome]) -> Bool {
  claim result == every outcome in outcomes { outcome.answer == :uncertain }

  outcomes.all(outcome => outcome.answer == :uncertain)
}
