// A census's time threshold, and the answer that a range of days gives to it.
import ./calendar { Span }

// It's met if spells of these kinds cover at least `days_needed` days of the period between them.
pub data Definition { name: Text, kinds: List<Text>, period: Span, days_needed: Int }

// The fewest and the most days of a period that could be covered.
pub data DayRange { fewest: Int, most: Int }

pub fn DayRange.width(self) -> Int { @most - @fewest }

pub type Answer = yes | no | uncertain

pub fn Definition.answer(self, range: DayRange) -> Answer {
  if range.fewest >= @days_needed { return :yes }
  if range.most < @days_needed { :no } else { :uncertain }
}
