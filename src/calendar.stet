// Whole days, and runs of them.
import time

// A day, counted from 1970-01-01.
pub type Day = time.DayNumber

// The calendar runs from 0000-01-01 to 9999-12-31. A span that reaches an end is open on that side.
pub const first_day: Day = -719_528
pub const last_day: Day = 2_932_896

// These stand for the missing ends of a spell. No gap can reach them from inside the calendar.
pub const far_past: Int = -(1 << 60)
pub const far_future: Int = 1 << 60

// A run of days that includes both of its ends.
pub data Span { first: Day, last: Day } where first <= last

pub fn Span.of(first: Int, last: Int) -> Span? {
  if first_day <= first <= last <= last_day { Span { first, last } } else { none }
}

pub fn Span.size(self) -> Int { @last - @first + 1 }

pub fn Span.describe(self) -> Text {
  first = time.Date.from_day_number(@first)
  last = time.Date.from_day_number(@last)
  if @first == @last { return "{first}" }

  match (@first == first_day, @last == last_day) {
    (true, true) => "any day"
    (true, false) => "{last} or earlier"
    (false, true) => "{first} or later"
    (false, false) => "{first} to {last}"
  }
}

expect Span.of(0, 0)?.describe() == "1970-01-01"
expect Span.of(first_day, last_day)?.describe() == "any day"
expect Span.of(0, 30)?.size() == 31
expect Span.of(1, 0) is none
expect Span.of(0, last_day + 1) is none
