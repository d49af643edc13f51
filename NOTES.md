# Notes

## Open questions about the spec
None.

## Rules that must always hold
These hold for days in a row, with gaps, and whatever is in `already_asked`.

1. A yes or a no is given only when it holds for every reading of the vague dates.
2. An answer is uncertain only when one reading says yes and another says no.
3. A more precise answer never widens the range of days.
4. A history that contradicts itself is never classified, and any other history always is.
5. The statements reported as clashing can't all be true, and none of them is a bystander.
6. Narrowing a date never rules out a day on which it could have been.
7. Every uncertain answer names a date to ask about, and never one that's already known to the day
   or that can't change the answer.
8. The replies listed under a question cover every day that its date could be, each with the answer
   that it would give. The report says that one date won't do only if no day of any date would.
9. No answer from an accepted questionnaire counts a day after census day, or depends on where the
   calendar begins or ends. A date after census day matters only by ending a gap soon enough.
10. A project that imports the library gets an answer for every definition, with all the guarantees
    that README.md lists.
11. Allowing longer gaps never lowers either end of a range, and asking for days in a row never
    raises either.
12. `already_asked` never changes a narrowed date, a range, an answer or the statements that are
    reported as clashing. Its order means nothing, and an empty list is the same as none.
13. A question says "again" exactly when its date is in `already_asked`.

## Other rules
### Histories
- A history is taken to be complete, so a day that no spell covers doesn't count, unless it's in a
  gap that the definition allows. Nothing else is assumed, so spells may overlap, even two homes.
- A spell says that its start came before its end, whether or not any definition counts it. So
  `assess` reports a spell with the same event at both ends as a clash, though the command refuses
  it.
- If a history has several clashes, one is reported. The next shows once that's mended.

### Dates and periods
- An open end reaches to 0000-01-01 or 9999-12-31, and a date or period that's written with one of
  those days is open too. So a period that reaches 9999-12-31 is refused even if that's census day.
- A questionnaire's own season takes the place of a month or a third of a year with the same name.
- The past months or years start after the same day of an earlier month. If census day ends its
  month, they're whole months.

### Choosing a question
- Dates are ranked by how likely their exact day is to settle the question, if each possible day is
  equally likely. Ties go to the date that leaves the narrower range on average, then to the one that
  moves the count most, and then to the one listed first. An open end counts for as many days as the
  period has, made `gaps_up_to` days wider on each side, or as the calendar has left if that's fewer.
- The best date that can settle the question is asked about. If none can, the dates are supposed to
  become known, worst first, each on the earliest day that leaves the answer uncertain and the range
  widest. The first that has no such day is asked about, which is nearly always the best one that can
  change the answer.
- `already_asked` only changes a question if it has the date that would be asked about without it.
  That gives way to the best date outside the list that can settle the question, or else that's found
  to be able to change the answer, even if only the listed date could settle it alone. The search
  tries a limited number of random readings from a fixed seed, so the same files always give the same
  report. It may miss a date in up to 1 in 400 everyday interviews, with any settings.

### Messages
- A mistake anywhere in either file, such as an unknown phrase, kind, event or field, a repeated
  name or a threshold longer than its period, stops the command before it prints anything.
- A definition's period is checked for a first day and then for its end, and the message quotes it as
  it was written. The threshold is checked next, then the number of days in `gaps_up_to`, and last
  that a gap can't reach an end of the calendar.
- With `in_a_row`, the report says "in a row" of any count, even 0 days or 1 day.
