# Notes

## Open questions about the spec
None.

## Rules that must always hold
These hold for days in a row, with gaps, and whatever is in `already_asked`.

1. A yes or a no is given only when it holds for every reading of the vague dates.
2. An answer is uncertain only when one reading says yes and another says no.
3. A more precise answer never widens the range of days.
4. A history that contradicts itself is never classified, and any other history always is.
5. The statements reported as clashing can't all be true, and none of them is a bystander.
6. Narrowing a date never rules out a day on which it could have been.
7. Every uncertain answer names a date to ask about, and never one that's already known to the day
   or that can't change the answer.
8. The replies listed under a question cover every day that its date could be, each with the answer
   that it would give. The report says that one date won't do only if no day of any date would.
9. No answer from an accepted questionnaire counts a day after census day, or depends on where the
   calendar begins or ends. A date after census day matters only by ending a gap soon enough.
10. A project that imports the library gets an answer for every definition, with all the guarantees
    that README.md lists.
11. Allowing longer gaps never lowers either end of a range, and asking for days in a row never
    raises either.
12. `already_asked` never changes a narrowed date, a range, an answer or the statements that are
    reported as clashing. Its order means nothing, and an empty list is the same as none.
13. A question says "again" exactly when its date is in `already_asked`.

## Other rules
- Events in a known order may share a day: someone can move in the morning and start work after
  lunch.
- A remembered date may be open, or after census day, since interviews often come later.
- A history can't state a length, and a spell's two ends are different events. The command refuses a
  spell that has the same event at both ends, and `assess` reports it as a clash.
- Orders that go around in a circle are a contradiction, even though their events could share a day.
- A spell says that its start came before its end, whether or not any definition counts it.
- A spell that runs `until` an event covers no days if both its dates fall on the same day.
- A history is taken to be complete, so a day that no spell covers doesn't count, unless it's in a
  gap that the definition allows.
- Nothing is assumed that wasn't said, so spells may overlap, even two homes.
- An open end reaches to 0000-01-01 or 9999-12-31, and a date or period that's written with one of
  those days is open too. So a period that reaches 9999-12-31 is refused even if that's census day.
- A period is checked before its threshold, and the message quotes it as it was written. If it has no
  first day and also ends after census day, the message says that it has no first day.
- `gaps_up_to` is checked after the threshold: first its number of days, and then that the period,
  made that much wider on each side, reaches neither 0000-01-01 nor 9999-12-31.
- With `in_a_row`, the report says "in a row" of any count, even 0 days or 1 day.
- If a history has several clashes, one is reported. The next shows once that's mended.
- The date most worth asking about is the one whose exact day is likeliest to settle the question,
  if each of its possible days is equally likely.
- If two dates are equally likely to settle a question, the one that leaves the narrower range on
  average is asked about, then the one that moves the count most, and then the one listed first.
- If no one date can settle a question, the dates are supposed to become known in that ranking, worst
  first, each on the earliest day that leaves the answer uncertain and the range widest. The first
  that has no such day is asked about. That's nearly always the best one that can change the answer.
- `already_asked` only changes a question if it has the date that would be asked about without it.
  That gives way to the best date outside the list that can settle the question, or that's found to
  be able to change the answer. It does so even if only it could settle the question alone.
- To find that out, a limited number of readings are tried. They're picked at random, but from a
  fixed seed, so the same files always give the same report. A date may be missed in up to 1 in 400
  everyday interviews, with any settings.
- When replies are weighed, a date's open end counts for as many days as the period has, or as the
  calendar has left if that's fewer. For this, the period is `gaps_up_to` days wider on each side.
- A questionnaire's own season takes the place of a month or a third of a year with the same name.
- The past months or years start after the same day of an earlier month. If census day ends its
  month, they're whole months.
- A mistake anywhere in either file, such as an unknown phrase, kind, event or field, a repeated
  name or a threshold longer than its period, stops the command before it prints anything.
- A closed pipe exits with 141, and not with the 3 of other lost output.
