# Notes

## Open questions about the spec
- **May two events in a known order share a day?** Here they may: someone can move in the morning
  and start work after lunch. This allows more readings, so it's the cautious choice.
- **Are remembered lengths ("about six weeks") wanted?** The spec names only vague dates and their
  order, so a history has no way to state a length.
- **What makes a date "most worth asking about"?** Here it's the date whose exact day is likeliest
  to settle the question, if each of its possible days is equally likely.

## Rules that must always hold
1. A yes or a no is given only when it holds for every reading of the vague dates.
2. An answer is uncertain only when one reading says yes and another says no.
3. A more precise answer never widens the range of days.
4. A history that contradicts itself is never classified, and any other history always is.
5. The statements reported as clashing can't all be true, and none of them is a bystander.
6. Narrowing a date never rules out a day on which it could have been.
7. Every uncertain answer names a date to ask about, and never one that's already known to the day.
