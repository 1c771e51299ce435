# Notes

## Open questions
SPEC.md is a brief, so these are guesses. Each could change which dates are settled.

1. **Can a two-digit year come first?** The spec only swaps the day and the month, so in 05/03/12
   the year is taken to be 12. An export that also writes it first needs `--year-first`.
2. **Is 2019-03-04 always the 4th of March?** Not here: the day and the month may be in either
   order wherever the year is. That costs a clerk some time, but settles nothing wrongly.
3. **Does a stated number of days count both ends?** It does here, so the 1st to the 10th is 10 days.
4. **Which evidence wins when it disagrees?** None does. The dates concerned go to a clerk.

## Rules that must always hold
1. A lunar date is converted only through the office's table, and is never estimated.
2. What the export said is never lost or changed.
3. A date is settled only when one reading of it remains.
4. The true reading of a date is never ruled out by evidence that is true.
5. Settled dates never contradict a recorded weekday, a stated duration or a rule of order.
6. Nobody gains or loses a day of leave when it's split, and each day is on the right side of
   Ramadan's boundaries.
7. Whatever couldn't be finished is on the clerk's list.
