# Notes

## Rules that must always hold
1. A lunar date is converted only through the office's table, and is never estimated.
2. What the export said is never lost or changed.
3. A date is settled only when one reading of it remains.
4. The true reading of a date is never ruled out by evidence that is true, which includes the forms
   of its source.
5. Settled dates never contradict a recorded weekday, a stated duration or a rule of order that
   applies to their person.
6. Every settled record of leave is split. Nobody gains or loses a day by that, and each day is on
   the right side of Ramadan's boundaries.
7. Whatever couldn't be finished is on the clerk's list.
8. A row that is nobody's never changes another row's answer.
9. A date is never settled on a day that its text can't mean, unless the clerk wrote `corrected` or
   the text has no readings.
10. A date whose source has forms is never settled on a reading that fits none of them, unless a
    clerk decided it, or it's an end that was filled in.
11. An end that was written or decided is never replaced, even if it can't be read.
12. Without `--fill-ends`, no end is filled in, and the option costs no time.
13. A listed word for a rehire or for leave is found in a name in all the ways that README.md and
    this page give.
14. No decision makes a day that the text could mean vanish from readings.csv.

## Other rules that a user would notice
These are the ones that neither SPEC.md nor README.md gives.

### Files
- Cells may be separated by commas, semicolons, tabs or bars, and the results use commas. Empty rows
  are skipped, and a row with too many or too few cells stops the run.
- The export's own columns are ignored, even a misspelled one such as `end_date`, unless `--fill-ends`
  refuses it. One with the name of a column that records.csv adds stops the run. `source` is one of
  its own without `--sources`, and with it, two `source` columns are refused.
- A table of months is refused if a month is missing, out of order or not 29 or 30 days long, or if a
  year has fewer than four digits.

### Dates and lengths
- The day and the month may be in either order even after the year, so 2019-03-04 has two readings.
- A date can't be read if it has a month's name, a year that hasn't two or four digits, or a day or
  month that has more than two.
- The 30th of a Hijri month to which the table gives 29 days isn't a reading.
- A Hijri reading beyond the table is bounded by months having 29 or 30 days. The range, a duration
  or a rule can rule it out by those bounds, but a weekday can't. It's the same day as no Gregorian
  date, so to put one in its place takes `corrected`.
- With `--calendar hijri`, any date that the table doesn't cover goes to a clerk.
- `--from` may be in any year, since an early one only widens the range.
- In a duration or a rule, N months is anything from 29N - 1 to 31N + 1 days, and N years from 353N
  to 366N + 1, since they may be lunar or solar.

### Names and ids
- Somebody's id has to match exactly, apart from spaces around it, invisible marks and whether its
  digits are Arabic. So `a12`, `A12` and `A012` are three people.
- Names of sources ignore those too, and vowel marks and the hamza on an alef. `pay roll`, `pay-roll`
  and `payroll` are three sources.
- The Persian ی and ک also count as ي and ك in a weekday and in an id that's nobody's. A duration
  that has one can't be read.
- `hiring` counts as `hire`. The standard events have Arabic names too: ميلاد, تعيين, إعادة تعيين,
  ترقية, نقل, تقاعد and إجازة. They hold in the rules as well, with or without ال, and with ه for ة.
- In an event's name or a heading, anything but a letter ends a word. After another capital, a capital
  only begins a word if a small letter follows.
- An English word for a rehire has to be a whole word, so `pre-hire` and `store hire` aren't rehires.
  So does `end` in a heading, which `weekend` doesn't have. A word for leave only has to end one, so
  even `cleave` is leave, but `leaver` isn't.
- A word for a rehire counts wherever it is in a name, in the rules too, and even in
  `not eligible for rehire`. No other word may come between إعادة and تعيين.

### Rules of order
- A rule allows its two events to be on the same day. No rule is applied to a row that's nobody's.
- A rule about `leave` covers every kind of leave. With `--fill-ends`, any duration that isn't blank
  brings a row under it, even if no end can be worked out. A rule that names one kind, such as
  `leave encashment` or `vacation`, covers just the rows with that name, with or without an end. Such
  a name isn't standard.
- A rule with two events that no row has gets a warning for each.
- Someone with a rehire, two hires or two retirements has had several careers, even if the first hire
  isn't in the export, or one hire was exported twice. No rule that names a birth, a hire, a rehire or
  a retirement is applied to them, except that a rule that puts their birth first still is, without
  its `at_most`. There a rule about `hire` covers a rehire too. With two births, not even that is
  applied. So a rule that names a rehire is refused, unless it puts birth first and has no `at_most`.

### When evidence disagrees
- None of it wins, and the dates concerned go to a clerk. A weekday that fits no reading, or can't be
  read, sends just that date, and so does a decision that's refused. A duration that fits no readings
  sends both of its dates, and one that can't be read sends the end. Such dates are no evidence about
  others.
- When the rules can't all be met, every date that's linked to the contradiction is held back,
  even one that looks certain. The list names the two rows at which it showed.
- readings.csv gives the first cause that rules a reading out, trying the decision, then the source,
  then the weekday. Likewise `no reading fits its source` is the problem whatever the weekday says.
- The readings that a source ruled out are offered after the others, whatever the weekday. A date
  that's only held back gets them too. One whose weekday or duration can't be read doesn't, and nor
  does one that's beyond the table, since no evidence disagrees there.

### Decisions
- Every decision, even a corrected one, is checked against the range, the weekday, the duration and
  the rules. If it's accepted and other evidence then goes against it, just its day is offered.
- `corrected` may be in any case, before or after the date, in brackets or after a comma.
- readings.csv lists an accepted decision once, in the calendar that the clerk used. If a decision is
  refused, all of the text's readings are shown as ruled out by it.

### Sources
- A `ymd` or `ydm` form lets a two-digit year come first in all of its source's dates, whatever its
  `from` and `to`. That also gives a clerk more readings to decide on without `corrected`.
- Reasons and messages spell a source as its first form does, and say `*` for the rows that it covers.
- Rows that are nobody's count toward a source's dates that don't fit, so they can help to stop a
  run, or to let it go on. Rule 8 is about the answers of a run that finishes.
- When forms stop a run, the message names every source with too many dates that don't fit. The
  warnings about the other sources come first.

### Leave, and ends that are filled in
- Days of leave are calendar days, weekends included.
- Leave goes to a clerk if the table doesn't wholly cover it, or if it has no end, even with a
  duration, unless one is filled in.
- An end that's filled in is no evidence about its start, and the owner has confirmed that its
  `end_weekday` isn't either. If it goes against that weekday, just the end goes to a clerk. An end
  that's waiting for its start is listed with no readings.
- readings.csv gives an end that's filled in as a Gregorian reading, whatever the calendar of its
  start. With `--calendar hijri`, a start that's certain but is before the table still gives an end.
- When `--fill-ends` refuses an export, the message gives the first heading that has the word `end`.
