# Notes

## Open questions
None.

## Rules that must always hold
1. A lunar date is converted only through the office's table, and is never estimated.
2. What the export said is never lost or changed.
3. A date is settled only when one reading of it remains.
4. The true reading of a date is never ruled out by evidence that is true, which includes the forms
   of its source.
5. Settled dates never contradict a recorded weekday, a stated duration or a rule of order that
   applies to their person.
6. Every settled record of leave is split. Nobody gains or loses a day by that, and each day is on
   the right side of Ramadan's boundaries.
7. Whatever couldn't be finished is on the clerk's list.
8. A row that is nobody's never changes another row's answer.
9. A date is never settled on a day that its text can't mean, unless the clerk wrote `corrected` or
   the text has no readings.
10. A date whose source has forms is never settled on a reading that fits none of them, unless a
    clerk decided it, or it's an end that was filled in.
11. An end that was written or decided is never replaced, even if it can't be read.
12. Without `--fill-ends`, no end is filled in, and the option costs no time.
13. A listed word for a rehire or for leave is found in a name in all the ways given below.
14. No decision makes a day that the text could mean vanish from readings.csv.

## Other rules that a user would notice
- A two-digit year comes last, so in 05/03/12 the year is 12, unless `--year-first` lets it come first
  as well. So does a `ymd` or `ydm` form, for all of its source's dates, whatever its `from` and `to`.
  That also gives a clerk more readings to decide on without `corrected`.
- The day and the month may be in either order wherever the year is, so 2019-03-04 has two readings
  until its source or other evidence rules one out.
- A date with a month's name goes to a clerk as text that can't be read. So does one whose year
  hasn't two or four digits, or whose day or month has more than two.
- A Hijri date on the 30th of a month to which the table gives 29 days isn't a reading.
- A Hijri reading beyond the table is bounded by months having 29 or 30 days. The range, a form's
  `from` and `to`, a duration or a rule can rule it out by those bounds, but a weekday can't.
- A table with a month missing, out of order, or not 29 or 30 days long is refused. So is one with a
  year of fewer than four digits. A start before 1600 isn't, so a very short table whose starts are
  in Hijri is accepted.
- `--from` may be in any year, since an early one only widens the range.
- A stated number of days counts both ends, so the 1st to the 10th is 10 days.
- N months is anything from 29N - 1 to 31N + 1 days, and N years from 353N to 366N + 1, since they
  may be lunar or solar. That goes for rules as well as durations.
- A rule compares the `date` of each pair of one person's matching events, and allows the same day.
  A rule about `leave` covers every kind of leave, but not a row whose `end` and `end_decision` are
  both blank. With `--fill-ends` it covers that too if its `duration` isn't blank, even if no end can
  be worked out. A rule that names one kind, such as `leave encashment`, covers just the rows with
  that name, with or without an end.
- The standard rules put birth before every other standard event. Leave may end after a retirement.
- `hiring` counts as `hire`. The standard events have Arabic names too: ميلاد, تعيين, إعادة تعيين,
  ترقية, نقل, تقاعد and إجازة. They hold in the rules as well, with or without ال, and with ه for ة.
- README.md's words for a rehire count wherever they are in a name, in the rules too. That includes
  `not eligible for rehire`, which only means that fewer rules are applied. An English one has to be
  a whole word, so `pre-hire` and `store hire` aren't rehires. إعادة and تعيين may each have anything
  joined before or after it, but no other word between them.
- In the name of an event, a source or a weekday, and in an id that's nobody's, the Persian ی and ک
  count as ي and ك. A duration that has one can't be read.
- Someone with a rehire, two hires or two retirements has had several careers, even if the first hire
  isn't in the export. No rule that names a birth, a hire, a rehire or a retirement is applied to
  them, except that a rule that puts their birth first still is, without its `at_most`. There a rule
  about `hire` covers a rehire too. With two births, not even that is applied. A hire that's
  exported twice counts as two, so a promotion before it isn't reported.
- A rule that names a rehire is refused, unless it puts birth first and has no `at_most`.
- A rule with two events that no row has gets a warning for each. `vacation` isn't standard: in a rule
  it's one kind of leave.
- No rule is applied to a row that's nobody's. Other ids have to match exactly, apart from spaces
  around them, invisible marks and whether their digits are Arabic. So `a12`, `A12` and `A012` are
  three people.
- When evidence disagrees, none of it wins, and the dates concerned go to a clerk.
- A weekday that fits no reading, or can't be read, sends just that date to a clerk. A duration that
  fits no readings sends both of its dates, and one that can't be read sends the end. Such dates
  aren't used as evidence about others.
- When the rules can't all be met, every date that's linked to the contradiction is held back,
  even one that looks certain. The list names the two rows at which it showed.
- Every decision, even a corrected one, is checked against the range, the weekday, the duration and
  the rules. `corrected` may be in any case, before or after the date, in brackets or after a comma.
- A date whose decision can't be read, is out of range or isn't a reading is no evidence about others.
  clerk.csv offers all of its text's readings, whatever the weekday or the source. If a decision is
  accepted, and other evidence then goes against it, just the decided day is offered.
- readings.csv lists an accepted decision once, in the calendar that the clerk used. The text's
  readings on any other day are shown as ruled out by the decision, whatever the weekday or the
  source. If the decision is refused, they all are.
- A Hijri reading beyond the table is the same day as no Gregorian date, so to put one in its place
  takes `corrected`.
- In an event's name, anything but a letter ends a word, and a capital may begin one. After another
  capital it only does so if a small letter follows, as in `HRRehire`. So `HRREHIRE` goes unseen.
- An event is leave if a word ends in `leave` or `vacation`, singular or plural, or has إجازة or
  إجازات in it. So `Leave/Sick`, `SLEAVE`, `Summer Vacations` and even `cleave` are leave, but
  `leaver` isn't.
- Leave with no end goes to a clerk, even if it has a duration, unless `--fill-ends` fills one in. So
  does leave that the table doesn't wholly cover and, with `--calendar hijri`, any date that it
  doesn't cover.
- With `--fill-ends`, any row that has a duration, and whose `end` and `end_decision` are both blank,
  gets its end once its start is settled. Until then the end is on the clerk's list too, with no
  readings. It stays there if the duration isn't one or more days or weeks, or if it would fall after
  `--to`. The owner has confirmed that months and years give no end.
- An end that's filled in is no evidence about its start, and the owner has confirmed that its
  `end_weekday` isn't either. If it goes against that weekday, just the end goes to a clerk. It's in
  neither of its source's counts.
- readings.csv gives an end that's filled in as a Gregorian reading, whatever the calendar of its
  start. With `--calendar hijri`, a start that's certain but is before the table still gives an end.
- Days of leave are calendar days, weekends included.
- A source is applied before the weekday. So a reading that fits neither is shown as ruled out by the
  source, and `no reading fits its source` is the problem whatever the weekday says.
- The readings that a source ruled out are offered after the others, whatever the weekday. A date
  that's only held back by a contradiction gets them too. One whose weekday or duration can't be read
  doesn't, and nor does one that's beyond the table, since no evidence disagrees there.
- Names of sources also ignore invisible marks, whether digits are Arabic, vowel marks and the hamza
  on an alef. `pay roll`, `pay-roll` and `payroll` are three sources. Reasons and messages spell a
  source as its first form does, and say `*` for the rows that it covers.
- Rows that are nobody's count toward a source's dates that don't fit, so they can help to stop a
  run, or to let it go on. Rule 8 is about the answers of a run that finishes.
- When forms stop a run, the message names every source with too many dates that don't fit. The
  warnings about the other sources come first.
- With `--sources`, an export with two `source` columns is refused. Without it, `source` is one of
  the export's own columns.
- The export's own columns are kept in records.csv, and are otherwise ignored. That includes a
  misspelled one, such as `end_date`, unless `--fill-ends` refuses it. For that, a heading is divided
  into words as an event's name is, so `weekend` and `ENDDATE` don't have the word `end`. The message
  gives the first heading that does.
- Cells may be separated by commas, semicolons, tabs or bars, and the results use commas. Empty rows
  are skipped. A row with too many or too few cells stops the run, as does a column in the export
  with the name of one that records.csv adds.
