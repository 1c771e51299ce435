# Reviews

## 2027-01-08, at 617195a
I tried these on the built program, and found two bugs:
- Odd dates, durations, ids and event names in both languages, and ranges out to the years 0 and 9999.
- 19,000 generated rows with known dates, with sources and `--fill-ends`, into both calendars. I then
  answered from clerk.csv and ran it again. Every date and every piece of leave was right. With a
  wrong cell put in three rows out of ten, nothing panicked.
- Files that are empty, cut short, joined, linked, piped or in UTF-16, and records.csv as the export.
  An `--out` that exists, is a link, or is being written by another run.
- A million rows of Arabic leave with `--sources` and `--fill-ends` (20 s), and one person with
  100,000 rows (1 s).

The cases below use `--from 1950-01-01 --to 2026-12-31` and the standard rules, unless they say
otherwise.

### Bugs, worst first
**1. A rehire in Arabic is missed after "by" or "and", and a date is settled 20 years out.**
The table has `1412,5,1991-11-08` and `1412,6,1991-12-08`.

    person,event,date
    1,hire,20/06/1985
    1,retirement,20/06/2005
    1,قرار بإعادة تعيين,20/06/2007
    1,promotion,5/5/12

- Right: the promotion goes to a clerk, since it may be 2012-05-05. The name ("decision to
  reappoint") has إعادة تعيين in it, and NOTES.md says that those words count wherever they are in a
  name. Arabic always joins ب, ل and و to the next word. `قرار إعادة تعيين` gets this answer, and
  `قرار بإجازة` is found as leave.
- Seen: `4 records: 4 settled, 0 for a clerk`, exit 0 and no warning, with the promotion on 1991-11-12.
  The same goes for `استقالة وإعادة تعيين`, `طلب لإعادة التعيين` and `إعادة تعيينه`, and in English for
  `HRRehire`.

**2. Leave with one letter before the word is settled without being split.**
The table has `1445,8,2024-02-11`, `1445,9,2024-03-11` and `1445,10,2024-04-10`.

    person,event,date,end
    1,SLeave,25/02/2024,20/03/2024
    2,ALeave,25/02/2024,20/03/2024

- Right: leave.csv has 15 days outside Ramadan and 10 inside for each. NOTES.md says that it's leave
  if a word ends in `leave`, and that a capital may begin a word. `eLeave`, `ALLeave` and `A-Leave`
  get this answer.
- Seen: both are `settled`, with exit 0 and no warning, and leave.csv has neither. A test keeps
  `cleave` from being leave on purpose, but neither README.md nor NOTES.md has such an exception.

### For the owner to decide
I don't count these as bugs, since the documents allow them or leave them open. I saw each one, and
none gets a warning unless it says so.

1. **Should `--fill-ends` refuse an export with no `end` column but one that looks like it?** With
   `date` 25/02/2024, `End Date` 05/03/2024 and `duration` 20, the end is settled on 2024-03-15, with
   5 days in Ramadan. The written end gives none. Under the heading `end`, a clerk would be asked.
2. **Should a source with the wrong calendar stop the run?** I declared 2,000 Gregorian dates such as
   `28/01/92` as `hijri,dmy`. Only 57 didn't fit, which is under one in twenty. So there was just a
   warning about those, and 1,943 were settled about 20 years early.
3. **Should a form's `from` and `to` apply to a birth that was entered later?** A ledger is Hijri to
   2016-09-30 and Gregorian after. For someone hired in 2018, the birth `15/06/85` is settled on
   1965-10-11. README.md's "days that were written in this form" can be taken for the days of writing.
4. **Should a filled end that goes against its `end_weekday` hold back the start too?** In a `dmy`
   source, take `03/04/2020`, 10 days and Friday, which fit 4 March. The start is settled on 3 April,
   and the clerk is offered only 12 April for the end. Nothing on the list points to the start.
5. **Should `--fill-ends` apply the rules about leave when the duration is `N/A`?** A
   `leave encashment` on 25/03/2020 with that duration settles a retirement on `03/04/2020` as 3 April,
   though it may be 4 March. A duration of 30 does so too, as README.md warns.
6. **Should an id with very many rows get a warning?** `TBD` and `999999` are each one person, so a
   retirement on 20/06/2005 settles a stranger's promotion on `5/5/12` in 1991. With the rule
   `probation,promotion`, 2,000 such rows took 235 MB, and 4,000 took 930 MB.
7. **Is the list of words enough?** A return called `recall`, `Reinstatements` or `re-appointments`
   settles the promotion of bug 1 in 1991. Leave called `holiday`, `عطلة` or `إجازته` isn't split. And
   with only a retirement on 20/06/2005 and a later `hire` on `5/5/12`, that hire is settled in 1991.
8. **Should a two-digit year be allowed first by default?** Without `--year-first`, `28/09/15 هـ` is
   settled in 1415, though its writer may have meant 1428.
9. **Should a range that misses the whole table be refused?** README.md doesn't say that `--from` and
   `--to` are Gregorian. With `--from 1400-01-01 --to 1448-12-29`, `15/09/1445` is settled in the
   Gregorian year 1445.
10. **Does a rule's number of days count both ends?** NOTES.md says that a stated number of days does,
    but a rule's doesn't: the 21st to the 30th fails `at_least` 10 days.
11. **Should the same row twice get a warning?** Leave that's exported twice is in leave.csv twice. A
    hire that's exported twice lets a promotion six years before it be settled.

## 2027-01-08, at cadddeb
The code is the same as in the review above, so its bugs stand. I looked where it didn't, and found
three more. I tried these on the built program:
- 68,899 generated rows against a separate model, comparing each converted date, each reading and its
  status in readings.csv, and the choices in clerk.csv. They had rules with gaps, short tables, all
  four orders, `--year-first`, several careers and some wrong evidence, but no decisions. All agreed.
- A clerk's slips, Arabic that's stored in other letters, and likely slips in the rules and sources.
- 20,000 rows with quotes, line breaks and odd characters in their cells, under all four separators.
  Every cell was kept exactly, and clerk.csv had the right row numbers.
- Odd and repeated options, odd paths, and a run that was killed while saving and then run again.
- 300 rules on 200,000 rows (1 s), and a million doubtful rows with `--year-first` (6 s, 1 GB).

The cases below use `--from 1950-01-01 --to 2026-12-31`, the standard rules, and a table with
`1412,5,1991-11-08` and `1412,6,1991-12-08`, unless they say otherwise.

### Bugs, worst first
**1. A rehire that looks just like README.md's word is missed, and a date is settled 20 years out.**
The third event has the Persian and Urdu ی (U+06CC) twice, in place of ي (U+064A).

    person,event,date
    1,hire,20/06/1985
    1,retirement,20/06/2005
    1,إعادة تعیین,20/06/2007
    1,promotion,5/5/12

- Right: the promotion goes to a clerk, as it does with ي, since it may be 2012-05-05. README.md warns
  about other names, and says to look through them first. But inside a word these two letters are
  drawn alike, so whoever looks will see the listed name.
- Seen: `4 records: 4 settled, 0 for a clerk`, exit 0 and no warning, with the promotion on 1991-11-12.

**2. After a slip in a decision, the clerk has no readings to choose from.**

    person,event,date,decision
    1,hire,02/03/2022,2022-03-02 H
    2,hire,02/03/2022,2032-03-02 G
    3,hire,02/03/2022,2022-03-02
    4,hire,02/03/2022,2023-03-02 G

- Right: clerk.csv offers `2022-03-02 G` and `2022-02-03 G` for each, and readings.csv lists them.
  NOTES.md says so of a date whose decision isn't a reading, and README.md says that the list has
  "the readings to choose from", which the clerk is to copy.
- Seen: only person 4 gets that. The other three are on the list with `readings` empty, and aren't in
  readings.csv at all. The same goes for `end_decision`, and for a reading copied with its brackets.

**3. readings.csv leaves out the readings that a decision ruled out.**

    person,event,date,decision
    1,hire,5/5/12,2012-05-05 G
    2,hire,25/01/2022,2022-01-26 G corrected

- Right: `1412-05-05 H` and `2022-01-25 G` are listed as ruled out by the decision. README.md says that
  the file has "each reading of each date, and what ruled it out".
- Seen: each date has one line, `settled`, with no reason. So the file gives 2022-01-26 as the only
  reading of `25/01/2022`, with no sign that a clerk overruled the text. records.csv is right.

### For the owner to decide
I don't count these as bugs, since the documents allow them or leave them open. I saw each one, and
none gets a warning. The numbers go on from the list above.

12. **Should a rule compare every pair, when both of its events come more than once?** Take the rule
    `secondment,return`, a secondment on 20/06/2005 with a return on 26/06/2006, and another on `5/5/12`
    with a return on 21/05/2013. The second is settled in 1991, to put it before the first return.
    NOTES.md says "each pair", but README.md's description of the rules doesn't.
13. **Should a cell that holds whole rows get a warning?** If two rows in a row have a bare `"` as a
    ditto mark in a `note` column, the second becomes part of the first one's note, and gets no
    record. Three rows gave `2 records: 2 settled`. That's valid CSV, and it happens with tabs too.
14. **Should the names that fall to `*` be listed?** With `المالية,hijri,dmy` and `*,gregorian,dmy`,
    `5/5/12` is settled in 1991 from `المالية`, but in 2012 from `الماليه`, or from the first spelling
    stored as joined shapes. A standard event's name may differ in both of those ways.
15. **Should a form that lies wholly outside the range be refused?** It's natural to give a ledger's
    change in Hijri: `ledger,hijri,dmy,,1437-12-29` and `ledger,gregorian,dmy,1438-01-01,`. Those are
    taken as Gregorian days, so the Hijri form never applies, and `5/5/12` is settled in 2012.
16. **Should a second hire count if its name says more?** In bug 1, `hire (contract)`, `hire.` or
    `تعيين بعقد` as the third event settles the promotion in 1991.
17. **Should dates outside the range bring a warning that it's too narrow?** A planned retirement on
    `15/07/1450` goes to a clerk as out of range, while `15/07/50` in the next row is settled in 1950.
    That was with the example's table.
18. **Should the 30th of a 29-day month go to a clerk?** A writer may use it for the month's last day.
    With `1412,7,1992-01-06` added to the table, `30/06/12` is settled in 2012, and readings.csv
    doesn't show that a Hijri reading was dropped.
19. **Should the clerk be offered what a weekday ruled out, as with a source?** After a hire on
    20/06/2000, a promotion on `5/5/12` with a wrong Tuesday is offered only the day in 1991, and not
    2012-05-05, which fits the rule. And `15/06/20` with a wrong Friday is blamed on the table, with
    only `1420-06-15 H` offered.
20. **Should a second `--rules` be refused?** Only the last is read. With `hire,promotion` in the
    first file, a promotion five years before its hire is settled.
21. **Should a rule's gap need a unit?** `birth,hire,18` means 18 days, and lets a hire at the age of
    one be settled.
22. **Does the export have stand-in dates, or cancelled leave?** An end of `31/12/99`, for "still
    open", is settled on 1999-12-31 after a start in 1995. A `leave cancelled` with both of its dates
    is split in leave.csv as time away, where the table covers it.
23. **Should a summary that can't be printed change the exit code?** With standard output on a full
    device, the code is 101, which README.md doesn't list.
