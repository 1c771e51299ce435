# Two Calendars Into One

`onecal` is a command for an office whose personnel records mix Hijri and Gregorian dates. It moves
them all into one calendar.

That takes more than converting them, since a date such as `05/03/21` could be in either calendar,
with its day or its month first. Each thing that a date could mean is called a *reading*. The program
lists the readings, and rules some out by recorded weekdays, by stated durations, by the order of a
person's events, and by the way in which the date's source wrote its dates. A date is *settled* when
just one reading remains, and any other goes on a list for a clerk. The program also splits leave
where Ramadan begins and ends. It converts Hijri dates only by the office's own table of months, and
always keeps the original text.

Read [the limits](#limits) before you use it on real records.

## A first run
Run these commands from the top of this project. They build the program, and convert
[a small export](example/export.csv) of twelve records. The example's table of months is made up, so
don't use it for real records.

    stet build -o tmp/onecal
    tmp/onecal example/export.csv --months example/months.csv --rules example/rules.csv \
      --sources example/sources.csv --from 1950-01-01 --to 2026-12-31 --out tmp/first

That prints `12 records: 11 settled, 1 for a clerk`, and creates the folder tmp/first. Its
records.csv has the converted records, and its clerk.csv has the one date that's still in doubt:

| row | person | event | field | original | problem | readings |
|-|-|-|-|-|-|-|
| 9 | 103 | hire | date | '02/03/2022 | several readings remain | 2022-03-02 G (Wednesday); 2022-02-03 G (Thursday) |

Suppose that a clerk finds from the paper file that this person was hired on 2 March. The clerk
copies that reading, `2022-03-02 G`, into the `decision` column of row 9 of the export. Here `sed`
does that in a copy. The program is then run again, with a new folder for its results.

    sed '9s/$/2022-03-02 G/' example/export.csv > tmp/answered.csv
    tmp/onecal tmp/answered.csv --months example/months.csv --rules example/rules.csv \
      --sources example/sources.csv --from 1950-01-01 --to 2026-12-31 --out tmp/second

That prints `12 records: 12 settled, 0 for a clerk`, and tmp/second/records.csv is ready to import.
To try the example again, first remove both folders.

## Options
The command takes the export's file and these options, of which the first four are required.

| Option | What it does |
|-|-|
| `--months FILE` | It names the office's table of months. |
| `--from DAY`, `--to DAY` | They say between which Gregorian days every date in the export lies, births and planned leave included. A `--to` before the year 1600 is bad input. |
| `--out FOLDER` | It names a new folder for the results. |
| `--rules FILE` | It names the office's rules about the order of events, which replace [the standard ones](src/standard_rules.csv). |
| `--sources FILE` | It names a file that says how each source writes its dates. |
| `--calendar hijri` | It gives the results in Hijri, and not in Gregorian. |
| `--year-first` | It lets a two-digit year come first in a date. Otherwise such a year comes last. |
| `--fill-ends` | It [works out a missing end](#filling-in-ends) from a start and a duration. |

The exit code is 0 if everything is settled, 1 if the results include work for a clerk, 2 for bad
input, and 3 if the results couldn't be saved.

## What it reads
All four files are CSV in UTF-8, with a row of headings.

### The export
The export has a row for each event. It needs the first three of these columns, and may have others
of its own.

| Column | What it holds |
|-|-|
| `person` | An id, which ties one person's rows together |
| `event` | One of the standard events, `birth`, `hire`, `rehire`, `promotion`, `transfer`, `leave` and `retirement`, or any other name |
| `date` | Three numbers, with the day and month in either order and a year of two or four digits. Arabic digits will do. `H`, `AH` or `هـ` marks Hijri, and `G`, `AD`, `CE` or `م` marks Gregorian |
| `end` | The last day of leave, or of another period |
| `weekday`, `end_weekday` | A name in English or Arabic |
| `duration` | `30`, `30 days`, `2 weeks`, `6 months` or `3 years`, counting both the first day and the last |
| `decision`, `end_decision` | A clerk's answer, such as `2022-03-02 G` or `1443-07-29 H` |
| `source` | With `--sources`, the system or ledger that the row's date and end came from |

An id is nobody's if it's empty, all zeros, `NA`, `none`, `null`, `unknown` or غير معروف, ignoring
case and all but letters and digits. A row with such an id stands alone.

Leave is split at Ramadan, and fewer rules apply to someone who was rehired. An event counts as leave
or as a rehire if its name has one of these words:

| Event | Words |
|-|-|
| Leave | `leave`, `leaves`, `vacation`, `vacations`, إجازة, إجازات |
| A rehire | `rehire`, `rehires`, `rehired`, `rehiring`, `reappointment`, `reappointed`, `reinstatement`, `reinstated`, `reemployment`, `reemployed`, إعادة تعيين. Each may have a hyphen, as in `re-hire` |

A capital may begin a word, as in `HRRehire`, and an English word for leave may be the end of a longer
one, as in `SLEAVE`. The Arabic words count whatever is joined before or after them, and in any name
the Persian ی and ک count as ي and ك.

### The table of months
The table has the columns `year`, `month` and `start`, as in `1445,9,2024-03-11`. It lists every
month in order, and its last row only says where the month before it ends. A Hijri reading that the
table doesn't reach is never converted, but it still counts as a reading until it's ruled out. So
a longer table means less work for the clerk.

### The rules
A rule says that one of a person's events comes before another. The file has the columns `before` and
`after`, and perhaps `at_least` and `at_most` for the gap between them, as in
`birth,hire,15 years,70 years`. A rule compares each event's `date`, and never its `end`. A rule about
`leave` skips a row whose `end` and `end_decision` are both blank, such as a `leave encashment`, unless
it has a duration and `--fill-ends` is given.

A column that's headed `note`, or has no heading, is ignored, and any other is bad input. If a rule
names an event that isn't standard and that no row has, standard error gets a warning with the rule's
row and that name. The results and the exit code stay the same.

### The sources
This file has a row for each *form* in which a source writes its dates, as in
[the example](example/sources.csv). Its headings are checked as in the rules. Case and surrounding
spaces are ignored, both here and in the export's `source` column.

| Column | What it holds |
|-|-|
| `source` | Its name. `*` covers every row whose source is unlisted, blank or has no column. Without `*`, those rows may have any form |
| `calendar` | `gregorian` or `hijri` |
| `order` | `dmy`, `mdy`, `ymd` or `ydm`. A source with a `ymd` or `ydm` form is read as if `--year-first` were given |
| `from`, `to` | Optional. The earliest and latest days that a date in this form can be, in Gregorian, such as `2016-10-01`. One before the year 1600 is bad input. Blank means no limit |
| `note` | Optional, and ignored |

A reading fits a form if it's in that calendar, the text gives it in that order, and its own day is
within `from` and `to`. Beyond the table, it's enough that its bounds allow such a day. A reading that
fits none of its source's forms is ruled out, whatever mark the text has. If that leaves none, the
clerk's list says `no reading fits its source`. Then, and whenever a weekday, a duration or the rules
can't be met, the list also offers the readings that the source ruled out.

A wrong form would settle many dates wrongly. So each source's dates and ends that have readings are
counted, decided or not, with `*` as one source. If ten or more fit none of its forms, and that's more
than one in twenty, the run stops as bad input. Otherwise, if any don't fit, the source gets a
warning with both counts. A source other than `*` that no row has gets a warning too.

## What it writes
The folder of results has to be new. It appears whole or not at all, and only you can read it.

| File | What it has |
|-|-|
| records.csv | Each row as it was, followed by `converted_date`, `converted_end` and `conversion`, which is `settled` or `needs clerk` |
| leave.csv | The pieces of each settled period of leave, with their days and whether they're in Ramadan |
| readings.csv | Each reading of each date, and what ruled it out |
| clerk.csv | Each entry that needs a clerk, with the problem and the readings to choose from |

The first two are exact, and are for importing. The last two are for spreadsheets, so an original may
have a `'` before it, to stop it from being shown as some date.

## Answering the clerk's list
To answer, a clerk copies a reading into the export, without the part in brackets. It goes into
`decision` if the list's `field` is `date`, and into `end_decision` if it's `end`. Or the clerk
corrects the weekday or duration that was wrong. Then the command is run again. One answer often
settles several dates.

A decision has to be one of the readings of that date's text, or the same day in the other calendar
by the table. Any other goes back to the clerk. To overrule the text on purpose, add the word
`corrected`, as in `2022-01-26 G corrected`. Text that has no readings doesn't need the word. Nor does a
reading that the source ruled out, since a decision isn't checked against the source.

Whatever the decision is, readings.csv still lists the text's readings, with those on any other day
ruled out by it. If it can't be read, is out of range or isn't a reading, clerk.csv offers them all.

## Filling in ends
Add `--fill-ends` if some periods have only a start and a duration. A row that has a duration, and
whose `end` and `end_decision` are both blank, then gets its end once its start is settled, so 20 days
from 2024-02-25 end on 2024-03-15. Until then the end is on the clerk's list, but needs no answer of
its own. It stays with the clerk if the duration is in months or years, is zero or can't be read, or
if the end would fall after `--to` or goes against its `end_weekday`.

In readings.csv, such an end has its duration as the reason. Nobody wrote it, so its source's forms
don't apply to it, and it isn't counted among that source's dates.

With this option, an export that has no `end` column is bad input if one of its own columns has the
word `end` in its heading, as `End Date`, `end_date` and `LeaveEnd` do. Rename that column `end`, or
add an empty `end` column.

## Limits
The program believes what it's given. Each of these can lead to a wrong result, and gets no warning
unless it says so.

### In the export
- Nothing can detect a wrong weekday, duration or decision that happens to fit a wrong reading.
- Stand-in dates such as `31/12/99`, cancelled leave and rows that were exported twice are taken at
  their word. So the stand-in can be settled in 1999, the cancelled leave is split, and the repeated
  leave is in leave.csv twice.
- No list of words can be complete. Under another name, such as `holiday` or `recall`, leave isn't
  split, and a return to service can get a date settled wrongly. A word isn't found inside a run of
  capitals either, so `HRREHIRE` goes unseen. Look through the export's names first, and add one of
  the listed words where it's needed.

### In the range and the table
- `--from` and `--to` decide which centuries a two-digit year could be in, so a range that's too
  narrow can rule out the true reading. If in doubt, make it wider.
- If a month starts a day off in the table, a true weekday rules out the true reading, and may settle
  the date on another.
- The table's starts have to be Gregorian, but a very short table whose starts are in Hijri is
  accepted. With an early `--from`, its dates are then settled in a Gregorian year such as 1445.

### In the rules
- A rule compares every pair of its events. So `secondment,return` is wrong for someone with two
  secondments, since it puts the second one before the first return too.
- Unlike a duration, a rule's gap doesn't count both ends, so the 21st to the 30th is 9 days.
- A bare number in a gap is days, so `birth,hire,18` means 18 days and not 18 years.

### In the sources
- A stray date that happens to fit a form can be settled wrongly. If someone typed `03/04/2020` for
  4 March in a `dmy` source, it's settled on 3 April, unless other evidence disagrees.
- A Gregorian source with two-digit years that's declared Hijri may get only a warning about the few
  dates that don't fit, while its other dates are settled about 20 years early.
- A form's `from` and `to` are about the date's own day, and not about when it was entered. That
  matters for births. If a ledger changed from Hijri to Gregorian in 2016, a birth that was entered in
  2018 as `15/06/85` is still read as Hijri, and so as a day in 1965.
- A source that's spelled another way, such as الماليه for المالية, is unlisted, and so can fall
  to `*`.

### With `--fill-ends`
- Ends under a heading such as `until` or `ENDDATE` go unseen, and the duration overrules them.
- The duration of any row with no end is taken as time away, even on a `leave encashment`. Days that
  were only paid out are then split as leave, and the rules about `leave` apply to the row, which can
  get another date settled wrongly. So look for such rows first, and move their durations to a column
  of your own.

## What's proved, and what's tested
Stet's prover has checked that these hold for every run that finishes:
- A date's readings are exactly the real dates in the range that its three numbers could mean. A
  two-digit year is taken to come last, unless `--year-first` or its source lets it come first too.
- A Gregorian reading has its own day, and a Hijri one the day that the table gives it. Beyond the
  table it has an earliest and a latest day, and no longer table could put it outside those.
- A date is settled only when one reading remains, and never against its weekday. That reading comes
  from its own text or the clerk's decision, unless it's an end that was filled in.
- An end is only filled in with `--fill-ends`, and in a row with a duration whose `end` and
  `end_decision` are both blank. So an end in either of those columns is never replaced, even if it
  can't be read. One under another heading, such as `until`, isn't seen at all.
- A filled end is the last day of its duration, counted from the one reading that remains of its
  start. The duration has to be an exact number of days, and the end can't be after `--to`.
- Whenever a settled start gives such an end, the end is settled too, unless its `end_weekday`
  disagrees or can't be read, or `--calendar hijri` needs a month that the table doesn't have.
- `converted_date` and `converted_end` have the settled day in the chosen calendar, and are blank if
  the date isn't settled. A day only gets the Hijri date that the table gives it.
- A date is never settled on a day that its text can't mean, unless the clerk wrote `corrected` or
  the text has no readings.
- Whatever was decided, each day that a date's text can mean has a reading that remains or is kept as
  ruled out. Each record has as many rows for readings.csv as it has readings of those two kinds.
- A date whose source has forms is never settled on a reading that fits none of them, unless a clerk
  decided it, or it's an end that was filled in.
- In the finished records, no settled period ends before it starts or goes against its duration, and
  no two of a person's settled `date`s break a rule that applies to them. Few rules apply to someone
  with a rehire, or with two rows for a birth, a hire or a retirement. NOTES.md says which.
- True evidence never rules out a person's true reading, or settles a date of theirs on a wrong day.
  That holds even if some of their dates can't be read, and whatever is wrong in rows with other ids.
  The evidence is true if:
  - the dates, decisions, weekdays and durations in the rows with their id are right, and those rows
    really did follow the rules that apply to them
  - the table starts each month on the same day as whoever wrote the dates did
  - every date is within `--from` and `--to`
  - each date was written in one of its source's forms or, if there are none, has no two-digit year
    first without `--year-first`
- Every settled record of leave has its pieces among the rows for leave.csv, and no other record has
  any. They follow one another from its first day to its last, and add up to exactly its number of
  days. Each is wholly inside Ramadan or wholly outside it, and there's no needless cut.
- Each record begins with the cells of its original row, unchanged, and is marked `settled` just
  when the clerk's list has nothing about it.

The proofs don't cover understanding the text that's read, or saving the results. These are only
tested:
- Reading the options and the CSV files, finding the columns, and writing the rows to the files. That
  includes refusing a limit before 1600, or a heading with the word `end`.
- Understanding a cell: whether it's blank, a date's numbers and mark, the word `corrected`, a
  weekday's name, how many days a duration or a rule's gap may be, and which ids are one person's or
  nobody's.
- What an event's name means: whether it's leave or a rehire, and which rows a rule about `leave`
  covers.
- Which source's forms apply to a row, counting the dates that fit none, and stopping the run for
  too many.
- That a row that's nobody's never changes another row's answer. It's only proved to be grouped with
  no other row.
- That an end that's to be filled in never chooses among the readings of its start.
- That as much is settled as can be. The proofs would allow sending more to a clerk than is needed.
- The person, the event and the original text beside each piece in leave.csv.
- What the lines of readings.csv and clerk.csv say, which readings a clerk is offered, that no day is
  listed twice, and the warnings.

The tests include generated careers whose true dates are known, a comparison with trying every
combination of readings, and crashes while saving.

A million rows took about 8 seconds and 750 MB of memory, or 800 MB with `--sources`.

## Working on the program
`stet prove` checks the proofs, and `stet test --scripts` runs the tests. Start reading at `convert`
in [src/conversion.stet](src/conversion.stet), which has the main claims and the four steps of a run.
The tests of one module are beside it, and those of a subject that spans several, such as decisions,
are in [src/subjects](src/subjects). [NOTES.md](NOTES.md) has the rules that must always hold, and
the finer ones that this page leaves out.
