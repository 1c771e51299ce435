// Works out what each row of the export comes to.
import time
import ./agreement {
  are_read_from, could_mean, fits_cells, is_duration, is_readable, obeys_duration, obeys_rule,
  obeys_rules, settled_date,
}
import ./days { Day, Span }
import ./entry { Doubt, Entry }
import ./evidence
import ./export { DateCells, Export, Field }
import ./leave { Piece }
import ./lengths
import ./lunar
import ./narrowing { Link }
import ./readings { Reader, Reading }
import ./rules { Rule }
import ./sheet { Row }
import ./truth {
  is_career_right, is_career_sound, is_career_true, is_right, is_row_sound, is_row_true, keeps_day,
  keeps_days, stays_right,
}
import ./weekdays { Weekday }
import ./words
import ./written { Calendar }

pub type Leave = not_leave | awaiting_dates | beyond_table | split(List<Piece>)

// `entries` has the row's date, and then its end if it has one.
pub data Outcome { entries: List<Entry>, leave: Leave = :not_leave }

pub fn Outcome.needs_clerk(self) -> Bool {
  @leave is :beyond_table or @entries.any(entry => entry.verdict() is :doubtful(_))
}

// Says that the outcome has the row's end if it has one, and that the two obey its duration.
pub spec fn Outcome.is_consistent(self, export: Export, row: Row) -> Bool {
  @entries.size == (if export.is_period(row) { 2 } else { 1 })
    and obeys_duration(export.duration(row), @entries)
}

spec fn Outcome.narrows(self, before: Outcome) -> Bool {
  @entries.size == before.entries.size
    and every index, own in @entries { own.narrows(before.entries[index]) }
}

// Says that leave is split if its dates are settled and the table covers them, and that nothing
// else is.
pub spec fn Outcome.accounts_for_leave(self, is_leave: Bool, months: lunar.Table) -> Bool {
  if not is_leave { return @leave is :not_leave }
  if @entries.size != 2 { return false }
  (some(first), some(last)) =
    (@entries[0].only_day(), @entries[1].only_day()) else return @leave is :awaiting_dates
  if months.covers(first) and months.covers(last) {
    @leave is :split(pieces) and leave.is_split(months, pieces, first, last)
  } else {
    @leave is :beyond_table
  }
}

// `calendar` is the one that the rows are converted to.
pub type Conversion {
  pub readonly export: Export,
  pub readonly outcomes: List<Outcome>,
  pub readonly months: lunar.Table,
  pub readonly calendar: Calendar,
}
  claim @outcomes.size == @export.rows.size
  claim every at, outcome in @outcomes { outcome.is_consistent(@export, @export.rows[at]) }
  claim every at, outcome in @outcomes {
    outcome.accounts_for_leave(@export.is_leave(@export.rows[at]), @months)
  }

  claim if @calendar == :hijri {
    every outcome in @outcomes { are_covered(outcome.entries, @months) }
  }

// Says that the table has a Hijri date for each day that's settled.
spec fn are_covered(entries: [Entry], months: lunar.Table) -> Bool {
  every own in entries {
    if own.only_day() is some(day) { months.covers(day) }
  }
}

pub fn convert(
  take export: Export,
  reader: Reader,
  order: [Rule],
  calendar: Calendar = :gregorian,
) -> Conversion {
  claim result.export == old export
    and result.months == reader.months
    and result.calendar == calendar

  claim every at, outcome in result.outcomes {
    are_read_from(reader, result.export, result.export.rows[at], outcome.entries)
  }

  claim every _, rows in result.export.careers() {
    obeys_rules(result.export, rows, order, result.outcomes)
  }

  // If what's recorded about a person is true, no true reading of theirs is ruled out and no date
  // of theirs is settled wrongly, whatever mistakes there are in other people's rows.
  claim every truths: [Span] {
    every _, rows in result.export.careers() {
      if is_career_true(reader, result.export, rows, order, truths) {
        is_career_right(reader, result.export, rows, result.outcomes, truths)
      }
    }
  }

  var outcomes = export.rows.map(row => read_row(export, row, reader))
  spec as_read = outcomes
  narrow_careers(export, order, edit outcomes)
  spec narrowed = outcomes
  finish(export, reader.months, calendar, edit outcomes)
  prove every truths: [Span] {
    every _, rows in export.careers() {
      if is_career_true(reader, export, rows, order, truths) {
        is_career_right(reader, export, rows, outcomes, truths)
      }
    }
  } by {
    prove is_career_sound(export, rows, order, as_read, truths)
    prove every at in rows {
      is_right(reader, export, export.rows[at], outcomes[at].entries, truths[at])
    } by {
      spec row = export.rows[at]
      stays_right(reader, export, row, as_read[at].entries, narrowed[at].entries, truths[at])
    }
  }

  Conversion { export, outcomes, months: reader.months, calendar }
}

spec fn are_consistent(export: Export, outcomes: [Outcome]) -> Bool {
  outcomes.size == export.rows.size
    and every at, outcome in outcomes { outcome.is_consistent(export, export.rows[at]) }
}

spec fn only_narrow(before: [Outcome], after: [Outcome]) -> Bool {
  after.size == before.size and every at, outcome in after { outcome.narrows(before[at]) }
}

// Splits the leave, once no more dates can be settled.
fn finish(export: Export, months: lunar.Table, calendar: Calendar, edit outcomes: List<Outcome>) {
  proved require are_consistent(export, outcomes)

  claim are_consistent(export, outcomes) and only_narrow(old outcomes, outcomes)
  claim every at, outcome in outcomes { outcome.has_readings_of((old outcomes)[at]) }
  claim every at in 0..outcomes.size {
    settled_date(outcomes, at) is none
      or settled_date(outcomes, at) == settled_date(old outcomes, at)
  }

  claim every at, outcome in outcomes {
    outcome.accounts_for_leave(export.is_leave(export.rows[at]), months)
  }

  claim if calendar == :hijri {
    every outcome in outcomes { are_covered(outcome.entries, months) }
  }

  for at, row in export.rows {
    invariant are_consistent(export, outcomes) and only_narrow(old outcomes, outcomes)

    edit outcome = outcomes[at]
    if calendar == :hijri { set_aside_unconvertible(edit outcome.entries, months) }
    outcome.leave = if export.is_leave(row) {
      split_leave(outcome.entries, months)
    } else {
      :not_leave
    }
  }
}

spec fn Outcome.has_readings_of(self, other: Outcome) -> Bool {
  @entries.size == other.entries.size
    and every index, own in @entries { own.remaining == other.entries[index].remaining }
}

// Narrows a row's dates by what the row itself says.
fn read_row(export: Export, row: Row, reader: Reader) -> Outcome {
  claim result.is_consistent(export, row)
  claim are_read_from(reader, export, row, result.entries)
  claim every real: Span {
    if is_row_true(reader, export, row, real) {
      is_row_sound(export, row, result.entries, real)
        and is_right(reader, export, row, result.entries, real)
    }
  }

  var entries = read_entries(export, row, reader)
  spec as_read = entries
  if entries.size == 2 { narrow_period(export, row, edit entries) }
  prove every real: Span {
    if is_row_true(reader, export, row, real) {
      is_row_sound(export, row, entries, real) and is_right(reader, export, row, entries, real)
    }
  } by {
    stays_right(reader, export, row, as_read, entries, real)
  }

  Outcome { entries }
}

fn read_entries(export: Export, row: Row, reader: Reader) -> List<Entry> {
  claim result.size == if export.is_period(row) { 2 } else { 1 }
  claim are_read_from(reader, export, row, result)
  claim every real: Span {
    if is_row_true(reader, export, row, real) {
      is_row_sound(export, row, result, real) and is_right(reader, export, row, result, real)
    }
  }

  date = read_entry(export.date_cells(row, :date), reader)
  if export.is_period(row) {
    [date, read_entry(export.date_cells(row, :end), reader)]
  } else {
    [date]
  }
}

fn narrow_period(export: Export, row: Row, edit entries: List<Entry>) {
  proved require entries.size == 2

  claim entries.size == 2 and every index, own in entries { own.narrows((old entries)[index]) }
  claim obeys_duration(export.duration(row), entries)
  claim every real: Span {
    if is_row_sound(export, row, old entries, real) { keeps_days(old entries, entries, real) }
  }

  link = period_link(export, row, 0, 1) else return entries[1].set_aside(:unknown_duration)
  evidence.weigh(edit entries, [link])
  prove every real: Span {
    if is_row_sound(export, row, old entries, real) { keeps_days(old entries, entries, real) }
  } by {
    spec flat: [Int] = [real.first, real.last]
    prove narrowing.keeps_truth(flat, evidence.remaining(old entries), evidence.remaining(entries))
  }
}

fn narrow_careers(export: Export, order: [Rule], edit outcomes: List<Outcome>) {
  proved require are_consistent(export, outcomes)

  claim are_consistent(export, outcomes) and only_narrow(old outcomes, outcomes)
  claim every _, rows in export.careers() { obeys_rules(export, rows, order, outcomes) }
  claim every truths: [Span] {
    every _, rows in export.careers() {
      if is_career_sound(export, rows, order, old outcomes, truths) {
        every at in rows {
          keeps_days((old outcomes)[at].entries, outcomes[at].entries, truths[at])
        }
      }
    }
  }

  careers = export.careers()
  for _, rows in careers {
    invariant every owner, rest in careers {
      if _rest.has(owner) {
        every at in rest { outcomes[at] == (old outcomes)[at] }
      }
    }

    invariant every truths: [Span] {
      every _, done in careers {
        if is_career_sound(export, done, order, old outcomes, truths) {
          every at in done {
            keeps_days((old outcomes)[at].entries, outcomes[at].entries, truths[at])
          }
        }
      }
    }

    invariant are_consistent(export, outcomes) and only_narrow(old outcomes, outcomes)
    invariant every owner, done in careers {
      _rest.has(owner) or obeys_rules(export, done, order, outcomes)
    }

    narrow_career(export, rows, order, edit outcomes)
  }
}

// Narrows one person's dates against each other. `rows` has the positions of their rows.
fn narrow_career(export: Export, rows: [Int], order: [Rule], edit outcomes: List<Outcome>) {
  proved require export.are_positions(rows) and are_consistent(export, outcomes)

  claim are_consistent(export, outcomes) and only_narrow(old outcomes, outcomes)
  claim every at, outcome in outcomes { rows.has(at) or outcome == (old outcomes)[at] }
  claim obeys_rules(export, rows, order, outcomes)
  claim every truths: [Span] {
    if is_career_sound(export, rows, order, old outcomes, truths) {
      every at in rows {
        keeps_days((old outcomes)[at].entries, outcomes[at].entries, truths[at])
      }
    }
  }

  entries = weigh_career(export, rows, order, outcomes)
  for index, at in rows {
    invariant every done in 0..index {
      own = outcomes[rows[done]].entries
      own[0] == entries[done] and if own.size == 2 { own[1] == entries[rows.size + done] }
    }

    edit own = outcomes[at].entries
    own[0] = entries[index]
    if own.size == 2 { own[1] = entries[rows.size + index] }
  }
}

// Returns the rows' dates, and then their ends. Nothing is linked to the end that stands in for a
// row that has none.
fn weigh_career(export: Export, rows: [Int], order: [Rule], outcomes: [Outcome]) -> List<Entry> {
  proved require export.are_positions(rows) and are_consistent(export, outcomes)

  claim result.size == 2 * rows.size
  claim every index, at in rows {
    own = outcomes[at].entries
    result[index].narrows(own[0]) and if own.size == 2 { result[rows.size + index].narrows(own[1]) }
  }

  claim every rule in order { obeys_rule(rule, export.events(rows), result[..rows.size]) }
  claim every index, at in rows {
    if outcomes[at].entries.size == 2 {
      obeys_duration(export.duration(export.rows[at]), [result[index], result[rows.size + index]])
    }
  }

  claim every truths: [Span] {
    if is_career_sound(export, rows, order, outcomes, truths) {
      every index, at in rows {
        own = outcomes[at].entries
        keeps_day(own[0], result[index], truths[at].first)
          and if own.size == 2 {
            keeps_day(own[1], result[rows.size + index], truths[at].last)
          }
      }
    }
  }

  var entries = rows.map(at => outcomes[at].entries[0])
    + rows.map(at => outcomes[at].entries.get(1) else Entry.without_readings(:missing))

  // A period's link is needed again, since what a rule says about its start bears on its end.
  links = period_links(export, rows, outcomes) + rules.links(order, export.events(rows))
  spec before = entries
  evidence.weigh(edit entries, links)
  prove every truths: [Span] {
    if is_career_sound(export, rows, order, outcomes, truths) {
      every index, at in rows {
        keeps_day(before[index], entries[index], truths[at].first)
          and keeps_day(before[rows.size + index], entries[rows.size + index], truths[at].last)
      }
    }
  } by {
    spec flat = rows.map(at => truths[at].first) + rows.map(at => truths[at].last)
    prove every at, own in before { truth.is_sound(own, flat[at]) }
    prove every link in links { link.allows(flat[link.earlier], flat[link.later]) }
    prove narrowing.keeps_truth(flat, evidence.remaining(before), evidence.remaining(entries))
  }

  entries
}

fn period_links(export: Export, rows: [Int], outcomes: [Outcome]) -> List<Link> {
  proved require export.are_positions(rows) and outcomes.size == export.rows.size

  claim every index, at in rows {
    if outcomes[at].entries.size == 2 and is_readable(export.duration(export.rows[at])) {
      any link in result {
        link.earlier == index
          and link.later == rows.size + index
          and is_duration(link, export.duration(export.rows[at]))
      }
    }
  }

  claim every link in result {
    link.earlier < rows.size
      and link.later == rows.size + link.earlier
      and is_readable(export.duration(export.rows[rows[link.earlier]]))
      and is_duration(link, export.duration(export.rows[rows[link.earlier]]))
  }

  var links = List<Link>()
  for index, at in rows {
    if outcomes[at].entries.size == 2
        and period_link(export, export.rows[at], index, rows.size + index) is some(link) {
      links.push(link)
    }
  }

  links
}

// Links a period's start to its end. A duration counts both of those days. This returns none if the
// duration can't be read.
fn period_link(export: Export, row: Row, start: Size, end: Size) -> Link? {
  claim (result is not none) == is_readable(export.duration(row))
  claim if result is some(link) {
    link.earlier == start and link.later == end and is_duration(link, export.duration(row))
  }

  in_order = Link {
    earlier: start,
    later: end,
    at_least: 0,
    at_most: none,
    reason: "the order of start and end (row {row.number})",
  }

  stated = export.duration(row)
  if words.is_blank(stated) { return in_order }

  length = try lengths.parse(stated)
  Link {
    ..in_order,
    at_least: max(length.shortest - 1, 0),
    at_most: length.longest - 1,
    reason: "the duration of {stated.trim()} (row {row.number})",
  }
}

fn read_entry(cells: DateCells, reader: Reader) -> Entry {
  claim every reading: Reading {
    result.remaining.has(reading) == fits_cells(reader, cells, reading)
  }

  claim result.remaining.size > 0 or result.fault is not none

  found = first_readings(cells, reader) catch doubt { return Entry.without_readings(doubt) }
  weekday = Weekday.parse(cells.weekday)
  var entry = Entry(found, weekday)
  if weekday is none and not words.is_blank(cells.weekday) { entry.set_aside(:unknown_weekday) }
  entry
}

// A clerk's decision takes the place of the text, but the evidence still has to agree with it.
fn first_readings(cells: DateCells, reader: Reader) -> List<Reading> {
  claim every reading: Reading {
    (succeeds and result.has(reading)) == could_mean(reader, cells, reading)
  }

  if not words.is_blank(cells.decision) {
    return [reader.decision(cells.decision) else fail Doubt.bad_decision]
  }

  if words.is_blank(cells.text) { fail Doubt.missing }
  reader.readings(written.parse(cells.text) else fail Doubt.unreadable)
}

// A Gregorian date may be certain, and still have no Hijri date in the table.
fn set_aside_unconvertible(edit entries: List<Entry>, months: lunar.Table) {
  claim entries.size == (old entries).size and are_covered(entries, months)
  claim every at, entry in entries {
    entry.remaining == (old entries)[at].remaining and entry.narrows((old entries)[at])
  }

  for edit entry in entries {
    if entry.verdict() is :settled(day) and months.date_on(day) is none {
      entry.set_aside(:beyond_table)
    }
  }
}

fn split_leave(entries: [Entry], months: lunar.Table) -> Leave {
  proved require entries.size == 2
  proved require if entries[0].only_day() is some(first) and entries[1].only_day() is some(last) {
    first <= last
  }

  (:settled(first), :settled(last)) =
    (entries[0].verdict(), entries[1].verdict()) else return :awaiting_dates
  :split(leave.split(months, first, last) else return :beyond_table)
}

// Says that the text is this day's date in the chosen calendar, written as YYYY-MM-DD.
pub spec fn Conversion.names(self, text: [u8], day: Int) -> Bool {
  match @calendar {
    :gregorian => any date: time.Date {
      time.epoch_day(date) == day and text == time.date_text(date)
    }
    :hijri => any date: lunar.Date {
      @months.gives(date, day)
        and text
          == zero_padded(date.year, 4)
            + "-"
            + zero_padded(date.month, 2)
            + "-"
            + zero_padded(date.day, 2)
    }
  }
}

// Says that the cell has the day of the one reading that remains, and is blank if there isn't one.
pub spec fn Conversion.is_converted(self, cell: [u8], at: Int, index: Int) -> Bool {
  entries = @outcomes[at].entries
  if index < entries.size and entries[index].only_day() is some(day) {
    @names(cell, day)
  } else {
    cell.size == 0
  }
}

pub fn Conversion.converted(self, at: Int, field: Field) -> Text {
  claim @is_converted(result, at, Int(field))

  entry = @outcomes[at].entries.get(Int(field)) else return ""
  if entry.verdict() is :settled(day) { @day_text(day) } else { "" }
}

// Writes a settled day, or a day of leave that was split, in the chosen calendar.
pub fn Conversion.day_text(self, day: Day) -> Text {
  proved require @calendar == :gregorian or @months.covers(day)

  claim @names(result, day)

  match @calendar {
    :gregorian => days.gregorian_text(day)
    :hijri => (@months.date_on(day) else panic("days beyond the table were set aside")).text()
  }
}
