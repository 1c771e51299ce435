// Works out what each row of the export comes to.
part rows, decisions, careers, ends, finish, faithful

import time
import ./agreement {
  fits_cells, follows_cells, is_counted_end, is_duration, is_entry_for, is_lacking, lacks_end,
  is_readable, is_reading_of, lists_text, may_be_decided, obeys_duration, obeys_rule, obeys_rules,
  respects_source, respects_text, settled_date,
}
import ./days { Day, Span }
import ./entry { Doubt, Entry }
import ./events { Event }
import ./evidence
import ./export { DateCells, Export, Field }
import ./leave { Piece }
import ./lengths
import ./lunar
import ./narrowing { Link }
import ./readings { Reader, Reading }
import ./rules { Rule }
import ./sheet { Row }
import ./sources { Source }
import ./truth {
  is_career_right, is_career_sound, is_career_true, is_right, is_row_sound, is_row_true, keeps_day,
  keeps_days, keep_true_days, stays_right,
}
import ./weekdays { Weekday }
import ./words
import ./written { Calendar, Written }

pub type Leave = not_leave | awaiting_dates | beyond_table | split(List<Piece>)

// Only a period has an `end`.
pub data Outcome { date: Entry, end: Entry? = none, leave: Leave = :not_leave }

pub fn Outcome.entry(self, field: Field) -> read Entry? {
  match field {
    :date => @date
    :end => @end
  }
}

pub fn Outcome.needs_clerk(self) -> Bool {
  @leave is :beyond_table
    or @date.verdict() is :doubtful(_)
    or (@end is some(end) and end.verdict() is :doubtful(_))
}

// Says that the outcome has the row's end if it has one, and that the two obey its duration.
pub spec fn Outcome.is_consistent(self, export: Export, row: Row) -> Bool {
  (@end is not none) == export.is_period(row)
    and if @end is some(end) { obeys_duration(export.duration(row), @date, end) }
}

pub spec fn Outcome.narrows(self, before: Outcome) -> Bool {
  @date.narrows(before.date) and match @end {
    some(end) => before.end is some(earlier) and end.narrows(earlier)
    none => before.end is none
  }
}

// Says that leave is split if its dates are settled and the table covers them, and that nothing
// else is.
pub spec fn Outcome.accounts_for_leave(self, is_leave: Bool, months: lunar.Table) -> Bool {
  if not is_leave { return @leave is :not_leave }
  end = @end else return false
  (some(first), some(last)) =
    (@date.only_day(), end.only_day()) else return @leave is :awaiting_dates
  if months.covers(first) and months.covers(last) {
    @leave is :split(pieces) and leave.is_split(months, pieces, first, last)
  } else {
    @leave is :beyond_table
  }
}

// `calendar` is the one that the rows are converted to.
pub type Conversion {
  pub readonly export: Export,
  pub readonly outcomes: List<Outcome>,
  pub readonly months: lunar.Table,
  pub readonly calendar: Calendar,
}
  claim @outcomes.size == @export.rows.size
  claim every at, outcome in @outcomes { outcome.is_consistent(@export, @export.rows[at]) }
  claim every at, outcome in @outcomes {
    outcome.accounts_for_leave(@export.is_leave(@export.rows[at]), @months)
  }

  claim if @calendar == :hijri {
    every outcome in @outcomes { are_covered(outcome, @months) }
  }

// Says that the table has a Hijri date for each day that's settled.
spec fn are_covered(outcome: Outcome, months: lunar.Table) -> Bool {
  every field: Field {
    if outcome.entry(field) is some(own) and own.only_day() is some(day) { months.covers(day) }
  }
}

// Reads each row by itself, narrows each career by the rules, fills in ends and splits leave.
// faithful.stet has the proof.
pub fn convert(
  take export: Export,
  reader: Reader,
  order: [Rule],
  calendar: Calendar = :gregorian,
) -> Conversion {
  claim result.export == old export
    and result.months == reader.months
    and result.calendar == calendar

  // Every date has only readings of its own cells, but for an end that's filled in. So an end that
  // was written or decided is never replaced, even if it can't be read.
  claim every at, outcome in result.outcomes {
    every field: Field {
      if outcome.entry(field) is some(own) {
        row = result.export.rows[at]
        is_lacking(result.export, row, field) or every reading in own.remaining {
          fits_cells(reader, result.export.date_cells(row, field), reading)
        }
      }
    }
  }

  // Whatever was decided, each day that a text can mean remains or is listed as ruled out.
  claim every at, outcome in result.outcomes {
    every field: Field {
      if outcome.entry(field) is some(own) {
        lists_text(reader, result.export.date_cells(result.export.rows[at], field), own)
      }
    }
  }

  // An end is filled in just when its start is certain and its duration gives one day, and then on
  // that day.
  claim every at, outcome in result.outcomes {
    if lacks_end(result.export, result.export.rows[at]) {
      is_counted_from_start(reader, result.export, result.export.rows[at], calendar, outcome)
    }
  }

  // A date is never settled on a day that its text can't mean, unless the clerk wrote "corrected"
  // or the text has no readings.
  claim every at, outcome in result.outcomes {
    every field: Field {
      if outcome.entry(field) is some(own) and own.only_day() is some(day) {
        respects_text(reader, result.export.date_cells(result.export.rows[at], field), day)
      }
    }
  }

  // A date whose source has forms is never settled on a reading that fits none of them, unless a
  // clerk decided it or it's an end that was filled in.
  claim every at, outcome in result.outcomes {
    every field: Field {
      if outcome.entry(field) is some(own)
          and own.only_day() is some(day)
          and not is_lacking(result.export, result.export.rows[at], field) {
        respects_source(reader, result.export.date_cells(result.export.rows[at], field), day)
      }
    }
  }

  // No two of a person's settled dates break a rule that applies to them.
  claim every _, rows in result.export.careers() {
    obeys_rules(result.export, rows, order, result.outcomes)
  }

  // If what's recorded about a person is true, and so are their sources' forms, no true reading of
  // theirs is ruled out and no date of theirs is settled wrongly, whatever mistakes there are in
  // other people's rows.
  claim every truths: [Span] {
    every _, rows in result.export.careers() {
      if is_career_true(reader, result.export, rows, order, truths) {
        is_career_right(reader, result.export, rows, result.outcomes, truths)
      }
    }
  }

  var outcomes = read_rows(export, reader)
  narrow_careers(export, order, edit outcomes)
  fill_ends(export, reader, edit outcomes)
  finish(export, reader, calendar, edit outcomes)
  Conversion { export, outcomes, months: reader.months, calendar }
}

spec fn are_consistent(export: Export, outcomes: [Outcome]) -> Bool {
  outcomes.size == export.rows.size
    and every at, outcome in outcomes { outcome.is_consistent(export, export.rows[at]) }
}

spec fn only_narrow(before: [Outcome], after: [Outcome]) -> Bool {
  after.size == before.size and every at, outcome in after { outcome.narrows(before[at]) }
}

// Says that the text is this day's date in the chosen calendar, written as YYYY-MM-DD.
pub spec fn Conversion.names(self, text: [u8], day: Int) -> Bool {
  match @calendar {
    :gregorian => any date: time.Date {
      time.epoch_day(date) == day and text == time.date_text(date)
    }
    :hijri => any date: lunar.Date {
      @months.gives(date, day)
        and text
          == zero_padded(date.year, 4)
            + "-"
            + zero_padded(date.month, 2)
            + "-"
            + zero_padded(date.day, 2)
    }
  }
}

// Says that the cell has the day of the one reading that remains, and is blank if there isn't one.
pub spec fn Conversion.is_converted(self, cell: [u8], at: Int, field: Field) -> Bool {
  if @outcomes[at].entry(field) is some(own) and own.only_day() is some(day) {
    @names(cell, day)
  } else {
    cell.size == 0
  }
}

pub fn Conversion.converted(self, at: Int, field: Field) -> Text {
  claim @is_converted(result, at, field)

  entry = @outcomes[at].entry(field) else return ""
  if entry.verdict() is :settled(day) { @day_text(day) } else { "" }
}

// Writes a settled day, or a day of leave that was split, in the chosen calendar.
pub fn Conversion.day_text(self, day: Day) -> Text {
  proved require @calendar == :gregorian or @months.covers(day)

  claim @names(result, day)

  match @calendar {
    :gregorian => days.gregorian_text(day)
    :hijri => (@months.date_on(day) else panic("days beyond the table were set aside")).text()
  }
}
