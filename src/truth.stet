// What it means for an export to be true, and for a conversion to keep its true readings. Only
// claims use this module. In it, a row's `truth` has the days on which it really began and ended.
import ./agreement { fits_cells, fits_duration, is_readable }
import ./conversion { Outcome }
import ./days { Span }
import ./entry { Entry }
import ./export { Export, Field }
import ./narrowing { may_be_on }
import ./readings { Reader, Reading }
import ./rules { Rule }
import ./sheet { Row }

spec fn day_of(truth: Span, field: Field) -> Int {
  match field {
    :date => truth.first
    :end => truth.last
  }
}

spec fn is_duration_true(export: Export, row: Row, truth: Span) -> Bool {
  if is_readable(export.duration(row)) {
    fits_duration(export.duration(row), truth.first, truth.last)
  }
}

// Says that the row's dates, weekdays and duration are true, and that its source kept to its forms,
// apart from dates that make no sense by those.
pub spec fn is_row_true(reader: Reader, export: Export, row: Row, truth: Span) -> Bool {
  is_duration_true(export, row, truth) and every field: Field {
    cells = export.date_cells(row, field)
    (every reading: Reading { not fits_cells(reader, cells, reading) }) or any reading: Reading {
      fits_cells(reader, cells, reading) and may_be_on(reading, day_of(truth, field))
    }
  }
}

// Says that the events in these rows, which are one person's, really did follow the rules.
pub spec fn are_rules_true(export: Export, rows: [Int], order: [Rule], truths: [Span]) -> Bool {
  career = export.events(rows)
  every rule in order {
    every first, earlier in rows {
      every second, later in rows {
        if rule.orders(career, first, second) {
          0 <= earlier < truths.size
            and 0 <= later < truths.size
            and rule.allows(career, truths[earlier].first, truths[later].first)
        }
      }
    }
  }
}

pub spec fn is_career_true(
  reader: Reader,
  export: Export,
  rows: [Int],
  order: [Rule],
  truths: [Span],
) -> Bool {
  truths.size == export.rows.size
    and export.are_positions(rows)
    and are_rules_true(export, rows, order, truths)
    and every at in rows { is_row_true(reader, export, export.rows[at], truths[at]) }
}

// Says that each entry still has its true reading, and is settled on no other day.
pub spec fn is_right(
  reader: Reader,
  export: Export,
  row: Row,
  outcome: Outcome,
  truth: Span,
) -> Bool {
  every field: Field {
    if outcome.entry(field) is some(own) {
      day = day_of(truth, field)
      (if own.only_day() is some(settled) { settled == day }) and every reading: Reading {
        if fits_cells(reader, export.date_cells(row, field), reading) and may_be_on(reading, day) {
          own.remaining.has(reading)
        }
      }
    }
  }
}

pub spec fn is_career_right(
  reader: Reader,
  export: Export,
  rows: [Int],
  outcomes: [Outcome],
  truths: [Span],
) -> Bool {
  outcomes.size == export.rows.size
    and truths.size == export.rows.size
    and export.are_positions(rows)
    and every at in rows {
      is_right(reader, export, export.rows[at], outcomes[at], truths[at])
    }
}

// The rest is only for the proof.

// Says that the entry won't mislead the dates that are linked to it.
pub spec fn is_entry_sound(own: Entry, day: Int) -> Bool {
  own.fault is not none or any reading in own.remaining { may_be_on(reading, day) }
}

pub spec fn is_row_sound(export: Export, row: Row, outcome: Outcome, truth: Span) -> Bool {
  is_duration_true(export, row, truth)
    and is_entry_sound(outcome.date, truth.first)
    and if outcome.end is some(end) { is_entry_sound(end, truth.last) }
}

pub spec fn is_career_sound(
  export: Export,
  rows: [Int],
  order: [Rule],
  outcomes: [Outcome],
  truths: [Span],
) -> Bool {
  truths.size == export.rows.size
    and outcomes.size == export.rows.size
    and export.are_positions(rows)
    and are_rules_true(export, rows, order, truths)
    and every at in rows {
      is_row_sound(export, export.rows[at], outcomes[at], truths[at])
    }
}

pub spec fn keeps_day(before: Entry, after: Entry, day: Int) -> Bool {
  every reading in before.remaining {
    if may_be_on(reading, day) { after.remaining.has(reading) }
  }
}

pub spec fn keeps_days(before: Outcome, after: Outcome, truth: Span) -> Bool {
  keeps_day(before.date, after.date, truth.first)
    and if before.end is some(earlier) {
      after.end is some(end) and keeps_day(earlier, end, truth.last)
    }
}

// Says that nobody whose outcomes were sound has lost a true reading.
pub spec fn keep_true_days(
  export: Export,
  order: [Rule],
  before: [Outcome],
  after: [Outcome],
) -> Bool {
  after.size == before.size and every truths: [Span] {
    every _, rows in export.careers() {
      if is_career_sound(export, rows, order, before, truths) {
        every at in rows { keeps_days(before[at], after[at], truths[at]) }
      }
    }
  }
}

pub proof fn stays_right(
  reader: Reader,
  export: Export,
  row: Row,
  before: Outcome,
  after: Outcome,
  truth: Span,
) {
  require is_row_sound(export, row, before, truth) and is_right(reader, export, row, before, truth)
  require keeps_days(before, after, truth) and after.narrows(before)

  claim is_row_sound(export, row, after, truth) and is_right(reader, export, row, after, truth)
}
