// Fills in the ends that nobody wrote, from their starts and durations.
part of conversion

// Says that the end is settled just if it can be counted from a start that's certain. A date that
// the calendar can't name is never settled, but is as certain as it was.
spec fn is_counted_from_start(
  reader: Reader,
  export: Export,
  row: Row,
  calendar: Calendar,
  outcome: Outcome,
) -> Bool {
  start = outcome.date
  end = outcome.end else return false
  (if end.only_day() is some(last) {
    start.remaining.size == 1
      and start.remaining[0].place is :on(first)
      and (start.fault is none or not is_convertible(first, reader.months, calendar))
      and is_counted_end(reader, export, row, first, last)
  })
    and every last: Day {
      if start.only_day() is some(first)
          and is_counted_end(reader, export, row, first, last)
          and is_convertible(last, reader.months, calendar) {
        end.only_day() == last
      }
    }
}

// Says that nothing has changed but an end that was lacking.
spec fn only_fills(
  reader: Reader,
  export: Export,
  row: Row,
  before: Outcome,
  after: Outcome,
) -> Bool {
  if lacks_end(export, row) {
    before.end is not none
      and is_counted_from_start(reader, export, row, :gregorian, after)
      and after.date == before.date
  } else {
    after == before
  }
}

// This comes after all the narrowing, so that such an end is no evidence about any other date.
fn fill_ends(export: Export, reader: Reader, edit outcomes: List<Outcome>) {
  proved require are_consistent(export, outcomes)

  claim are_consistent(export, outcomes)
  claim every at in 0..outcomes.size {
    settled_date(outcomes, at) == settled_date(old outcomes, at)
  }

  claim every at, outcome in outcomes {
    only_fills(reader, export, export.rows[at], (old outcomes)[at], outcome)
  }

  for at, row in export.rows {
    invariant are_consistent(export, outcomes)
    invariant every done in 0..at {
      only_fills(reader, export, export.rows[done], (old outcomes)[done], outcomes[done])
    }

    invariant every rest in at..outcomes.size { outcomes[rest] == (old outcomes)[rest] }

    if not export.has_end_to_fill(row) { continue }
    edit end = outcomes[at].end else panic("a row with a duration is a period")
    end = filled_end(export, row, reader, outcomes[at].date)
  }
}

fn filled_end(export: Export, row: Row, reader: Reader, start: Entry) -> Entry {
  claim is_counted_from_start(reader, export, row, :gregorian, Outcome { date: start, end: result })
  claim obeys_duration(export.duration(row), start, result)

  length = lengths.parse(export.duration(row)) else return Entry.without_readings(:unknown_duration)
  count = length.shortest
  if count == 0 or count != length.longest { return Entry.without_readings(:no_exact_end) }
  :settled(first) = start.verdict() else return Entry.without_readings(:awaiting_start)
  last = first + count - 1
  if last > reader.window.last { return Entry.without_readings(:end_too_late) }
  narrow_by_weekday([Reading.gregorian(last)], export.date_cells(row, :end).weekday)
}

// The rest is only for the proof.

spec fn follows_cells(
  reader: Reader,
  export: Export,
  row: Row,
  calendar: Calendar,
  outcome: Outcome,
) -> Bool {
  (if lacks_end(export, row) {
    is_counted_from_start(reader, export, row, calendar, outcome)
  })
    and every field: Field {
      if outcome.entry(field) is some(own) {
        cells = export.date_cells(row, field)
        lists_text(reader, cells, own)
          and (if own.only_day() is some(day) { respects_text(reader, cells, day) })
          and (is_lacking(export, row, field)
            or ((every reading in own.remaining { fits_cells(reader, cells, reading) })
              and if own.only_day() is some(day) { respects_source(reader, cells, day) }))
      }
    }
}

proof fn stays_with_cells(
  reader: Reader,
  export: Export,
  row: Row,
  calendar: Calendar,
  as_read: Outcome,
  narrowed: Outcome,
  filled: Outcome,
  finished: Outcome,
) {
  require row.cells.size == export.headings.size and are_read_from(reader, export, row, as_read)
  require narrowed.narrows(as_read)
  require only_fills(reader, export, row, narrowed, filled)
  require keeps_convertible(filled, finished, reader.months, calendar)
  require finished.narrows(filled)

  claim follows_cells(reader, export, row, calendar, finished)

  prove every field: Field {
    if finished.entry(field) is some(own)
        and not is_lacking(export, row, field)
        and own.only_day() is some(day) {
      respects_text(reader, export.date_cells(row, field), day)
        and respects_source(reader, export.date_cells(row, field), day)
    }
  } by {
    if finished.entry(field) is some(own) {
      stays_with_text(reader, export.date_cells(row, field), own)
    }
  }
}

proof fn fills_rightly(
  reader: Reader,
  export: Export,
  row: Row,
  before: Outcome,
  after: Outcome,
  real: Span,
) {
  require is_row_sound(export, row, before, real) and is_right(reader, export, row, before, real)
  require only_fills(reader, export, row, before, after)

  claim is_right(reader, export, row, after, real)
}
