// Fills in the ends that nobody wrote, from their starts and durations.
part of conversion

// Says that the end is settled just if it can be counted from a start that's certain. A date that
// the calendar can't name is never settled, but is as certain as it was.
spec fn is_filled_in(
  reader: Reader,
  export: Export,
  row: Row,
  calendar: Calendar,
  entries: [Entry],
) -> Bool {
  if entries.size != 2 { return false }
  (start, end) = (entries[0], entries[1])
  (if end.only_day() is some(last) {
    start.remaining.size == 1
      and start.remaining[0].place is :on(first)
      and (start.fault is none or not is_convertible(first, reader.months, calendar))
      and is_counted_end(reader, export, row, first, last)
  })
    and every last: Day {
      if start.only_day() is some(first)
          and is_counted_end(reader, export, row, first, last)
          and is_convertible(last, reader.months, calendar) {
        end.only_day() == last
      }
    }
}

// Says that nothing has changed but an end that was lacking.
spec fn only_fills(
  reader: Reader,
  export: Export,
  row: Row,
  before: [Entry],
  after: [Entry],
) -> Bool {
  if lacks_end(export, row) {
    before.size == 2
      and is_filled_in(reader, export, row, :gregorian, after)
      and after[0] == before[0]
  } else {
    after == before
  }
}

// This comes after all the narrowing, so that such an end is no evidence about any other date.
fn fill_ends(export: Export, reader: Reader, edit outcomes: List<Outcome>) {
  proved require are_consistent(export, outcomes)

  claim are_consistent(export, outcomes)
  claim every at in 0..outcomes.size {
    settled_date(outcomes, at) == settled_date(old outcomes, at)
  }

  claim every at, outcome in outcomes {
    only_fills(reader, export, export.rows[at], (old outcomes)[at].entries, outcome.entries)
  }

  for at, row in export.rows {
    invariant are_consistent(export, outcomes)
    invariant every done in 0..at {
      only_fills(
        reader,
        export,
        export.rows[done],
        (old outcomes)[done].entries,
        outcomes[done].entries,
      )
    }

    invariant every rest in at..outcomes.size { outcomes[rest] == (old outcomes)[rest] }

    if not export.has_end_to_fill(row) { continue }
    edit entries = outcomes[at].entries
    entries[1] = filled_end(export, row, reader, entries[0])
  }
}

fn filled_end(export: Export, row: Row, reader: Reader, start: Entry) -> Entry {
  claim is_filled_in(reader, export, row, :gregorian, [start, result])
  claim obeys_duration(export.duration(row), [start, result])

  length = lengths.parse(export.duration(row)) else return Entry.without_readings(:unknown_duration)
  count = length.shortest
  if count == 0 or count != length.longest { return Entry.without_readings(:no_exact_end) }
  :settled(first) = start.verdict() else return Entry.without_readings(:awaiting_start)
  last = first + count - 1
  if last > reader.window.last { return Entry.without_readings(:end_too_late) }
  narrow_by_weekday([Reading.gregorian(last)], export.date_cells(row, :end).weekday)
}

// The rest is only for the proof.

spec fn follows_cells(
  reader: Reader,
  export: Export,
  row: Row,
  calendar: Calendar,
  entries: [Entry],
) -> Bool {
  (if lacks_end(export, row) { is_filled_in(reader, export, row, calendar, entries) })
    and every index, own in entries {
      cells = cells_of(export, row, index)
      lists_text(reader, cells, own)
        and (if own.only_day() is some(day) { respects_text(reader, cells, day) })
        and (is_filled(export, row, index)
          or ((every reading in own.remaining { fits_cells(reader, cells, reading) })
            and if own.only_day() is some(day) { respects_source(reader, cells, day) }))
    }
}

proof fn stays_with_cells(
  reader: Reader,
  export: Export,
  row: Row,
  calendar: Calendar,
  as_read: [Entry],
  narrowed: [Entry],
  filled: [Entry],
  finished: [Entry],
) {
  require row.cells.size == export.headings.size and are_read_from(reader, export, row, as_read)
  require narrowed.size == as_read.size
    and every index, own in narrowed { own.narrows(as_read[index]) }
  require only_fills(reader, export, row, narrowed, filled)
  require keeps_convertible(filled, finished, reader.months, calendar)
  require every index, own in finished { own.narrows(filled[index]) }

  claim follows_cells(reader, export, row, calendar, finished)

  prove every index, own in finished {
    if not is_filled(export, row, index) and own.only_day() is some(day) {
      respects_text(reader, cells_of(export, row, index), day)
        and respects_source(reader, cells_of(export, row, index), day)
    }
  } by {
    stays_with_text(reader, cells_of(export, row, index), own)
  }
}

proof fn fills_rightly(
  reader: Reader,
  export: Export,
  row: Row,
  before: [Entry],
  after: [Entry],
  real: Span,
) {
  require is_row_sound(export, row, before, real) and is_right(reader, export, row, before, real)
  require only_fills(reader, export, row, before, after)

  claim is_right(reader, export, row, after, real)
}
