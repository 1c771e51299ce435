// Fills in the ends that nobody wrote, from their starts and durations.
part of conversion

// Says that the end is settled just if it can be counted from a start that's certain. A date that
// the calendar can't name is never settled, but is as certain as it was.
spec fn is_counted_from_start(
  reader: Reader,
  export: Export,
  row: Row,
  calendar: Calendar,
  outcome: Outcome,
) -> Bool {
  start = outcome.date
  end = outcome.end else return false
  (if end.only_day() is some(last) {
    start.remaining.size == 1
      and start.remaining[0].place is :on(first)
      and (start.fault is none or not is_convertible(first, reader.months, calendar))
      and is_counted_end(reader, export, row, first, last)
  })
    and every last: Day {
      if start.only_day() is some(first)
          and is_counted_end(reader, export, row, first, last)
          and is_convertible(last, reader.months, calendar) {
        end.only_day() == last
      }
    }
}

// Says that nothing has changed but an end that was lacking, which is now settled or at fault.
spec fn only_fills(
  reader: Reader,
  export: Export,
  row: Row,
  before: Outcome,
  after: Outcome,
) -> Bool {
  if lacks_end(export, row) {
    before.end is not none
      and is_counted_from_start(reader, export, row, :gregorian, after)
      and after.date == before.date
      and after.end is some(end)
      and (end.only_day() is not none or end.fault is not none)
  } else {
    after == before
  }
}

// This comes after all the narrowing, so that such an end is no evidence about any other date.
fn fill_ends(export: Export, reader: Reader, edit outcomes: List<Outcome>) {
  proved require are_consistent(export, outcomes)

  claim are_consistent(export, outcomes)
  claim every at in 0..outcomes.size {
    settled_date(outcomes, at) == settled_date(old outcomes, at)
  }

  claim every at, outcome in outcomes {
    only_fills(reader, export, export.rows[at], (old outcomes)[at], outcome)
  }

  claim every order: [Rule] { stay_faithful(reader, export, order, old outcomes, outcomes) } by {
    filling_is_faithful(reader, export, order, old outcomes, outcomes)
  }

  for at, row in export.rows {
    invariant are_consistent(export, outcomes)
    invariant every done in 0..at {
      only_fills(reader, export, export.rows[done], (old outcomes)[done], outcomes[done])
    }

    invariant every rest in at..outcomes.size { outcomes[rest] == (old outcomes)[rest] }

    if not export.has_end_to_fill(row) { continue }
    edit end = outcomes[at].end else panic("a row with a duration is a period")
    end = filled_end(export, row, reader, outcomes[at].date)
  }
}

fn filled_end(export: Export, row: Row, reader: Reader, start: Entry) -> Entry {
  claim is_counted_from_start(reader, export, row, :gregorian, Outcome { date: start, end: result })
  claim obeys_duration(export.duration(row), start, result)
  claim result.only_day() is not none or result.fault is not none

  length = lengths.parse(export.duration(row)) else return Entry.without_readings(:unknown_duration)
  count = length.shortest
  if count == 0 or count != length.longest { return Entry.without_readings(:no_exact_end) }
  :settled(first) = start.verdict() else return Entry.without_readings(:awaiting_start)
  last = first + count - 1
  if last > reader.window.last { return Entry.without_readings(:end_too_late) }
  narrow_by_weekday([Reading.gregorian(last)], export.date_cells(row, :end).weekday)
}
