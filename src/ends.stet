// Fills in the ends that nobody wrote, from their starts and durations.
part of conversion

// This comes after all the narrowing, so that such an end is no evidence about any other date.
fn fill_ends(export: Export, reader: Reader, edit outcomes: List<Outcome>) {
  for at, row in export.rows {
    if not export.has_end_to_fill(row) { continue }
    edit entries = outcomes[at].entries
    entries[1] = filled_end(export, row, reader, entries[0])
  }
}

fn filled_end(export: Export, row: Row, reader: Reader, start: Entry) -> Entry {
  length = lengths.parse(export.duration(row)) else return Entry.without_readings(:unknown_duration)
  count = length.shortest
  if count == 0 or count != length.longest { return Entry.without_readings(:no_exact_end) }
  :settled(first) = start.verdict() else return Entry.without_readings(:awaiting_start)
  last = first + count - 1
  if last > reader.window.last { return Entry.without_readings(:end_too_late) }
  narrow_by_weekday([Reading.gregorian(last)], export.date_cells(row, :end).weekday)
}
