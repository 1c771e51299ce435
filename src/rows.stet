// Works out what each row says by itself.
part of conversion

fn read_rows(export: Export, reader: Reader) -> List<Outcome> {
  claim are_consistent(export, result)
  claim every order: [Rule] { are_faithful(reader, export, order, result) }

  export.rows.map(row => read_row(export, row, reader))
}

// Narrows a row's dates by what the row itself says.
fn read_row(export: Export, row: Row, reader: Reader) -> Outcome {
  claim result.is_consistent(export, row)
  claim follows_cells(reader, export, row, result)
  claim every real: Span {
    if is_row_true(reader, export, row, real) {
      is_row_sound(export, row, result, real) and is_right(reader, export, row, result, real)
    }
  }

  var outcome = read_entries(export, row, reader)
  spec as_read = outcome
  if edit outcome.end is some(end) { narrow_period(export, row, edit outcome.date, edit end) }
  prove every real: Span {
    if is_row_true(reader, export, row, real) {
      is_row_sound(export, row, outcome, real) and is_right(reader, export, row, outcome, real)
    }
  } by {
    stays_right(reader, export, row, as_read, outcome, real)
  }

  outcome
}

fn read_entries(export: Export, row: Row, reader: Reader) -> Outcome {
  claim (result.end is not none) == export.is_period(row)
  claim follows_cells(reader, export, row, result)
  claim every real: Span {
    if is_row_true(reader, export, row, real) {
      is_row_sound(export, row, result, real) and is_right(reader, export, row, result, real)
    }
  }

  date = read_entry(export.date_cells(row, :date), reader)
  if not export.is_period(row) { return Outcome { date } }
  Outcome { date, end: read_entry(export.date_cells(row, :end), reader) }
}

fn narrow_period(export: Export, row: Row, edit start: Entry, edit end: Entry) {
  claim start.narrows(old start) and end.narrows(old end)
  claim obeys_duration(export.duration(row), start, end)
  claim every real: Span {
    if is_row_sound(export, row, Outcome { date: old start, end: old end }, real) {
      keeps_day(old start, start, real.first) and keeps_day(old end, end, real.last)
    }
  }

  // A link names its two dates by their positions in a list.
  link = period_link(export, row, 0, 1) else return end.set_aside(:unknown_duration)
  var entries: List<Entry> = [start, end]
  spec before = entries
  evidence.weigh(edit entries, [link])
  prove every real: Span {
    if is_row_sound(export, row, Outcome { date: old start, end: old end }, real) {
      keeps_day(before[0], entries[0], real.first) and keeps_day(before[1], entries[1], real.last)
    }
  } by {
    spec flat: [Int] = [real.first, real.last]
    prove narrowing.keeps_truth(flat, evidence.remaining(before), evidence.remaining(entries))
  }

  // These move the narrowed entries back without copying them.
  swap(edit start, edit entries[link.earlier])
  swap(edit end, edit entries[link.later])
}

// Links a period's start to its end. A duration counts both of those days. This returns none if the
// duration can't be read.
fn period_link(export: Export, row: Row, start: Size, end: Size) -> Link? {
  claim (result is not none) == is_readable(export.duration(row))
  claim if result is some(link) {
    link.earlier == start and link.later == end and is_duration(link, export.duration(row))
  }

  in_order = Link {
    earlier: start,
    later: end,
    at_least: 0,
    at_most: none,
    reason: "the order of start and end (row {row.number})",
  }

  stated = export.duration(row)
  if words.is_blank(stated) { return in_order }

  length = try lengths.parse(stated)
  Link {
    ..in_order,
    at_least: max(length.shortest - 1, 0),
    at_most: length.longest - 1,
    reason: "the duration of {stated.trim()} (row {row.number})",
  }
}

fn read_entry(cells: DateCells, reader: Reader) -> Entry {
  claim is_entry_for(reader, cells, result)

  if words.is_blank(cells.decision) {
    read_text(cells, reader)
  } else {
    read_decision(cells, reader)
  }
}

// Reads a date that no clerk has decided.
fn read_text(cells: DateCells, reader: Reader) -> Entry {
  proved require words.is_blank(cells.decision)

  claim is_entry_for(reader, cells, result)

  if words.is_blank(cells.text) { return Entry.without_readings(:missing) }
  date = written.parse(cells.text) else return Entry.without_readings(:unreadable)
  found = reader.readings(date, cells.source)
  if found.is_empty() and not reader.has_layout(date, cells.source) {
    return Entry.without_readings(:unreadable)
  }

  source = reader.sources.covering(cells.source) else return narrow_by_weekday(found, cells.weekday)
  narrow_by_source(found, date, source, cells.weekday)
}

// Applies the source's forms, and then the weekday to the readings that fit one.
fn narrow_by_source(found: [Reading], date: Written, source: Source, weekday: Str) -> Entry {
  claim every reading: Reading {
    result.remaining.has(reading)
      == (found.has(reading)
        and source.allows(date, reading)
        and entry.may_fall_on(reading, Weekday.parse(weekday)))
  }

  claim result.remaining.size > 0 or result.fault is not none
  claim every reading in found { result.lists(reading) }

  fitting = found.filter(reading => source.fits(date, reading))
  var own = if fitting.is_empty() and not found.is_empty() {
    Entry.without_readings(:fits_no_form)
  } else {
    narrow_by_weekday(fitting, weekday)
  }

  own.add_ruled_out(found.filter(reading => not source.fits(date, reading)), :source(source.name))
  own
}

fn narrow_by_weekday(found: [Reading], recorded: Str) -> Entry {
  claim every reading: Reading {
    result.remaining.has(reading)
      == (found.has(reading) and entry.may_fall_on(reading, Weekday.parse(recorded)))
  }

  claim result.remaining.size > 0 or result.fault is not none
  claim every reading in found { result.lists(reading) }

  weekday = Weekday.parse(recorded)
  var own = Entry(found, weekday)
  if weekday is none and not words.is_blank(recorded) { own.set_aside(:unknown_weekday) }
  own
}
