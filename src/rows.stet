// Works out what each row says by itself.
part of conversion

// Narrows a row's dates by what the row itself says.
fn read_row(export: Export, row: Row, reader: Reader) -> Outcome {
  claim result.is_consistent(export, row)
  claim are_read_from(reader, export, row, result.entries)
  claim every real: Span {
    if is_row_true(reader, export, row, real) {
      is_row_sound(export, row, result.entries, real)
        and is_right(reader, export, row, result.entries, real)
    }
  }

  var entries = read_entries(export, row, reader)
  spec as_read = entries
  if entries.size == 2 { narrow_period(export, row, edit entries) }
  prove every real: Span {
    if is_row_true(reader, export, row, real) {
      is_row_sound(export, row, entries, real) and is_right(reader, export, row, entries, real)
    }
  } by {
    stays_right(reader, export, row, as_read, entries, real)
  }

  Outcome { entries }
}

fn read_entries(export: Export, row: Row, reader: Reader) -> List<Entry> {
  claim result.size == if export.is_period(row) { 2 } else { 1 }
  claim are_read_from(reader, export, row, result)
  claim every real: Span {
    if is_row_true(reader, export, row, real) {
      is_row_sound(export, row, result, real) and is_right(reader, export, row, result, real)
    }
  }

  date = read_entry(export.date_cells(row, :date), reader)
  if export.is_period(row) {
    [date, read_entry(export.date_cells(row, :end), reader)]
  } else {
    [date]
  }
}

fn narrow_period(export: Export, row: Row, edit entries: List<Entry>) {
  proved require entries.size == 2

  claim entries.size == 2 and every index, own in entries { own.narrows((old entries)[index]) }
  claim obeys_duration(export.duration(row), entries)
  claim every real: Span {
    if is_row_sound(export, row, old entries, real) { keeps_days(old entries, entries, real) }
  }

  link = period_link(export, row, 0, 1) else return entries[1].set_aside(:unknown_duration)
  evidence.weigh(edit entries, [link])
  prove every real: Span {
    if is_row_sound(export, row, old entries, real) { keeps_days(old entries, entries, real) }
  } by {
    spec flat: [Int] = [real.first, real.last]
    prove narrowing.keeps_truth(flat, evidence.remaining(old entries), evidence.remaining(entries))
  }
}

// Links a period's start to its end. A duration counts both of those days. This returns none if the
// duration can't be read.
fn period_link(export: Export, row: Row, start: Size, end: Size) -> Link? {
  claim (result is not none) == is_readable(export.duration(row))
  claim if result is some(link) {
    link.earlier == start and link.later == end and is_duration(link, export.duration(row))
  }

  in_order = Link {
    earlier: start,
    later: end,
    at_least: 0,
    at_most: none,
    reason: "the order of start and end (row {row.number})",
  }

  stated = export.duration(row)
  if words.is_blank(stated) { return in_order }

  length = try lengths.parse(stated)
  Link {
    ..in_order,
    at_least: max(length.shortest - 1, 0),
    at_most: length.longest - 1,
    reason: "the duration of {stated.trim()} (row {row.number})",
  }
}

fn read_entry(cells: DateCells, reader: Reader) -> Entry {
  claim every reading: Reading {
    result.remaining.has(reading) == fits_cells(reader, cells, reading)
  }

  claim result.remaining.size > 0 or result.fault is not none

  // Whatever the decision is, it hides no day that the text can mean.
  claim lists_text(reader, cells, result)

  if words.is_blank(cells.decision) {
    (date, found) = text_readings(cells, reader) catch doubt {
      return Entry.without_readings(doubt)
    }

    source =
      reader.sources.covering(cells.source) else return narrow_by_weekday(found, cells.weekday)
    return narrow_by_source(found, date, source, cells.weekday)
  }

  meant = text_readings(cells, reader).1 catch _ { [] }
  decided = reader.decision(cells.decision) else return refuse_decision(meant, :bad_decision)
  is_accepted = meant.is_empty()
    or meant.any(reading => reading.is_same_day(decided))
    or written.is_corrected(cells.decision)
  prove is_accepted == may_be_decided(reader, cells, decided)
  if not is_accepted { return refuse_decision(meant, :not_a_reading) }

  // A clerk's decision takes the place of the text, and isn't checked against the source. The other
  // evidence still has to agree with it.
  var own = narrow_by_weekday([decided], cells.weekday)
  own.add_ruled_out(meant.filter(reading => not reading.is_same_day(decided)), :decision)
  own
}

// Returns the entry for a text that has these readings, and a decision that's none of them.
fn refuse_decision(meant: [Reading], fault: Doubt) -> Entry {
  claim result.remaining.is_empty() and result.fault is not none
  claim every reading in meant { result.lists(reading) }

  var own = Entry.without_readings(fault)
  own.add_ruled_out(meant, :decision)
  own
}

fn text_readings(cells: DateCells, reader: Reader) -> (Written, List<Reading>) {
  claim every reading: Reading {
    (succeeds and result.1.has(reading)) == is_reading_of(reader, cells, reading)
  }

  claim if succeeds { written.parse(cells.text) == result.0 }

  if words.is_blank(cells.text) { fail Doubt.missing }
  date = written.parse(cells.text) else fail Doubt.unreadable
  found = reader.readings(date, cells.source)
  if found.is_empty() and not reader.has_layout(date, cells.source) { fail Doubt.unreadable }
  (date, found)
}

// Applies the source's forms, and then the weekday to the readings that fit one.
fn narrow_by_source(found: [Reading], date: Written, source: Source, weekday: Str) -> Entry {
  claim every reading: Reading {
    result.remaining.has(reading)
      == (found.has(reading)
        and source.allows(date, reading)
        and entry.may_fall_on(reading, Weekday.parse(weekday)))
  }

  claim result.remaining.size > 0 or result.fault is not none
  claim every reading in found { result.lists(reading) }

  fitting = found.filter(reading => source.fits(date, reading))
  var own = if fitting.is_empty() and not found.is_empty() {
    Entry.without_readings(:fits_no_form)
  } else {
    narrow_by_weekday(fitting, weekday)
  }

  own.add_ruled_out(found.filter(reading => not source.fits(date, reading)), :source(source.name))
  own
}

fn narrow_by_weekday(found: [Reading], recorded: Str) -> Entry {
  claim every reading: Reading {
    result.remaining.has(reading)
      == (found.has(reading) and entry.may_fall_on(reading, Weekday.parse(recorded)))
  }

  claim result.remaining.size > 0 or result.fault is not none
  claim every reading in found { result.lists(reading) }

  weekday = Weekday.parse(recorded)
  var own = Entry(found, weekday)
  if weekday is none and not words.is_blank(recorded) { own.set_aside(:unknown_weekday) }
  own
}
