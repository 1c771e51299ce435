// Reads a date that a clerk has decided.
part of conversion

// A clerk's decision takes the place of the text, and isn't checked against the source. The other
// evidence still has to agree with it.
fn read_decision(cells: DateCells, reader: Reader) -> Entry {
  proved require not words.is_blank(cells.decision)

  claim is_entry_for(reader, cells, result)

  meant = text_readings(cells, reader)
  decided = reader.decision(cells.decision) else return refuse_decision(meant, :bad_decision)
  is_accepted = meant.is_empty()
    or meant.any(reading => reading.is_same_day(decided))
    or written.is_corrected(cells.decision)
  prove if meant.size > 0 { is_reading_of(reader, cells, meant[0]) }
  prove is_accepted == may_be_decided(reader, cells, decided)
  if not is_accepted { return refuse_decision(meant, :not_a_reading) }

  var own = narrow_by_weekday([decided], cells.weekday)
  own.add_ruled_out(meant.filter(reading => not reading.is_same_day(decided)), :decision)
  own
}

// Returns the entry for a text that has these readings, and a decision that's none of them.
fn refuse_decision(meant: [Reading], fault: Doubt) -> Entry {
  claim result.remaining.is_empty() and result.fault is not none
  claim every reading in meant { result.lists(reading) }

  var own = Entry.without_readings(fault)
  own.add_ruled_out(meant, :decision)
  own
}

// Why a text has no readings doesn't matter here, since the decision answers that doubt.
fn text_readings(cells: DateCells, reader: Reader) -> List<Reading> {
  claim every reading: Reading { result.has(reading) == is_reading_of(reader, cells, reading) }

  if words.is_blank(cells.text) { return [] }
  date = written.parse(cells.text) else return []
  reader.readings(date, cells.source)
}
