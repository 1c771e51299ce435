// The files that a run writes. Each follows the order of the export's rows.
import csv
import ./conversion { Conversion }
import ./days
import ./entry { Entry }
import ./export { Field }
import ./leave { Piece }
import ./readings { Reading }
import ./sheet { Row }
import ./weekdays { Weekday }

pub table Report | file_name: Str | is_for_people: Bool {
  records        | "records.csv"  | false
  leave          | "leave.csv"    | false
  readings       | "readings.csv" | true
  clerk          | "clerk.csv"    | true
}

// Passes the report's text to `add`, a piece at a time.
pub fn Report.write<E>(self, done: Conversion, add: fn([u8]) fails E) {
  var out = if @is_for_people {
    csv.Writer.for_people(',', entry_formats)
  } else {
    csv.Writer.for_programs(',')
  }

  if @is_for_people { add("\u{feff}") }  // Without this mark, a spreadsheet garbles Arabic.
  out.write_row(@headings(done))
  for at in 0..done.outcomes.size {
    for cells in @rows(done, at) { out.write_row(cells) }
    if out.pending_bytes() >= 1 << 16 { add(out.take_text()) }
  }

  add(out.take_text())
}

fn Report.headings(self, done: Conversion) -> List<Text> {
  match self {
    :records => done.export.headings + export.added_columns
    :leave => [
      "row", "person", "event", "original_date", "original_end", "first", "last", "days",
      "in_ramadan",
    ]
    :readings => entry_headings + ["reading", "gregorian", "weekday", "status", "reason"]
    :clerk => entry_headings + ["problem", "readings"]
  }
}

// Returns what the report says about one row of the export.
fn Report.rows(self, done: Conversion, at: Int) -> List<List<Text>> {
  match self {
    :records => [record(done, at)]
    :leave => leave_rows(done, at)
    :readings => reading_rows(done, at)
    :clerk => clerk_rows(done, at)
  }
}

fn record(done: Conversion, at: Int) -> List<Text> {
  // A record begins with every cell of the original row, unchanged.
  claim result.size == done.export.rows[at].cells.size + 3
  claim result[..result.size - 3] == done.export.rows[at].cells
  claim result.size == Report.records.headings(done).size

  // Each converted date is that of the one reading that remains, or else is blank.
  claim done.is_converted(result[result.size - 3], at, :date)
  claim done.is_converted(result[result.size - 2], at, :end)

  // A record that's marked as settled has no date left blank.
  claim if result[result.size - 1] == "settled" {
    result[result.size - 3] != ""
      and if done.outcomes[at].end is not none { result[result.size - 2] != "" }
  }

  // With the claim on `clerk_rows`, this says that a record is either settled or on the list.
  claim (result[result.size - 1] == "settled") == not done.outcomes[at].needs_clerk()

  var cells = done.export.rows[at].cells
  cells.push(done.converted(at, :date))
  cells.push(done.converted(at, :end))
  cells.push(if done.outcomes[at].needs_clerk() { "needs clerk" } else { "settled" })
  cells
}

spec fn shows_piece(done: Conversion, cells: [Text], piece: Piece) -> Bool {
  cells.size == 9
    and done.names(cells[5], piece.first)
    and done.names(cells[6], piece.last)
    and cells[7] == signed_decimal(piece.last - piece.first + 1)
    and if piece.is_ramadan { cells[8] == "yes" } else { cells[8] == "no" }
}

fn leave_rows(done: Conversion, at: Int) -> List<List<Text>> {
  // Every settled record of leave has pieces, and no other record has.
  claim (result.size > 0)
    == (done.export.is_leave(done.export.rows[at]) and not done.outcomes[at].needs_clerk())
  claim every cells in result { cells[0] == signed_decimal(done.export.rows[at].number) }

  // The rows are the pieces of the very days that the record is converted to.
  claim if result.size > 0 {
    outcome = done.outcomes[at]
    outcome.date.only_day() is some(first)
      and outcome.end is some(end)
      and end.only_day() is some(last)
      and outcome.leave is :split(pieces)
      and leave.is_split(done.months, pieces, first, last)
      and result.size == pieces.size
      and every index, piece in pieces { shows_piece(done, result[index], piece) }
  }

  :split(pieces) = done.outcomes[at].leave else return []
  pieces.map(piece => piece_cells(done, done.export.rows[at], piece))
}

fn piece_cells(done: Conversion, row: Row, piece: Piece) -> List<Text> {
  proved require done.months.covers(piece.first) and done.months.covers(piece.last)

  claim shows_piece(done, result, piece) and result[0] == signed_decimal(row.number)

  [
    "{row.number}",
    done.export.person(row),
    done.export.event(row),
    done.export.date_cells(row, :date).text,
    done.export.date_cells(row, :end).text,
    done.day_text(piece.first),
    done.day_text(piece.last),
    "{piece.days()}",
    if piece.is_ramadan { "yes" } else { "no" },
  ]
}

// The reports for people begin with these columns. A spreadsheet mustn't be allowed to take the
// original text for a date, since it would pick one reading and show that instead.
const entry_headings: List<Text> = ["row", "person", "event", "field", "original"]
const entry_formats: List<csv.ColumnFormat> = [:general, :words, :words, :general, :codes]

fn entry_cells(done: Conversion, at: Int, field: Field) -> List<Text> {
  row = done.export.rows[at]
  original = done.export.date_cells(row, field).text
  ["{row.number}", done.export.person(row), done.export.event(row), field.name, original]
}

spec fn count_readings(entry: Entry?) -> Int {
  if entry is some(own) { own.remaining.size + own.ruled_out.size } else { 0 }
}

fn reading_rows(done: Conversion, at: Int) -> List<List<Text>> {
  // There's a line for each reading, whether it remains or was ruled out.
  claim result.size
    == count_readings(done.outcomes[at].date) + count_readings(done.outcomes[at].end)

  var rows = List<List<Text>>()
  for field in Field.all {
    entry = done.outcomes[at].entry(field) else continue
    about = entry_cells(done, at, field)
    origin = origin_of(done, at, field)
    status = if entry.verdict() is :settled(_) { "settled" } else { "possible" }
    for reading in entry.remaining { rows.push(about + reading_cells(reading, status, origin)) }
    for out in entry.ruled_out {
      rows.push(about + reading_cells(out.reading, "ruled out", out.cause.text()))
    }
  }

  rows
}

// Says where a reading came from, if nobody wrote it.
fn origin_of(done: Conversion, at: Int, field: Field) -> Text {
  row = done.export.rows[at]
  if field != :end or not done.export.has_end_to_fill(row) { return "" }
  "it's filled in from the start and the duration of {done.export.duration(row).trim()}"
}

fn reading_cells(reading: Reading, status: Str, take reason: Text) -> List<Text> {
  match reading.place {
    :on(day) => [reading.text(), days.gregorian_text(day), Weekday.on(day).title, status, reason]
    :beyond_table(_) => [reading.text(), "beyond the table", "", status, reason]
  }
}

fn clerk_rows(done: Conversion, at: Int) -> List<List<Text>> {
  // A record that isn't finished is always on the clerk's list.
  claim result.is_empty() == not done.outcomes[at].needs_clerk()

  var rows = List<List<Text>>()
  for field in Field.all {
    entry = done.outcomes[at].entry(field) else continue
    :doubtful(doubt) = entry.verdict() else continue
    choices = entry.offer(doubt).map(reading => describe(reading)).join("; ")
    rows.push(entry_cells(done, at, field) + [doubt.text(), choices])
  }

  if done.outcomes[at].leave is :beyond_table {
    problem = "the leave can't be split, since the table of months doesn't cover all of it"
    rows.push(entry_cells(done, at, :date) + [problem, ""])
  }

  rows
}

fn describe(reading: Reading) -> Text {
  :on(day) = reading.place else return "{reading.text()} (beyond the table)"
  match reading.calendar {
    :gregorian => "{reading.text()} ({Weekday.on(day).title})"
    :hijri => "{reading.text()} ({Weekday.on(day).title} {days.gregorian_text(day)})"
  }
}
