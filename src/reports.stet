// The files that a run writes. Each follows the order of the export's rows.
import csv
import ./conversion { Conversion }
import ./export { Field }

pub table Report | file_name: Str {
  records        | "records.csv"
}

// Passes the report's text to `add`, a piece at a time.
pub fn Report.write<E>(self, done: Conversion, add: fn([u8]) fails E) {
  var out = csv.Writer.for_programs(',')
  out.write_row(@headings(done))
  for at in 0..done.outcomes.size {
    for cells in @rows(done, at) { out.write_row(cells) }
    if out.pending_bytes() >= 1 << 16 { add(out.take_text()) }
  }

  add(out.take_text())
}

fn Report.headings(self, done: Conversion) -> List<Text> {
  match self {
    :records => done.export.headings + export.added_columns
  }
}

// Returns what the report says about one row of the export.
fn Report.rows(self, done: Conversion, at: Int) -> List<List<Text>> {
  match self {
    :records => [record(done, at)]
  }
}

fn record(done: Conversion, at: Int) -> List<Text> {
  // A record begins with every cell of the original row, unchanged.
  claim result.size == done.export.rows[at].cells.size + 3
  claim result[..result.size - 3] == done.export.rows[at].cells

  var cells = done.export.rows[at].cells
  cells.push(done.converted(at, :date))
  cells.push(done.converted(at, :end))
  cells.push(if done.outcomes[at].needs_clerk() { "needs clerk" } else { "settled" })
  cells
}
