// Works out what each row of the export comes to.
import ./days
import ./entry { Entry }
import ./export { DateCells, Export, Field }
import ./readings { Reader }
import ./weekdays { Weekday }
import ./words
import ./written

// `entries` has the row's date, and then its end if it has one.
pub data Outcome { entries: List<Entry> }

pub fn Outcome.needs_clerk(self) -> Bool { @entries.any(entry => entry.verdict() is :doubtful(_)) }

// There's an outcome for each of the export's rows.
pub data Conversion { export: Export, outcomes: List<Outcome> }

pub fn convert(take export: Export, reader: Reader) -> Conversion {
  outcomes = export.rows.map(row => Outcome {
    entries: export.fields(row).map(field => read_entry(export.date_cells(row, field), reader)),
  })

  Conversion { export, outcomes }
}

fn read_entry(cells: DateCells, reader: Reader) -> Entry {
  if words.is_blank(cells.text) { return Entry.without_readings(:missing) }
  date = written.parse(cells.text) else return Entry.without_readings(:unreadable)
  weekday = Weekday.parse(cells.weekday)
  var entry = Entry(reader.readings(date), weekday)
  if weekday is none and not words.is_blank(cells.weekday) { entry.set_aside(:unknown_weekday) }
  entry
}

// This is blank unless the date is settled.
pub fn Conversion.converted(self, at: Int, field: Field) -> Text {
  entry = @outcomes[at].entries.get(Int(field)) else return ""
  if entry.verdict() is :settled(day) { days.gregorian_text(day) } else { "" }
}
