// Counts how well each source's forms fit the export, since a wrong form would settle many dates
// wrongly.
import ./export { Export, Field }
import ./readings { Reader }
import ./sources { Source }
import ./written

// `dates` counts the dates and ends whose text has readings, and `misfits` those of them that have
// none that fits. Decisions make no difference to either.
pub data Tally { source: Source, rows: Int = 0, dates: Int = 0, misfits: Int = 0 }

// A few dates may be strays, but ten or more that are over one in twenty point to a wrong form.
pub fn Tally.has_too_many_misfits(self) -> Bool { @misfits >= 10 and @misfits * 20 > @dates }

// Returns a tally for each source, in the order in which they're listed.
pub fn count(export: Export, reader: Reader) -> List<Tally> {
  var tallies = Map.of(reader.sources.listed.values(), source => (source.row, Tally { source }))
  for row in export.rows {
    source = reader.sources.covering(export.source(row)) else continue
    edit tally = tallies.get(source.row) else panic("every source has a tally")
    tally.rows += 1
    for field in Field.all {
      cells = export.date_cells(row, field)
      date = written.parse(cells.text) else continue
      found = reader.readings(date, cells.source)
      if found.is_empty() { continue }
      tally.dates += 1
      if not found.any(reading => source.fits(date, reading)) { tally.misfits += 1 }
    }
  }

  tallies.values()
}
