// What it means for dates to agree with what the export says. Only claims use this module.
import ./conversion { Outcome }
import ./days { Day }
import ./entry { Entry }
import ./events { Event }
import ./export { DateCells, Export, Field }
import ./lengths
import ./narrowing { Link }
import ./readings { Reader, Reading }
import ./rules { Rule }
import ./sheet { Row }
import ./weekdays { Weekday }
import ./words
import ./written

pub spec fn is_reading_of(reader: Reader, cells: DateCells, reading: Reading) -> Bool {
  not words.is_blank(cells.text)
    and written.parse(cells.text) is some(date)
    and reader.may_mean(date, cells.source, reading)
}

// Says that the entry lists each day that the text can mean.
pub spec fn lists_text(reader: Reader, cells: DateCells, own: Entry) -> Bool {
  every reading: Reading {
    if is_reading_of(reader, cells, reading) { own.lists(reading) }
  }
}

// Says that the text can mean this day, or has no readings, or was overruled on purpose.
pub spec fn respects_text(reader: Reader, cells: DateCells, day: Day) -> Bool {
  written.is_corrected(cells.decision)
    or (every reading: Reading { not is_reading_of(reader, cells, reading) })
    or any reading: Reading {
      is_reading_of(reader, cells, reading) and reading.place == :on(day)
    }
}

// Says that the reading fits one of the forms of the cells' source, if that has any.
pub spec fn fits_source(reader: Reader, cells: DateCells, reading: Reading) -> Bool {
  if reader.sources.covering(cells.source) is some(source) {
    written.parse(cells.text) is some(date) and source.allows(date, reading)
  }
}

// Says that the text has a reading on this day that fits its source, or that a clerk decided it.
pub spec fn respects_source(reader: Reader, cells: DateCells, day: Day) -> Bool {
  not words.is_blank(cells.decision) or any reading: Reading {
    is_reading_of(reader, cells, reading)
      and fits_source(reader, cells, reading)
      and reading.place == :on(day)
  }
}

// Says that the cells could mean this reading. A clerk's decision takes the place of the text, and
// of its source.
pub spec fn could_mean(reader: Reader, cells: DateCells, reading: Reading) -> Bool {
  if words.is_blank(cells.decision) {
    is_reading_of(reader, cells, reading) and fits_source(reader, cells, reading)
  } else {
    reader.is_decided(cells.decision, reading) and may_be_decided(reader, cells, reading)
  }
}

// Says that a clerk may choose this reading: it's one of the text's or the same day as one, or the
// text has none, or the clerk overrules it.
pub spec fn may_be_decided(reader: Reader, cells: DateCells, decided: Reading) -> Bool {
  written.is_corrected(cells.decision)
    or (every reading: Reading { not is_reading_of(reader, cells, reading) })
    or any reading: Reading {
      is_reading_of(reader, cells, reading) and reading.is_same_day(decided)
    }
}

// Says that the cells could mean this reading, and that it doesn't go against their weekday.
pub spec fn fits_cells(reader: Reader, cells: DateCells, reading: Reading) -> Bool {
  opaque

  claim if result and reading.place is :on(day) {
    respects_text(reader, cells, day) and respects_source(reader, cells, day)
  }

  could_mean(reader, cells, reading) and entry.may_fall_on(reading, Weekday.parse(cells.weekday))
}

// Says that the entry has just the readings that fit its cells, or else a fault, and that it hides
// no day that the text can mean.
pub spec fn is_entry_for(reader: Reader, cells: DateCells, own: Entry) -> Bool {
  (every reading: Reading {
    own.remaining.has(reading) == fits_cells(reader, cells, reading)
  })
    and (own.remaining.size > 0 or own.fault is not none)
    and lists_text(reader, cells, own)
}

// Says that each of a row's entries lists all its text's days, and has only readings of its own
// cells, unless it's an end that was lacking.
pub spec fn follows_cells(reader: Reader, export: Export, row: Row, outcome: Outcome) -> Bool {
  every field: Field {
    if outcome.entry(field) is some(own) {
      cells = export.date_cells(row, field)
      lists_text(reader, cells, own)
        and (is_lacking(export, row, field)
          or every reading in own.remaining { fits_cells(reader, cells, reading) })
    }
  }
}

// Says that ends are being filled in, and that this row has a duration, but no end that was written
// or decided.
pub spec fn lacks_end(export: Export, row: Row) -> Bool {
  end = export.date_cells(row, :end)
  export.fills_ends
    and not words.is_blank(export.duration(row))
    and words.is_blank(end.text)
    and words.is_blank(end.decision)
}

// Says that this field is such an end.
pub spec fn is_lacking(export: Export, row: Row, field: Field) -> Bool {
  field == :end and lacks_end(export, row)
}

// Says that the row's duration is an exact number of days, that counting them from `first` ends on
// `last`, and that neither the range nor the end's weekday speaks against that.
pub spec fn is_counted_end(
  reader: Reader,
  export: Export,
  row: Row,
  first: Day,
  last: Day,
) -> Bool {
  weekday = export.date_cells(row, :end).weekday
  lengths.parse(export.duration(row)) is some(length)
    and length.shortest == last - first + 1
    and length.longest == last - first + 1
    and first <= last <= reader.window.last
    and if Weekday.parse(weekday) is some(recorded) {
      Weekday.on(last) == recorded
    } else {
      words.is_blank(weekday)
    }
}

// Says that a period from `first` to `last` is in order, and lasts as long as is stated.
pub spec fn fits_duration(stated: Str, first: Int, last: Int) -> Bool {
  first <= last
    and (words.is_blank(stated)
      or (lengths.parse(stated) is some(length)
        and length.shortest <= last - first + 1 <= length.longest))
}

pub spec fn obeys_duration(stated: Str, start: Entry, end: Entry) -> Bool {
  (is_readable(stated) or end.fault is not none)
    and if start.only_day() is some(first) and end.only_day() is some(last) {
      fits_duration(stated, first, last)
    }
}

pub spec fn is_readable(stated: Str) -> Bool {
  words.is_blank(stated) or lengths.parse(stated) is not none
}

// Says that the link allows just the periods that fit the stated duration.
pub spec fn is_duration(link: Link, stated: Str) -> Bool {
  every first: Int {
    every last: Int {
      link.allows(first, last) == fits_duration(stated, first, last)
    }
  }
}

// `dates` has the entry for the date of each event in one person's career.
pub spec fn obeys_rule(rule: Rule, career: [Event], dates: [Entry]) -> Bool {
  every first, earlier in dates {
    every second, later in dates {
      if rule.orders(career, first, second)
          and earlier.only_day() is some(a)
          and later.only_day() is some(b) {
        rule.allows(career, a, b)
      }
    }
  }
}

// Says that no two settled dates in these rows, which are one person's, break a rule of order.
pub spec fn obeys_rules(export: Export, rows: [Int], order: [Rule], outcomes: [Outcome]) -> Bool {
  career = export.events(rows)
  every rule in order {
    every first, earlier in rows {
      every second, later in rows {
        if rule.orders(career, first, second)
            and settled_date(outcomes, earlier) is some(a)
            and settled_date(outcomes, later) is some(b) {
          rule.allows(career, a, b)
        }
      }
    }
  }
}

pub spec fn settled_date(outcomes: [Outcome], at: Int) -> Day? {
  (try outcomes.get(at)).date.only_day()
}
