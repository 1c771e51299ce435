// The Hijri calendar, as the office's table gives it. No formula for the moon is used anywhere.
import ./days { Day, Span }
import ./sheet
import ./words

pub type Year = Int where 1 <= it <= 9999
pub type Month = Int where 1 <= it <= 12
pub type DayOfMonth = Int where 1 <= it <= 30

pub data Date { year: Year, month: Month, day: DayOfMonth }

pub fn Date.of(year: Int, month: Int, day: Int) -> Date? {
  Date { year: try Year.of(year), month: try Month.of(month), day: try DayOfMonth.of(day) }
}

pub fn Date.text(self) -> Text {
  "{@year.zero_pad(4)}-{@month.zero_pad(2)}-{@day.zero_pad(2)}"
}

// Counts months from the start of year 0, so that consecutive months have consecutive numbers.
type MonthNumber = Int where 12 <= it < 120_000

fn Date.month_number(self) -> MonthNumber { @year * 12 + @month - 1 }

// `starts[n]` is the first day of the month whose number is `first_month + n`. The last start only
// says where the month before it ends.
pub type Table { pub readonly first_month: MonthNumber, pub readonly starts: List<Day> }
  claim @starts.size >= 2 and @first_month + @starts.size <= 120_000
  claim every at in 1..@starts.size { 29 <= @starts[at] - @starts[at - 1] <= 30 }

  // A year without its century would put the other centuries' dates out of reach, and so rule out
  // true readings.
  claim @first_month / 12 >= 1000

// Reads a CSV file with the columns year, month and start.
pub fn Table.parse(text: Str) -> Table {
  file = sheet.parse(text, "year")
  (year, month, start) = (file.column("year"), file.column("month"), file.column("start"))
  var first_month: MonthNumber = 12, starts = List<Day>()
  for row in file.rows {
    number = parse_month(row.cell(year), row.cell(month))
      else fail row.problem("expected a Hijri year, and a month from 1 to 12")
    if number / 12 < 1000 { fail row.problem("expected the year in full, such as 1445") }
    day = days.parse_gregorian(words.as_value(row.cell(start)))
      else fail row.problem("expected a start such as 2024-03-11")
    if starts.last() is some(previous) {
      if number != first_month + starts.size {
        fail row.problem("this isn't the month after the one above it")
      }

      length = day - previous
      if not (29 <= length <= 30) {
        fail row.problem("the month above would have {length} days, and not 29 or 30")
      }
    } else {
      first_month = number
    }

    starts.push(day)
  }

  if starts.size < 2 { fail file.problem("expected at least two months") }

  Table { first_month, starts }
}

fn parse_month(year: Str, month: Str) -> MonthNumber? {
  year_number = try words.as_value(year).parse_digits(10)
  month_number = try words.as_value(month).parse_digits(10)
  (try Date.of(year_number, month_number, 1)).month_number()
}

pub spec fn Table.covers(self, day: Int) -> Bool { @starts[0] <= day < @starts[@starts.size - 1] }

// Says that the table has the date's month, and puts the date on this day of it.
pub spec fn Table.gives(self, date: Date, day: Int) -> Bool {
  at = date.year * 12 + date.month - 1 - @first_month
  0 <= at < @starts.size - 1 and day == @starts[at] + date.day - 1 and day < @starts[at + 1]
}

// Where a date falls. Beyond the table a date is never converted. But months have 29 or 30 days, so
// it has to lie within certain bounds, and those can be enough to rule it out.
pub type Place = on(Day) | beyond_table(Span)

pub fn Place.span(self) -> Span {
  match self {
    :on(day) => Span { first: day, last: day }
    :beyond_table(span) => span
  }
}

// Says that this table has all of the other's months, and perhaps more on either side.
pub spec fn Table.extends(self, other: Table) -> Bool {
  skipped = other.first_month - @first_month
  0 <= skipped <= @starts.size - other.starts.size
    and every at in 0..other.starts.size { @starts[skipped + at] == other.starts[at] }
}

// Returns none for the 30th of a month to which the table gives 29 days.
pub fn Table.place(self, date: Date) -> Place? {
  claim every day: Day {
    (result is some(:on(found)) and found == day) == @gives(date, day)
  }

  // However the office's table goes on, the day that it gives is within the bounds.
  claim every longer: Table {
    every day: Day {
      if longer.extends(self) and longer.gives(date, day) {
        result is some(place) and place.span().first <= day <= place.span().last
      }
    }
  }

  at = date.month_number() - @first_month
  last = @starts.size - 1
  offset = date.day - 1
  if at < 0 {
    base = @starts[0] + offset
    return :beyond_table(Span { first: base + 30 * at, last: base + 29 * at })
  }

  if at >= last {
    base = @starts[last] + offset
    return :beyond_table(Span { first: base + 29 * (at - last), last: base + 30 * (at - last) })
  }

  day = @starts[at] + offset
  if day < @starts[at + 1] { :on(day) } else { none }
}

// Returns none for a day that the table doesn't cover.
pub fn Table.date_on(self, day: Day) -> Date? {
  claim if result is some(date) { @gives(date, day) } else { not @covers(day) }

  next = @starts.partition_point(start => start <= day)
  if next == 0 or next == @starts.size { return none }
  number = @first_month + next - 1
  Date { year: number / 12, month: number % 12 + 1, day: day - @starts[next - 1] + 1 }
}

pub spec fn Table.may_fall_in(self, date: Date, window: Span) -> Bool {
  @place(date) is some(place) and place.span().overlaps(window)
}

// Returns the first and last years of which some day may be in the window.
pub fn Table.years_that_may_touch(self, window: Span) -> Span? {
  claim every date: Date {
    if @may_fall_in(date, window) {
      result is some(years) and years.first <= date.year <= years.last
    }
  }

  var years: Span? = none
  for year in 1..10_000 {
    invariant every date: Date {
      if date.year < year and @may_fall_in(date, window) {
        years is some(found) and found.first <= date.year <= found.last
      }
    }

    opening = @first_day(year, 1)
    closing = @first_day(year, 12)
    if Span { first: opening.first, last: closing.last + 29 }.overlaps(window) {
      years = Span { first: years?.first else year, last: year }
    }
  }

  years
}

fn Table.first_day(self, year: Year, month: Month) -> Span {
  (@place(Date { year, month, day: 1 }) else panic("every month has a first day")).span()
}
