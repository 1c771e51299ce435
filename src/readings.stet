// Lists everything that a written date could mean.
import time
import ./days { Day, Span }
import ./lunar { Place }
import ./sources { Order, Sources }
import ./written { Calendar, Number, Written }

pub data Reading { calendar: Calendar, year: Int, month: Int, day: Int, place: Place }

pub fn Reading.text(self) -> Text {
  "{@year.zero_pad(4)}-{@month.zero_pad(2)}-{@day.zero_pad(2)} {@calendar.mark}"
}

// Beyond the table a reading has no known day, so it's only the same as itself.
pub fn Reading.is_same_day(self, other: Reading) -> Bool {
  self == other or (@place is :on(_) and @place == other.place)
}

// Says that its calendar has the reading's date, and that the reading is placed where that falls.
// By the claim on `Table.place`, a Hijri reading's day is then the one that the table gives.
pub spec fn Reading.is_real(self, months: lunar.Table) -> Bool {
  match @calendar {
    :gregorian => time.Date.of(@year, @month, @day) is some(date)
      and @place is :on(day)
      and day == time.epoch_day(date)
    :hijri => lunar.Date.of(@year, @month, @day) is some(date) and months.place(date) == @place
  }
}

spec fn Reading.is_of(self, calendar: Calendar, year: Int, month: Int, day: Int) -> Bool {
  @calendar == calendar and @year == year and @month == month and @day == day
}

// Returns none if the calendar has no such date.
pub fn Reading.of(
  months: lunar.Table,
  calendar: Calendar,
  year: Int,
  month: Int,
  day: Int,
) -> Reading? {
  claim every reading: Reading {
    (result == reading) == (reading.is_of(calendar, year, month, day) and reading.is_real(months))
  }

  place: Place = match calendar {
    :gregorian => :on((try time.Date.of(year, month, day)).day_number())
    :hijri => try months.place(try lunar.Date.of(year, month, day))
  }

  Reading { calendar, year, month, day, place }
}

pub fn Reading.gregorian(day: Day) -> Reading {
  date = time.Date.from_day_number(day)
  Reading {
    calendar: :gregorian,
    year: date.year,
    month: date.month,
    day: date.day,
    place: :on(day),
  }
}

// What's known of all the dates in an export.
pub type Reader {
  pub readonly months: lunar.Table,
  pub readonly window: Span,  // Every date is within this.
  pub readonly short_year_may_lead: Bool,
  pub readonly sources: Sources,
  gregorian_years: Span,  // These only save trying centuries that are far from the window.
  hijri_years: Span?,
}
  claim every date: time.Date {
    if @window.first <= time.epoch_day(date) <= @window.last {
      @gregorian_years.first <= date.year <= @gregorian_years.last
    }
  }

  claim every date: lunar.Date {
    if @months.may_fall_in(date, @window) {
      @hijri_years is some(years) and years.first <= date.year <= years.last
    }
  }

pub fn Reader.new(
  take months: lunar.Table,
  from: time.Date,
  to: time.Date,
  short_year_may_lead: Bool = false,
  take sources: Sources = Sources(),
) -> Reader {
  require from <= to

  claim result.window.first == time.epoch_day(from) and result.window.last == time.epoch_day(to)
  claim result.months == old months and result.short_year_may_lead == short_year_may_lead
  claim identical(result.sources, old sources)

  window = Span { first: from.day_number(), last: to.day_number() }
  hijri_years = months.years_that_may_touch(window)
  gregorian_years = Span { first: from.year, last: to.year }
  Reader { months, window, short_year_may_lead, sources, gregorian_years, hijri_years }
}

spec fn may_be_year(number: Number, year: Int) -> Bool {
  (number.digits == 4 and year == number.value)
    or (number.digits == 2 and year % 100 == number.value)
}

spec fn may_be_day_and_month(a: Number, b: Number, reading: Reading) -> Bool {
  a.digits <= 2
    and b.digits <= 2
    and ((a.value == reading.day and b.value == reading.month)
      or (a.value == reading.month and b.value == reading.day))
}

// Says that the date's numbers are this reading's, in this order.
pub spec fn Reading.is_written_as(self, date: Written, order: Order) -> Bool {
  (a, b, c) = (date.first, date.second, date.third)
  match order {
    :dmy => is_number(a, @day) and is_number(b, @month) and may_be_year(c, @year)
    :mdy => is_number(a, @month) and is_number(b, @day) and may_be_year(c, @year)
    :ymd => may_be_year(a, @year) and is_number(b, @month) and is_number(c, @day)
    :ydm => may_be_year(a, @year) and is_number(b, @day) and is_number(c, @month)
  }
}

spec fn is_number(number: Number, day_or_month: Int) -> Bool {
  number.digits <= 2 and number.value == day_or_month
}

// Says that the reading is a real date that isn't surely outside the window.
pub spec fn Reader.admits(self, reading: Reading) -> Bool {
  reading.is_real(@months) and reading.place.span().overlaps(@window)
}

// Says that a two-digit year may come first, in a row with this in its `source` column.
fn Reader.lets_short_year_lead(self, source: Str) -> Bool {
  claim result
    == (@short_year_may_lead
      or (@sources.covering(source) is some(own)
        and any form in own.forms { form.order is :ymd | :ydm }))

  @short_year_may_lead
    or (@sources.covering(source) is some(own) and own.forms.any(form => form.order.is_year_first))
}

// Says that someone who meant this reading could have written this date. The source's forms are
// applied later, and here only say whether a two-digit year may come first.
pub spec fn Reader.may_mean(self, date: Written, source: Str, reading: Reading) -> Bool {
  is_year_last =
    may_be_year(date.third, reading.year) and may_be_day_and_month(date.first, date.second, reading)
  is_year_first = (date.first.digits == 4 or @lets_short_year_lead(source))
    and may_be_year(date.first, reading.year)
    and may_be_day_and_month(date.second, date.third, reading)
  @admits(reading)
    and (date.calendar is none or date.calendar == reading.calendar)
    and (is_year_last or is_year_first)
}

// Says that the numbers have the lengths of a year, a month and a day, in an order that's allowed.
pub fn Reader.has_layout(self, date: Written, source: Str) -> Bool {
  not layouts(date, @lets_short_year_lead(source)).is_empty()
}

// Lists each real date that the numbers could stand for, unless it's surely outside the window.
pub fn Reader.readings(self, date: Written, source: Str) -> List<Reading> {
  // No reading is made up, and none is left out.
  claim every reading in result { @may_mean(date, source, reading) }
  claim every reading: Reading {
    if @may_mean(date, source, reading) { result.has(reading) }
  }

  // Nor is one that the source could have written so, whichever of its forms it used.
  claim every reading: Reading {
    if @sources.covering(source) is some(own)
        and own.allows(date, reading)
        and @admits(reading)
        and (date.calendar is none or date.calendar == reading.calendar) {
      result.has(reading)
    }
  }

  // A reading that was listed twice would never be settled.
  claim is_distinct(result)

  var found = List<Reading>()
  choices = layouts(date, @lets_short_year_lead(source))
  if date.calendar != :hijri { @add_readings(:gregorian, choices, edit found) }
  if date.calendar != :gregorian { @add_readings(:hijri, choices, edit found) }
  found
}

fn Reader.add_readings(self, calendar: Calendar, choices: [Layout], edit found: List<Reading>) {
  proved require every layout in choices { layout.year.digits is 2 | 4 }
  proved require is_distinct(found)

  claim is_distinct(found)
  claim every reading: Reading {
    found.has(reading) == ((old found).has(reading) or @gives(calendar, choices, reading))
  }

  for layout in choices {
    invariant is_distinct(found)

    spec before = found
    years = @years(calendar, layout.year)
    for tried, year in years {
      invariant every reading: Reading {
        found.has(reading)
          == (before.has(reading)
            or (@gives(calendar, [layout], reading) and years[..tried].has(reading.year)))
      }

      reading =
        Reading.of(@months, calendar, year, layout.month.value, layout.day.value) else continue
      if reading.place.span().overlaps(@window) { found.push_unique(reading) }
    }
  }
}

spec fn is_distinct(readings: [Reading]) -> Bool {
  every reading in readings { readings.count_of(reading) == 1 }
}

spec fn Reader.gives(self, calendar: Calendar, choices: [Layout], reading: Reading) -> Bool {
  reading.calendar == calendar
    and @admits(reading)
    and any layout in choices { layout.spells(reading) }
}

spec fn Layout.spells(self, reading: Reading) -> Bool {
  may_be_year(@year, reading.year) and @month.value == reading.month and @day.value == reading.day
}

// Says that the text names this reading: its whole year, its month, its day and its calendar.
pub spec fn Reader.is_decided(self, text: Str, reading: Reading) -> Bool {
  written.parse_decision(text) is some(date)
    and date.calendar is some(calendar)
    and date.first.digits == 4
    and reading.is_of(calendar, date.first.value, date.second.value, date.third.value)
    and @admits(reading)
}

// Reads a clerk's decision, which is written as `Reading.text` writes it and so has one meaning.
pub fn Reader.decision(self, text: Str) -> Reading? {
  claim every reading: Reading { (result == reading) == @is_decided(text, reading) }

  date = try written.parse_decision(text)
  if date.first.digits != 4 { return none }
  reading = try Reading.of(
    @months,
    try date.calendar,
    date.first.value,
    date.second.value,
    date.third.value,
  )
  if reading.place.span().overlaps(@window) { reading } else { none }
}

// A choice of which number is the year, which the month and which the day.
data Layout { year: Number, month: Number, day: Number }

fn layouts(date: Written, short_year_may_lead: Bool) -> List<Layout> {
  var all: List<Layout> = [
    Layout { day: date.first, month: date.second, year: date.third },
    Layout { month: date.first, day: date.second, year: date.third },
  ]
  if date.first.digits == 4 or short_year_may_lead {
    all.push(Layout { year: date.first, month: date.second, day: date.third })
    all.push(Layout { year: date.first, day: date.second, month: date.third })
  }

  all.filter(
    layout => layout.year.digits is 2 | 4 and layout.month.digits <= 2 and layout.day.digits <= 2
  )
}

fn Reader.years(self, calendar: Calendar, year: Number) -> List<Int> {
  proved require year.digits is 2 | 4

  claim every whole in result { whole < 0 or may_be_year(year, whole) }
  claim every reading: Reading {
    if reading.calendar == calendar and @admits(reading) and may_be_year(year, reading.year) {
      result.has(reading.year)
    }
  }

  if year.digits == 4 { return [year.value] }
  years = match calendar {
    :gregorian => @gregorian_years
    :hijri => @hijri_years else return []
  }

  var matching = List<Int>()
  for century in years.first / 100..years.last / 100 + 1 {
    invariant every whole in years.first..century * 100 {
      if whole >= 0 and may_be_year(year, whole) { matching.has(whole) }
    }

    matching.push(century * 100 + year.value)
  }

  matching
}
