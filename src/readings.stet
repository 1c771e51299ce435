// Lists everything that a written date could mean.
import time
import ./days { Span }
import ./lunar { Place }
import ./written { Calendar, Number, Written }

pub data Reading { calendar: Calendar, year: Int, month: Int, day: Int, place: Place }

pub fn Reading.text(self) -> Text {
  "{@year.zero_pad(4)}-{@month.zero_pad(2)}-{@day.zero_pad(2)} {@calendar.mark}"
}

// Says that the reading is on the day that the table gives, if it's Hijri and has a day at all.
pub spec fn Reading.follows(self, months: lunar.Table) -> Bool {
  if @calendar == :hijri and @place is :on(day) {
    lunar.Date.of(@year, @month, @day) is some(date) and months.gives(date, day)
  }
}

// Returns none if the calendar has no such date.
pub fn Reading.of(
  months: lunar.Table,
  calendar: Calendar,
  year: Int,
  month: Int,
  day: Int,
) -> Reading? {
  claim if result is some(reading) { reading.follows(months) }

  place: Place = match calendar {
    :gregorian => :on((try time.Date.of(year, month, day)).day_number())
    :hijri => try months.place(try lunar.Date.of(year, month, day))
  }

  Reading { calendar, year, month, day, place }
}

// What's known of all the dates in an export.
pub type Reader {
  pub readonly months: lunar.Table,
  window: Span,  // Every date is within this.
  short_year_may_lead: Bool,
  gregorian_years: Span,  // These only save trying centuries that are far from the window.
  hijri_years: Span?,
}

pub fn Reader.new(
  take months: lunar.Table,
  from: time.Date,
  to: time.Date,
  short_year_may_lead: Bool = false,
) -> Reader {
  require from <= to

  window = Span { first: from.day_number(), last: to.day_number() }
  hijri_years = months.years_that_may_touch(window)
  gregorian_years = Span { first: from.year, last: to.year }
  Reader { months, window, short_year_may_lead, gregorian_years, hijri_years }
}

// Lists each real date that the numbers could stand for, unless it's surely outside the window.
pub fn Reader.readings(self, date: Written) -> List<Reading> {
  claim every reading in result { reading.follows(@months) }

  var found = List<Reading>()
  for calendar in Calendar.all {
    if date.calendar is some(marked) and marked != calendar { continue }
    for layout in layouts(date, @short_year_may_lead) {
      for year in @years(calendar, layout.year) {
        reading =
          Reading.of(@months, calendar, year, layout.month.value, layout.day.value) else continue
        if reading.place.span().overlaps(@window) { found.push_unique(reading) }
      }
    }
  }

  found
}

// Reads a clerk's decision, which is written as `Reading.text` writes it and so has one meaning.
pub fn Reader.decision(self, text: Str) -> Reading? {
  claim if result is some(reading) { reading.follows(@months) }

  date = try written.parse(text)
  if date.first.digits != 4 { return none }
  reading = try Reading.of(
    @months,
    try date.calendar,
    date.first.value,
    date.second.value,
    date.third.value,
  )
  if reading.place.span().overlaps(@window) { reading } else { none }
}

// A choice of which number is the year, which the month and which the day.
data Layout { year: Number, month: Number, day: Number }

fn layouts(date: Written, short_year_may_lead: Bool) -> List<Layout> {
  var all: List<Layout> = [
    Layout { day: date.first, month: date.second, year: date.third },
    Layout { month: date.first, day: date.second, year: date.third },
  ]
  if date.first.digits == 4 or short_year_may_lead {
    all.push(Layout { year: date.first, month: date.second, day: date.third })
    all.push(Layout { year: date.first, day: date.second, month: date.third })
  }

  all.filter(
    layout => layout.year.digits is 2 | 4 and layout.month.digits <= 2 and layout.day.digits <= 2
  )
}

fn Reader.years(self, calendar: Calendar, year: Number) -> List<Int> {
  if year.digits == 4 { return [year.value] }
  years = match calendar {
    :gregorian => @gregorian_years
    :hijri => @hijri_years else return []
  }

  var matching = List<Int>()
  for century in years.first / 100..=years.last / 100 { matching.push(century * 100 + year.value) }
  matching
}
