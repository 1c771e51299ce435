// The forms in which each of the export's sources writes its dates.
import time
import ./days { Day }
import ./narrowing { may_be_on }
import ./readings { Reading }
import ./sheet { Row }
import ./words
import ./written { Calendar, Written }

pub table Order | is_year_first: Bool {
  dmy           | false
  mdy           | false
  ymd           | true
  ydm           | true
}

// A source wrote the days from `from` to `to`, including both, in this calendar and order.
pub data Form { calendar: Calendar, order: Order, from: Day?, to: Day? }
  where are_in_order(from, to)

fn are_in_order(from: Day?, to: Day?) -> Bool {
  if from is some(first) and to is some(last) { first <= last } else { true }
}

spec fn Form.includes(self, day: Int) -> Bool {
  (if @from is some(first) { first <= day }) and if @to is some(last) { day <= last }
}

// Says that someone who kept to this form, and meant this reading, could have written this date.
spec fn Form.allows(self, date: Written, reading: Reading) -> Bool {
  reading.calendar == @calendar
    and reading.is_written_as(date, @order)
    and any day: Int { may_be_on(reading, day) and @includes(day) }
}

// Beyond the table only bounds are known, so this asks whether any day within them would do.
fn Form.fits(self, date: Written, reading: Reading) -> Bool {
  claim result == @allows(date, reading)

  (year, month, day) = match @order {
    :dmy => (date.third, date.second, date.first)
    :mdy => (date.third, date.first, date.second)
    :ymd => (date.first, date.second, date.third)
    :ydm => (date.first, date.third, date.second)
  }

  span = reading.place.span()
  if @from is some(first) and span.last < first { return false }
  if @to is some(last) and span.first > last { return false }
  spec shared_day: Int = if @from is some(first) { max(first, span.first) } else { span.first }
  prove may_be_on(reading, shared_day) and @includes(shared_day)
  reading.calendar == @calendar
    and year.digits is 2 | 4
    and year.value == (if year.digits == 2 { reading.year % 100 } else { reading.year })
    and (month.digits <= 2 and month.value == reading.month)
    and (day.digits <= 2 and day.value == reading.day)
}

// `name` is as it was typed in `row`, which has the source's first form.
pub data Source { name: Text, row: Int, forms: List<Form> = [] }

pub fn Source.is_for_all_others(self) -> Bool { words.as_value(@name) == all_others }

pub spec fn Source.allows(self, date: Written, reading: Reading) -> Bool {
  any form in @forms { form.allows(date, reading) }
}

pub fn Source.fits(self, date: Written, reading: Reading) -> Bool {
  claim result == @allows(date, reading)

  @forms.any(form => form.fits(date, reading))
}

// The keys are the names as `words.as_source` has them.
pub type Sources { pub readonly listed: Map<Text, Source> = Map() }

const all_others = "*"

// Without a file of sources, none is listed.
pub fn Sources.new() -> Sources { Sources {} }

// Reads a CSV file with the columns source, calendar and order, and perhaps from, to and note.
pub fn Sources.parse(text: Str) -> Sources {
  file = sheet.parse(text, "source")
  file.allow_only(["source", "calendar", "order", "from", "to", "note"])
  (source, calendar, order) = (file.column("source"), file.column("calendar"), file.column("order"))
  (from, to) = (file.find_column("from"), file.find_column("to"))
  var listed = Map<Text, Source>()
  for row in file.rows {
    key = words.as_source(row.cell(source))
    if key.is_empty() {
      fail row.problem("expected the name of a source, or {all_others}")
    }

    its_calendar = Calendar.from_name(words.as_value(row.cell(calendar)))
      else fail row.problem("expected the calendar gregorian or hijri")
    its_order = Order.from_name(words.as_value(row.cell(order)))
      else fail row.problem("expected the order dmy, mdy, ymd or ydm")
    (first, last) = (limit_in(row, from, "from"), limit_in(row, to, "to"))
    if not are_in_order(first, last) { fail row.problem("from is after to") }
    form = Form { calendar: its_calendar, order: its_order, from: first, to: last }
    named = Source { name: row.cell(source).trim(), row: row.number }
    listed.get_or_insert(key, named).forms.push(form)
  }

  Sources { listed }
}

fn limit_in(row: Row, column: Int?, heading: Str) -> Day? {
  if words.is_blank(row.cell(column)) { return none }
  date = time.Date.parse(words.as_value(row.cell(column)))
    else fail row.problem("expected a Gregorian day such as 2016-10-01")
  limit = days.Limit.of(date)
    else fail row.problem("{heading} must be a Gregorian day, in the year 1600 or later")
  limit.day_number()
}

// Returns the source whose forms apply to a row with this in its `source` column.
pub fn Sources.covering(self, name: Str) -> read Source? {
  if @listed.is_empty() { return none }
  @listed.get(words.as_source(name)) else @listed.get(all_others)
}
