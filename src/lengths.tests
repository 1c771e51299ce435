import time
import ./helpers { day, table_of }

test "each unit has its Arabic names" {
  expect parse("3 {each("يوم", "يوماً", "أيام")}") == parse("3 days")
  expect parse("3 {each("أسبوع", "أسبوعاً", "أسابيع")}") == parse("3 weeks")
  expect parse("3 {each("شهر", "شهراً", "أشهر", "شهور")}") == parse("3 months")
  expect parse("3 {each("سنة", "سنه", "سنوات", "عام", "عاماً", "أعوام")}") == parse("3 years")
}

expect parse("6 months") == Length { shortest: 173, longest: 187 }

// Bounds that were too tight would rule out true readings.
test "a real span of months or years is within the bounds, in either calendar" {
  (stated, count) = each(
    ("1 month", 1),
    ("2 months", 2),
    ("7 months", 7),
    ("30 months", 30),
    ("1 year", 12),
    ("4 years", 48),
    ("40 years", 480),
  )
  length = parse(stated) else panic("that's a length")
  var spans = List<Int>()
  for today in day("1999-01-01")..day("2003-01-01") {
    later = time.Date.from_day_number(today).plus_months(count) else panic("that's a date")
    spans.push(later.day_number() - today)
  }

  starts = table_of(1400, 1450).starts
  for at in 0..48 { spans.push(starts[at + count] - starts[at]) }

  // A period may be written as ending on its anniversary, which adds a day.
  expect spans.all(span => length.shortest <= span and span + 1 <= length.longest)
}
