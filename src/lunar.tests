import ./helpers { day, months_of_1445, table_of }

test "dates are converted both ways by the table" {
  months = Table.parse(months_of_1445)
  expect months.place(Date { year: 1445, month: 9, day: 30 }) == :on(day("2024-04-09"))
  expect months.place(Date { year: 1445, month: 8, day: 30 }) is none
  expect months.date_on(day("2024-03-10")) == Date { year: 1445, month: 8, day: 29 }
  expect months.date_on(day("2024-02-10")) is none
  expect months.date_on(day("2024-04-10")) is none
}

test "the last row only closes the table" {
  expect Table.parse(months_of_1445).place(Date { year: 1445, month: 10, day: 1 })
    is some(:beyond_table(_))
}

test "the bounds on a date beyond the table hold the day that a longer table gives" {
  (short, long) = (table_of(1420, 1421), table_of(1400, 1450))
  for today in day("1980-01-01")..day("2029-01-01") {
    date = long.date_on(today) else panic("the long table covers it")
    expect long.place(date) == :on(today)
    expect short.place(date) is some(place) and place.span().first <= today <= place.span().last
  }
}

test "the tests' own table is as its comment says" {
  expect table_of(1445, 1445).place(Date { year: 1445, month: 9, day: 1 }) == :on(day("2024-03-11"))
}

test "a table with a slip in it is refused" {
  (right, wrong, message) = each(
    ("1445,9,", "1445,10,", "this isn't the month after the one above it"),
    ("1445,9,", "1445,8,", "this isn't the month after the one above it"),
    ("1445,9,", "1445,13,", "expected a Hijri year, and a month from 1 to 12"),
    ("2024-03-11", "11/03/2024", "expected a start such as 2024-03-11"),
    ("2024-03-11", "2024-03-10", "the month above would have 28 days, and not 29 or 30"),
    ("2024-03-11", "2024-03-13", "the month above would have 31 days, and not 29 or 30"),
  )
  expect Table.parse(months_of_1445.replace(right, wrong)) fails sheet.BadSheet { row: 3, message }
}

expect Table.parse("year,month,start\n1445,8,2024-02-11\n") fails sheet.BadSheet { row: 1, .. }
