import ./helpers { date, day, office, office_with, readings_of, table_of }

fn Reader.list(self, text: Str, source: Str = "") -> Text {
  parsed = written.parse(text) else return "unreadable"
  @readings(parsed, source).map(reading => reading.text()).join(", ")
}

test "both calendars and both orders are tried" {
  reader = office()
  expect reader.list("05/03/12") == "2012-03-05 G, 2012-05-03 G, 1412-03-05 H, 1412-05-03 H"
  expect reader.list("5.5.12") == "2012-05-05 G, 1412-05-05 H"
  expect reader.list("31-01-12") == "2012-01-31 G"
  expect reader.list("1/25/35") == "1435-01-25 H"
  expect reader.list("2019-03-04") == "2019-03-04 G, 2019-04-03 G"
}

test "a mark names the calendar" {
  reader = office()
  expect reader.list(each("25/1/12 H", "A.H. 25/1/12", "١٤١٢/٠١/٢٥هـ")) == "1412-01-25 H"
  expect reader.list(each("25/1/12G", "25 / 1 / 12 AD", "25/1/12 C.E.", "٢٥/١/١٢ م"))
    == "2012-01-25 G"
}

test "a two-digit year may be in any century of the window" {
  reader = Reader(table_of(1400, 1450), date("1900-01-01"), date("2027-12-31"))
  expect reader.list("25/01/25") == "1925-01-25 G, 2025-01-25 G, 1325-01-25 H, 1425-01-25 H"
}

test "the window includes its first and last days, and no others" {
  reader = Reader(table_of(1445, 1445), date("2024-04-04"), date("2024-04-04"))
  expect reader.list("4/4/24") == "2024-04-04 G" and reader.list("25/9/45") == "1445-09-25 H"
  expect reader.list(each("3/4/24", "5/4/24", "24/9/45", "26/9/45")) == ""
}

test "a window that's before the Hijri calendar began has only Gregorian readings" {
  reader = Reader(table_of(1445, 1445), date("0100-01-01"), date("0199-12-31"))
  expect reader.list("25/1/12") == "0112-01-25 G"
}

test "a two-digit year comes first only on request" {
  expect office().list("35/01/25") == ""
  expect office(short_year_may_lead: true).list("35/01/25") == "1435-01-25 H"
}

test "a form that puts the year first is like --year-first, for its own source alone" {
  (order, text) = (each("ymd", "ydm"), each("35/01/25", "05/03/12", "5/3/2012"))
  reader =
    office_with("a,gregorian,dmy,,\na,gregorian,{order},,1960-01-01\nb,hijri,dmy,,\nb,hijri,mdy,,")
  expect reader.list(text, "a") == office(short_year_may_lead: true).list(text)
  expect reader.list(text, each("b", "c", "")) == office().list(text)
}

test "a Hijri reading that the table doesn't reach is still a reading" {
  found = readings_of("25/01/85")
  expect found[0].place == :on(day("1985-01-25"))
  expect found[1].text() == "1385-01-25 H" and found[1].place is :beyond_table(_)
}

test "impossible dates have no reading" {
  expect office().list(each("31/02/12", "30/02/1412", "13/13/12", "0/1/12", "1/1/412", "1/1/2030"))
    == ""
}

test "other text is unreadable" {
  text = each("", "soon", "1/2", "1/2/3/4", "1/2/12?", "c. 1/2/12", "H 1/2/12 G", "1 May 2012")
  expect office().list(text) == "unreadable"
}

test "however a day is written, it's among the readings" {
  (calendar, is_short, day_leads) = (each(Calendar.all), each(true, false), each(true, false))
  reader = Reader(table_of(1400, 1450), date("1999-12-30"), date("2001-01-02"))
  for today in day("1999-12-30")..=day("2001-01-02") {
    solar = time.Date.from_day_number(today)
    hijri = reader.months.date_on(today) else panic("the table covers the window")
    (year, month, number): (Int, Int, Int) = match calendar {
      :gregorian => (solar.year, solar.month, solar.day)
      :hijri => (hijri.year, hijri.month, hijri.day)
    }

    year_text = if is_short { (year % 100).zero_pad(2) } else { "{year}" }
    text = if day_leads { "{number}/{month}/{year_text}" } else { "{month}/{number}/{year_text}" }
    found = reader.readings(written.parse(text) else panic("that's a date"), source: "")
    expect found.count(reading => reading.place == :on(today)) == 1
  }
}
