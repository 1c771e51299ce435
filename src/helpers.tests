import time
import ./days { Day }
import ./lunar
import ./readings { Reader, Reading }
import ./sources { Sources }
import ./written

pub fn date(text: Str) -> time.Date { time.Date.parse(text) else panic("{text} is no date") }

pub fn day(text: Str) -> Day { date(text).day_number() }

// A made-up table of these years, in which months have 30 and 29 days by turns and one year in
// three has an extra day. 1 Muharram 1445 is 2023-07-19, and 1 Ramadan 1445 is 2024-03-11.
pub fn table_text(first_year: Int, last_year: Int) -> Text {
  var text = "year,month,start\n", start = day("1979-11-22")
  for year in 1400..=last_year + 1 {
    for month in 1..=12 {
      if first_year <= year <= last_year or (year > last_year and month == 1) {
        text.add("{year},{month},{days.gregorian_text(start)}\n")
      }

      start += if month % 2 == 1 or (month == 12 and year % 3 == 0) { 30 } else { 29 }
    }
  }

  text
}

// Tables of just a few months. By the first, 5/5/12 is in November 1991 if it's Hijri.
pub const months_of_1412 = "year,month,start\n1412,5,1991-11-08\n1412,6,1991-12-08\n"

pub const months_of_1440 =
  "year,month,start\n1440,3,2018-11-09\n1440,4,2018-12-08\n1440,5,2019-01-07\n"

pub const months_of_1445 =
  "year,month,start\n1445,8,2024-02-11\n1445,9,2024-03-11\n1445,10,2024-04-10\n"

pub fn table_of(first_year: Int, last_year: Int) -> lunar.Table {
  lunar.Table.parse(table_text(first_year, last_year))
}

// The table covers late 1979 to 2029, and the window begins 30 years earlier.
pub fn office(short_year_may_lead: Bool = false) -> Reader {
  Reader(table_of(1400, 1450), date("1950-01-01"), date("2027-12-31"), short_year_may_lead)
}

// The same office, with these rows in its file of sources.
pub fn office_with(forms: Str, short_year_may_lead: Bool = false) -> Reader {
  sources = Sources.parse("source,calendar,order,from,to\n{forms}")
  Reader(table_of(1400, 1450), date("1950-01-01"), date("2027-12-31"), short_year_may_lead, sources)
}

pub fn readings_of(text: Str) -> List<Reading> {
  office().readings(written.parse(text) else panic("{text} is no date"), source: "")
}
