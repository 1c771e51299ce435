import ./helpers { day }

const headings = "source,calendar,order,from,to,note"

test "a source has a form for each of its rows, however they're typed" {
  sources = Sources.parse("""
    {headings}
     Ledger ,Hijri, DMY ,,2016-09-30,
    payroll,gregorian,ymd,2020-01-01,2020-01-01,
    LEDGER, GREGORIAN,mdy, ٢٠١٦-١٠-٠١ , ,after the change
    """)
  expect sources.listed.size == 2
  expect sources.covering(each("ledger", " LEDGER ", "\u{200f}Ledger\u{a0}")) == Source {
    name: "Ledger",
    row: 2,
    forms: [
      Form { calendar: :hijri, order: :dmy, from: none, to: day("2016-09-30") },
      Form { calendar: :gregorian, order: :mdy, from: day("2016-10-01"), to: none },
    ],
  }
}

test "a source is one source whichever yeh and kaf its forms are typed with" {
  sources = Sources.parse("{headings}\n\u{6a9}\u{6cc}ان,hijri,dmy,,,\nكيان,hijri,mdy,,,")
  expect sources.covering(each("كيان", "\u{6a9}\u{6cc}ان"))?.forms.size == 2
}

test "only * covers a source that's unlisted or blank" {
  other = each("branch", "pay roll", "pay-roll", "", " ", "*")
  text = "source,calendar,order\npayroll,gregorian,ymd\n"
  expect Sources.parse(text).covering(other) is none

  sources = Sources.parse(text + " * ,hijri,dmy")
  expect sources.covering(other)?.row == 3 and sources.covering("payroll")?.row == 2
}

test "a form that makes no sense is refused" {
  no_day = "expected a Gregorian day such as 2016-10-01"
  (row, message) = each(
    (" ,hijri,dmy,,", "expected the name of a source, or *"),
    ("a,,dmy,,", "expected the calendar gregorian or hijri"),
    ("a,H,dmy,,", "expected the calendar gregorian or hijri"),
    ("a,hijri,,,", "expected the order dmy, mdy, ymd or ydm"),
    ("a,hijri,dym,,", "expected the order dmy, mdy, ymd or ydm"),
    ("a,hijri,dmy,01/10/2016,", no_day),
    ("a,hijri,dmy,,2023-02-29", no_day),
    ("a,hijri,dmy,1437-12-29 H,", no_day),
    ("a,hijri,dmy,2016-10-01,2016-09-30", "from is after to"),
  )
  expect Sources.parse("{headings}\nb,hijri,dmy,,,\n{row},") fails sheet.BadSheet {
    row: 3,
    message,
  }
}

test "headings are checked as in the rules" {
  expect Sources.parse("Order;;Source; NOTE ;calendar\ndmy;1;a;2;hijri").listed
    == Sources.parse("source,calendar,order\na,hijri,dmy").listed

  (line, message) = each(
    ("source,calendar", "there is no column called order"),
    ("source,calendar,order,to,To", "two columns are called to"),
    (
      "source,calendar,order,form",
      "the heading form isn't one of source, calendar, order, from, to, note",
    ),
  )
  expect Sources.parse(line) fails sheet.BadSheet { row: 1, message }
}
