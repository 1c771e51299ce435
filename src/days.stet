// A day, whichever calendar names it, is a count from the start of 1970.
import time

pub type Day = time.DayNumber

// The days from `first` to `last`, including both.
pub data Span { first: Int, last: Int } where first <= last

pub fn Span.overlaps(self, other: Span) -> Bool { @first <= other.last and other.first <= @last }

// A date that rules out the readings beyond it. An earlier one is surely Hijri, and would rule out
// the wrong ones.
pub type Limit = time.Date
  where it.year >= 1600, "must be a Gregorian day, in the year 1600 or later"

pub fn gregorian_text(day: Day) -> Text { "{time.Date.from_day_number(day)}" }

pub fn parse_gregorian(text: Str) -> Day? { (try time.Date.parse(text)).day_number() }

expect parse_gregorian("1970-01-02") == 1
expect parse_gregorian("2023-02-29") is none
expect gregorian_text(-1) == "1969-12-31"
