// Lengths of time as people state them, such as "30", "30 days" or "2 years".
import ./words

// The fewest and the most days that a length could be, in either calendar.
pub data Length { shortest: Int, longest: Int }

// No two dates are more days apart than this, since a year has at most four digits.
type Count = Int where 0 <= it <= 3_660_000

type Unit = days | weeks | months | years

table unit_named(name: Str) -> Unit? {
  "" or "day" or "days" or "يوم" or "يوما" or "ايام" => :days
  "week" or "weeks" or "اسبوع" or "اسبوعا" or "اسابيع" => :weeks
  "month" or "months" or "شهر" or "شهرا" or "اشهر" or "شهور" => :months
  "year" or "years" or "سنة" or "سنه" or "سنوات" or "عام" or "عاما" or "اعوام" => :years
  else => none
}

pub fn parse(text: Str) -> Length? {
  plain = words.as_value(text)
  digits = plain.bytes.find_where(byte => not byte.is_digit()) else plain.size
  count = try Count.of(try plain[..digits].parse_digits(10))

  // Months and years may be lunar or solar, and one month may be a February. They get an extra day
  // because such a period is often written as ending on its anniversary.
  match try unit_named(plain[digits..].trim()) {
    :days => Length { shortest: count, longest: count }
    :weeks => Length { shortest: 7 * count, longest: 7 * count }
    :months => Length { shortest: max(29 * count - 1, 0), longest: 31 * count + 1 }
    :years => Length { shortest: 353 * count, longest: 366 * count + 1 }
  }
}

test "days and weeks are exact" {
  expect parse(each("14", " 14 Days", "2 weeks", "١٤ يوماً")) == Length { shortest: 14, longest: 14 }
}

expect parse("1 month") == Length { shortest: 28, longest: 32 }
expect parse("٣ سنوات") == Length { shortest: 1059, longest: 1099 }

test "anything else is refused" {
  expect parse(each("", "days", "-3", "1.5 days", "10 working days", "99999999999999999")) is none
}
