// Takes apart the text of a date, without yet deciding what it means.
import ./words

pub table Calendar | mark: Str {
  gregorian        | "G"
  hijri            | "H"
}

// `digits` tells the year 05, whose century is unknown, from 0005.
pub data Number { value: Int, digits: Int } where digits != 2 or 0 <= value < 100

// `calendar` is none unless the text has a mark that names one.
pub data Written { first: Number, second: Number, third: Number, calendar: Calendar? }

const separators = ascii_set("/\\-., ")

// Reads three numbers, with perhaps a calendar's mark before or after them.
pub fn parse(text: Str) -> Written? {
  plain = words.as_value(text)
  start = try plain.bytes.find_where(byte => byte.is_digit())
  end = 1 + (try plain.bytes.find_last_where(byte => byte.is_digit()))
  mark = (plain[..start] + plain[end..]).replace(".", "").replace(" ", "")
  calendar: Calendar? = if mark.is_empty() { none } else { try calendar_marked(mark) }
  parts = plain[start..end].split_in(separators).filter(part => not part.is_empty())
  [first, second, third] = parts else return none
  Written {
    first: try number(first),
    second: try number(second),
    third: try number(third),
    calendar,
  }
}

const word_breaks = ascii_set(" \t\r\n(),")

// A clerk overrules a date's text by adding the word "corrected" to the decision.
pub fn is_corrected(decision: Str) -> Bool {
  words.as_value(decision).split_in(word_breaks).has("corrected")
}

// Reads the date in a decision, with or without that word.
pub fn parse_decision(decision: Str) -> Written? {
  if not is_corrected(decision) { return parse(decision) }
  plain = words.as_value(decision)
  parse(plain.split_in(word_breaks).filter(word => word != "corrected").join(" "))
}

fn number(text: Str) -> Number? {
  Number { value: try text.parse_digits(10), digits: text.size }
}

table calendar_marked(mark: Str) -> Calendar? {
  "h" or "ah" or "ه"         => :hijri
  "g" or "ad" or "ce" or "م" => :gregorian
  else                       => none
}
