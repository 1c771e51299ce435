// Evens out the ways in which people type the same thing, in English and in Arabic. The results
// are only for comparing and parsing.
//
// The more that's ignored, the likelier it is that two different things are taken for one. So each
// kind of cell has its own function, which ignores all that those above it do, and a little more:
//
//   as_id        a person's id                     outer spaces, invisible marks, kinds of digit
//   as_value     a number, a date or a keyword     case, vowel marks, the tatweel, an alef's hamza
//   as_source    a source's name                   whether yeh and kaf are Persian
//   as_name      an event, a weekday or a heading  joined shapes, and what's between the words
//   as_stand_in  an id that may be nobody's        all but letters and digits
import unicode

// Returns the text with ASCII digits and plain spaces. Two ids that a reader could tell apart, such
// as "a12" and "A12", may be two people's, so they stay different.
pub fn as_id(text: Str) -> Text {
  if text.is_ascii() { return text.trim() }

  var plain = ""
  for letter in text.chars {
    match letter {
      _ if unicode.is_default_ignorable(letter) => {}  // such as the right-to-left mark
      _ if letter.is_space() => plain.push(' ')
      _ if unicode.digit_value(letter) is some(digit) => plain.add_int(digit)
      else => plain.push_char(letter)
    }
  }

  plain.trim()
}

// Returns the text in lower case, and without the marks that don't change a word's meaning.
pub fn as_value(text: Str) -> Text {
  if text.is_ascii() { return text.trim().lower_ascii() }

  var plain = ""
  for letter in unicode.name_key(as_id(text)).chars {
    match letter {
      // The tatweel, which only stretches a word, and the optional vowel marks.
      '\u{640}' | '\u{64b}'..='\u{652}' => {}
      'أ' | 'إ' | 'آ' => plain.push_char('ا')
      else => plain.push_char(letter)
    }
  }

  plain.trim()
}

pub fn is_blank(text: Str) -> Bool { as_value(text).is_empty() }

// Puts Arabic's yeh and kaf for Persian's, which look the same in a word.
pub fn as_source(name: Str) -> Text {
  plain = as_value(name)
  if name.is_ascii() { plain } else { plain.replace("\u{6cc}", "ي").replace("\u{6a9}", "ك") }
}

// Puts one space between words, so that "Sick_Leave" is the same as "sick leave".
pub fn as_name(name: Str) -> Text {
  unshaped(name).replace("_", " ").replace("-", " ").words().list().join(" ")
}

// Returns just the letters and digits, so that "N/A" is "na".
pub fn as_stand_in(text: Str) -> Text {
  var kept = ""
  for letter in text.chars {
    if unicode.is_letter(letter) or unicode.is_digit(letter) { kept.push_char(letter) }
  }

  unshaped(kept)
}

// Older systems store a letter for each joined shape of an Arabic one, which this puts back. It
// isn't for numbers, since it would also make a digit of a footnote's mark.
fn unshaped(name: Str) -> Text { as_source(unicode.nfkc(name)) }

// The last letter of many Arabic words, ة, is often typed without its dots, as ه. So the words that
// the program knows are listed with ه, and compared with this. Two names that are the office's own
// still differ if only one has the dots.
pub fn undotted(take name: Text) -> Text {
  if name.contains("ة") { name.replace("ة", "ه") } else { name }
}

// Says that some way of dividing a name into words passes. They're spelled as in `as_name`, and are
// `undotted`. Anything but a letter ends a word. A capital may begin one but needn't, so there are
// three tries.
pub fn any_division(name: Str, passes: fn(List<Text>) -> Bool) -> Bool {
  // At no capital, for a name such as "LeaVe".
  if passes(divide(name)) { return true }

  // At just the capitals that don't follow another. "SickLEAVEsPaid" needs this try, since the
  // first leaves it whole and the last cuts it into "Sick LEAV Es Paid".
  some_spaces = spaced_at_capitals(name, even_after_capitals: false)
  if some_spaces != name and passes(divide(some_spaces)) { return true }

  // At the last of a run of capitals too, for a name such as "HRRehire".
  all_spaces = spaced_at_capitals(name, even_after_capitals: true)
  all_spaces != some_spaces and passes(divide(all_spaces))
}

fn divide(name: Str) -> List<Text> {
  plain = undotted(unshaped(name))
  var found = List<Text>()
  for word in unicode.split_where(plain, letter => not unicode.is_letter(letter)) {
    if not word.is_empty() { found.push(word) }
  }

  found
}

// After another capital, it takes a small letter next to show that a word begins. Otherwise
// "PRE-HIRE" would be a rehire.
fn spaced_at_capitals(name: Str, even_after_capitals: Bool) -> Text {
  var spaced = "", previous = ' '
  for (at, letter) in unicode.char_indices(name) {
    if letter is 'A'..='Z' and previous != ' ' {
      begins_word = not unicode.is_upper(previous)
        or (even_after_capitals and name.get(at + 1) is some('a'..='z'))
      if begins_word { spaced.push(' ') }
    }

    spaced.push_char(letter)
    previous = letter
  }

  spaced
}

expect as_value("\u{200f}١٤٠٥/٠٣/۱۲\u{a0}هـ ") == "1405/03/12 ه"
expect as_name(" Sick_Leave") == as_name("sick  leave")
expect as_name("الأحد") == as_name("الاحد")
