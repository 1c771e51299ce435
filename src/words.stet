// Evens out the ways in which people type the same thing, in English and in Arabic.
import unicode

// Returns the text with ASCII digits and plain spaces, and without the spaces around it or any
// invisible marks. This is only for comparing and parsing, and never for output.
pub fn as_seen(text: Str) -> Text {
  if text.is_ascii() { return text.trim() }

  var plain = ""
  for letter in text.chars {
    match letter {
      _ if unicode.is_default_ignorable(letter) => {}  // such as the right-to-left mark
      _ if letter.is_space() => plain.push(' ')
      _ if unicode.digit_value(letter) is some(digit) => plain.add_int(digit)
      else => plain.push_char(letter)
    }
  }

  plain.trim()
}

// Like `as_seen`, but also in lower case, and without the marks that don't change a word's meaning.
pub fn normalize(text: Str) -> Text {
  if text.is_ascii() { return text.trim().lower_ascii() }

  var plain = ""
  for letter in unicode.name_key(as_seen(text)).chars {
    match letter {
      // The tatweel, which only stretches a word, and the optional vowel marks.
      '\u{640}' | '\u{64b}'..='\u{652}' => {}
      'أ' | 'إ' | 'آ' => plain.push_char('ا')
      else => plain.push_char(letter)
    }
  }

  plain.trim()
}

pub fn is_blank(text: Str) -> Bool { normalize(text).is_empty() }

// Like `normalize`, but also with Arabic's yeh and kaf for Persian's, which look the same in a
// word.
pub fn spelling(name: Str) -> Text {
  plain = normalize(name)
  if name.is_ascii() { plain } else { plain.replace("\u{6cc}", "ي").replace("\u{6a9}", "ك") }
}

// Older systems store a letter for each joined shape of an Arabic one, which this puts back. It
// isn't for numbers, since it would also make a digit of a footnote's mark.
fn normalize_name(name: Str) -> Text { spelling(unicode.nfkc(name)) }

// Returns a key by which names are compared, so that "Sick_Leave" is the same as "sick leave".
pub fn key(name: Str) -> Text {
  normalize_name(name).replace("_", " ").replace("-", " ").words().list().join(" ")
}

// Returns just the letters and digits, as `spelling` has them, so that "N/A" is "na".
pub fn letters_and_digits(text: Str) -> Text {
  var kept = ""
  for letter in text.chars {
    if unicode.is_letter(letter) or unicode.is_digit(letter) { kept.push_char(letter) }
  }

  normalize_name(kept)
}

// Says that some way of dividing a name into words passes. They're as `spelling` has them. Anything
// but a letter ends a word. A capital may begin one, as in "SickLeave" and "HRRehire", but needn't,
// as in "LEAVEs".
pub fn any_division(name: Str, passes: fn(List<Text>) -> Bool) -> Bool {
  if passes(divide(name)) { return true }
  some_spaces = spaced_at_capitals(name, even_after_capitals: false)
  if some_spaces != name and passes(divide(some_spaces)) { return true }
  all_spaces = spaced_at_capitals(name, even_after_capitals: true)
  all_spaces != some_spaces and passes(divide(all_spaces))
}

fn divide(name: Str) -> List<Text> {
  plain = normalize_name(name)
  var found = List<Text>()
  for word in unicode.split_where(plain, letter => not unicode.is_letter(letter)) {
    if not word.is_empty() { found.push(word) }
  }

  found
}

// After another capital, it takes a small letter next to show that a word begins. Otherwise
// "PRE-HIRE" would be a rehire.
fn spaced_at_capitals(name: Str, even_after_capitals: Bool) -> Text {
  var spaced = "", previous = ' '
  for (at, letter) in unicode.char_indices(name) {
    if letter is 'A'..='Z' and previous != ' ' {
      begins_word = not unicode.is_upper(previous)
        or (even_after_capitals and name.get(at + 1) is some('a'..='z'))
      if begins_word { spaced.push(' ') }
    }

    spaced.push_char(letter)
    previous = letter
  }

  spaced
}

expect normalize("\u{200f}١٤٠٥/٠٣/۱۲\u{a0}هـ ") == "1405/03/12 ه"
expect key(" Sick_Leave") == key("sick  leave")
expect key("الأحد") == key("الاحد")
