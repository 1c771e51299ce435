expect name(" Hiring") == "hire" and name("تعيين") == "hire" and name("Pay_Rise") == "pay rise"

expect ["ميلاد", "إعادة تعيين", "ترقية", "نقل", "تقاعد"].map(arabic => name(arabic))
  == ["birth", "rehire", "promotion", "transfer", "retirement"]

// Each of README.md's English words for a rehire is "re" and one of these.
const after_re: List<Text> = [
  "hire", "hires", "hired", "hiring", "appointment", "appointed", "instatement", "instated",
  "employment", "employed",
]

const leave_words: List<Text> = ["leave", "leaves", "vacation", "vacations"]

// Gives an English word in small letters, with a capital, and all in capitals.
fn in_any_case(word: Str) -> Text {
  each(word.lower_ascii(), word[..1].upper_ascii() + word[1..], word.upper_ascii())
}

// Gives each kind of name in which only capitals set this word apart.
fn among_capitals(word: Str) -> Text {
  if each(false, true) {
    return each("", "Staff", "Congé", "قرار") + word.upper_ascii() + each("", "Order")
  }

  lead = each("", "HR", "X", "Staff", "Congé", "قرار", "HR\u{200f}")
  lead + word[..1].upper_ascii() + word[1..] + each("", "HR", "Order")
}

test "a rehire is found, however it's typed and whatever else the name says" {
  (again, hire): (Text, Text) = if each(false, true) {
    (in_any_case("re"), in_any_case(each(after_re)))
  } else {
    each(("إعادة", "تعيين"), ("اعاده", "التعيين"))
  }

  within = each("", " ", "-", "_", "–", "\u{2011}", "\u{a0}")
  (lead, tail) = each(("", ""), ("", "."), ("", " (contract)"), ("2nd ", ""), ("قرار ", "/بعقد"))
  expect name("{lead}{again}{within}{hire}{tail}") == "rehire"
}

test "a rehire is found where only capitals set it apart" {
  rest = each(after_re)
  expect name(among_capitals(each("re{rest}", "re-{rest}"))) == "rehire"
  expect name("HRStaffREHIREdToday") == "rehire"
}

test "a rehire isn't found inside other words, even in capitals" {
  expect name(each("hire", "pre-hire", "PreHire check", "store hire")) != "rehire"
  expect name(each("appointment", "pre-employment check", "PreAppointment")) != "rehire"
  expect name(each("PRE-HIRE", "PREHIRE", "STORE HIRE", "HRPreHire", "HRStoreHire")) != "rehire"
}

test "the two Arabic words for a rehire have to come together, and in order" {
  event = each("إعادة نقل", "إعادة النظر في التعيين", "تعيين وإعادة", "بإعادة", "تعيينه")
  expect name(event) != "rehire"
}

test "leave is found, whatever mark sets it apart" {
  word: Text = if each(false, true) {
    in_any_case(each(leave_words))
  } else {
    each("إجازة", "اجازه", "الإجازة", "الإجازه", "إِجَـازَة")
  }

  mark = each(" ", "-", "_", "/", ": ", "(", ".", ",", "2", "،", "–", "\u{a0}")
  expect is_leave(word) and is_leave("{word}{mark}sick") and is_leave("مرضية{mark}{word}{mark}")
}

test "leave is found where only capitals set it apart" {
  expect is_leave(among_capitals(each(leave_words)))
}

test "leave is found whichever of its letters are capitals" {
  expect is_leave(each("SickLeave", "leaveAnnual", "UnpaidLEAVE", "VacationAnnual"))
  expect is_leave("SickLEAVEsPaid") and is_leave("LeaVe")
}

test "leave is found when the space beside it is left out" {
  space = each(" ", "")
  english = "{each("sick", "annual", "academic", "mat", "c")}{space}{each(leave_words)}"
  expect is_leave(english) and is_leave(english.upper_ascii()) and is_leave("{english} (paid)")

  // The last of these is in the letters that older systems store, one for each joined shape.
  arabic = each("إجازة", "اجازه", "إجازات", "\u{fe87}\u{fe9f}\u{fe8e}\u{feaf}\u{fe93}")
  expect is_leave("{each("", "ال", "ب", "تمتع بال")}{arabic}{space}مرضية")
}

test "leave isn't found inside another word, even in capitals" {
  expect not is_leave(each("leavers", "إنجازات", "مجازاة"))
  expect not is_leave(each("vacationer", "vacancy", "evacuation", "vocation"))
  expect not is_leave(each("", "leaver", "SchoolLeaver", "LEAVER/early", "lea ve"))
  expect not is_leave(each("LEAVER", "HRLeaver", "VACATIONER"))
}

type SmallLetter = u8 where 'a' <= it <= 'z'

test "any word that ends in a word for leave is leave" (letters: List<SmallLetter>) {
  for count in 0..=letters.size {
    for ending in leave_words {
      word = letters[..count].map(letter => "{Char(letter)}").join("") + ending
      expect is_leave(word) and is_leave(word.upper_ascii()) and is_leave("paid {word} (2)")
    }
  }
}

type ArabicLetter = Int where 0x627 <= it <= 0x63a or 0x641 <= it <= 0x64a

fn spelled(letters: [ArabicLetter]) -> Text {
  var text = ""
  for letter in letters {
    text.push_char(Char.of(u32(letter)) else panic("that's a letter"))
  }

  text
}

test "an Arabic word is found whatever is joined to it" (joined: [List<ArabicLetter>; 4]) {
  (a, b, c, d) = (spelled(joined[0]), spelled(joined[1]), spelled(joined[2]), spelled(joined[3]))
  for again in ["إعادة", "اعاده"] {
    for space in [" ", "-", ""] {
      expect name("{a}{again}{space}تعيين{d}") == "rehire"
      expect name("قرار {a}{again}{b}{space}{c}تعيين{d} بعقد") == "rehire"
    }
  }

  for word in ["إجازة", "اجازه", "إجازات"] { expect is_leave("{a}{word}{d}") }
}
