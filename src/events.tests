// Each of README.md's English words for a rehire is "re" and one of these.
const after_re: List<Text> = [
  "hire", "hires", "hired", "hiring", "appointment", "appointed", "instatement", "instated",
  "employment", "employed",
]

const leave_words: List<Text> = ["leave", "leaves", "vacation", "vacations"]

// Gives each kind of name in which only capitals set this word apart.
fn among_capitals(word: Str) -> Text {
  if each(false, true) {
    return each("", "Staff", "Congé", "قرار") + word.upper_ascii() + each("", "Order")
  }

  lead = each("", "HR", "X", "Staff", "Congé", "قرار", "HR\u{200f}")
  lead + word[..1].upper_ascii() + word[1..] + each("", "HR", "Order")
}

test "each English word for a rehire is found where only capitals set it apart" {
  rest = each(after_re)
  expect name(among_capitals(each("re{rest}", "re-{rest}"))) == "rehire"
}

test "each English word for leave is found where only capitals set it apart" {
  expect is_leave(among_capitals(each(leave_words)))
}

test "the last letter of a word in capitals may be small" {
  expect name("HRStaffREHIREdToday") == "rehire" and is_leave("SickLEAVEsPaid")
}

test "a word in capitals isn't cut up" {
  expect name(each("PRE-HIRE", "PREHIRE", "STORE HIRE", "HRPreHire", "HRStoreHire")) != "rehire"
  expect not is_leave(each("LEAVER", "HRLeaver", "VACATIONER"))
}

type SmallLetter = u8 where 'a' <= it <= 'z'

test "any word that ends in a word for leave is leave" (letters: List<SmallLetter>) {
  for count in 0..=letters.size {
    for ending in leave_words {
      word = letters[..count].map(letter => "{Char(letter)}").join("") + ending
      expect is_leave(word) and is_leave(word.upper_ascii()) and is_leave("paid {word} (2)")
    }
  }
}

type ArabicLetter = Int where 0x627 <= it <= 0x63a or 0x641 <= it <= 0x64a

fn spelled(letters: [ArabicLetter]) -> Text {
  var text = ""
  for letter in letters {
    text.push_char(Char.of(u32(letter)) else panic("that's a letter"))
  }

  text
}

test "an Arabic word is found whatever is joined to it" (joined: [List<ArabicLetter>; 4]) {
  (a, b, c, d) = (spelled(joined[0]), spelled(joined[1]), spelled(joined[2]), spelled(joined[3]))
  for again in ["إعادة", "اعاده"] {
    for space in [" ", "-", ""] {
      expect name("{a}{again}{space}تعيين{d}") == "rehire"
      expect name("قرار {a}{again}{b}{space}{c}تعيين{d} بعقد") == "rehire"
    }
  }

  for word in ["إجازة", "اجازه", "إجازات"] { expect is_leave("{a}{word}{d}") }
}

test "the two Arabic words for a rehire have to come together, and in order" {
  expect name(each("إعادة النظر في التعيين", "تعيين وإعادة", "بإعادة", "تعيينه")) != "rehire"
}
