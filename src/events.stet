// The names of events. An export may use any, but a few mean something to the program.
import ./words

// An event as the rules see it. `row` is its row's number, for the clerk.
pub data Event { name: Text, is_period_of_leave: Bool, row: Int }

// Says that a rule which has this name in it is about this event.
pub fn Event.is_called(self, name: Str) -> Bool {
  // Leave has many names, such as "sick leave", and a rule about leave covers them all. But it
  // skips leave that isn't a period, since an encashment may well follow a retirement.
  if name == "leave" { return @is_period_of_leave }

  // A rehire is a hire too, so that an age for hiring holds even if the first hire isn't in the
  // export. Only a rule that puts birth first is ever applied to it that way (`Rule.given`).
  @name == name or (@name == "rehire" and name == "hire")
}

// Returns the name by which rules know an event.
pub fn name(event: Str) -> Text {
  if words.any_division(event, has_rehire) { return "rehire" }

  key = words.as_name(event)

  // An Arabic name may have the article.
  match words.undotted(key.trim_prefix("ال")) {
    "ميلاد" => "birth"
    "hiring" | "تعيين" => "hire"
    "ترقيه" => "promotion"
    "نقل" => "transfer"
    "تقاعد" => "retirement"
    "leaves" | "اجازه" | "اجازات" => "leave"
    else => key
  }
}

// To miss a rehire could settle a date wrongly, so the word counts wherever it is in a name. It may
// be written as two, as in "re-hire".
fn has_rehire(found: List<Text>) -> Bool {
  found.any(word => means_rehire(word))
    or any at in 1..found.size { means_rehire(found[at - 1] + found[at]) }
}

fn means_rehire(word: Str) -> Bool {
  word is "rehire" | "rehires" | "rehired" | "rehiring"
    or word is "reappointment" | "reappointed" | "reinstatement" | "reinstated"
    or word is "reemployment" | "reemployed"
    or means_rehire_in_arabic(word)
}

// Arabic joins its article and prepositions to the front of a word, and its pronouns to the end.
fn means_rehire_in_arabic(word: Str) -> Bool {
  word.cut_text("اعاده").1 is some(rest) and rest.contains("تعيين")
}

// Any event with a word for leave in its name is leave, such as "Leave/Sick" or "إجازة مرضية".
pub fn is_leave(event: Str) -> Bool {
  words.any_division(event, found => found.any(word => means_leave(word)))
}

// English puts the kind of leave first, as in "sickleave" or "SLEAVE". Arabic puts it last, and
// joins its prepositions to the front.
fn means_leave(word: Str) -> Bool {
  singular = word.trim_suffix("s")
  if singular.ends_with("leave") or singular.ends_with("vacation") { return true }
  word.contains("اجازه") or word.contains("اجازات")
}

// These begin or end a life's or a career's other events.
pub fn is_milestone(name: Str) -> Bool { name is "birth" | "hire" | "rehire" | "retirement" }

pub fn is_standard(name: Str) -> Bool {
  is_milestone(name) or name is "promotion" | "transfer" | "leave"
}
