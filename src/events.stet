// The names of events. An export may use any, but a few mean something to the program.
import ./words

// Returns the name by which rules know an event.
pub fn name(event: Str) -> Text {
  key = words.key(event)
  match key {
    "ميلاد" => "birth"
    "hiring" | "rehire" | "تعيين" => "hire"
    "ترقية" => "promotion"
    "نقل" => "transfer"
    "تقاعد" => "retirement"
    else => key
  }
}

// Any event with the word in its name is leave, such as "annual leave" or "إجازة مرضية".
pub fn is_leave(event: Str) -> Bool {
  words.key(event).words().any(word => word is "leave" | "اجازة" | "اجازه" | "الاجازة")
}

// These happen once in a career.
pub const milestones: List<Text> = ["birth", "hire", "retirement"]

expect name(" Hiring") == "hire" and name("تعيين") == "hire" and name("Pay_Rise") == "pay rise"
expect is_leave("Sick-Leave") and is_leave("إجازة سنوية") and not is_leave("leaver")
