import time
import ./days { Day }
import ./words

// `arabic` is spelled as `words.as_name` and `words.undotted` leave it, and without the article.
pub table Weekday | title: Str  | arabic: Str {
  monday          | "Monday"    | "اثنين"
  tuesday         | "Tuesday"   | "ثلاثاء"
  wednesday       | "Wednesday" | "اربعاء"
  thursday        | "Thursday"  | "خميس"
  friday          | "Friday"    | "جمعه"
  saturday        | "Saturday"  | "سبت"
  sunday          | "Sunday"    | "احد"
}

pub fn Weekday.on(day: Day) -> Weekday {
  claim Int(result) + 1 == time.Date.from_day_number(day).weekday()

  Weekday.all[(day + 3).floor_mod(7)]  // Day 0 was a Thursday.
}

// Reads an Arabic name, or an English one of which at least three letters are given. Numbers are
// refused, since offices begin the week on different days.
pub fn Weekday.parse(text: Str) -> Weekday? {
  key = words.as_name(text)
  english = key.trim_suffix(".")
  arabic = words.undotted(key.trim_prefix("يوم ").trim_prefix("ال"))
  for weekday in Weekday.all {
    if english.size >= 3 and weekday.name.starts_with(english) { return weekday }
    if arabic == weekday.arabic { return weekday }
  }

  none
}

expect Weekday.on(19_793) == :monday  // 2024-03-11
expect Weekday.on(-4) == :sunday      // 1969-12-28

test "weekdays are read in English and Arabic" {
  expect Weekday.parse(each("Thursday", " THU", "Thurs.", "الخميس", "يوم الخميس")) == :thursday
  expect ["الإثنين", "الثلاثاء", "الأربعاء", "الخميس", "الجمعة", "السبت", "الأحد"].filter_map(
    name => Weekday.parse(name)
  ) == copy Weekday.all
  expect Weekday.parse(each("", "T", "4", "Thursdays")) is none
}
