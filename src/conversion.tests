// Helpers that convert a few rows in memory, for the tests here and in subjects/.
import csv
import ./helpers { office, office_with }

pub const several = "several readings remain"
pub const not_a_reading = "the decision isn't a reading of this date"

fn entries_of(outcome: Outcome) -> List<Entry> {
  if outcome.end is some(end) { [outcome.date, end] } else { [outcome.date] }
}

// Gives each entry's date if it's settled, and otherwise what the clerk is told.
pub fn verdicts_in(done: Conversion) -> List<Text> {
  done.outcomes.flat_map(entries_of).map(entry => match entry.verdict() {
    :settled(day) => days.gregorian_text(day)
    :doubtful(doubt) => doubt.text()
  })
}

// Converts an export of these rows, and gives its verdicts.
pub fn verdicts(
  rows: [List<Text>],
  reader: Reader = office(),
  order: [Rule] = rules.standard().rules,
  fills_ends: Bool = false,
  calendar: Calendar = :gregorian,
) -> List<Text> {
  verdicts_in(convert(export_of(rows, fills_ends), reader, order, calendar))
}

// Returns the cells of a row, for `export_of` or `verdicts`.
pub fn row(
  event: Str,
  date: Str,
  person: Str = "7",
  weekday: Str = "",
  end: Str = "",
  end_weekday: Str = "",
  duration: Str = "",
  decision: Str = "",
  end_decision: Str = "",
  source: Str = "",
) -> List<Text> {
  [event, date, person, weekday, end, end_weekday, duration, decision, end_decision, source]
}

pub fn export_of(rows: [List<Text>], fills_ends: Bool = false) -> Export {
  headings = "event,date,person,weekday,end,end_weekday,duration,decision,end_decision,source\n"
  var writer = csv.Writer.for_programs(',')
  for cells in rows { writer.write_row(cells) }
  Export.parse(headings + writer.take_text(), has_sources: true, fills_ends: fills_ends)
}

// How a clerk happened to write a date.
pub data Style { is_hijri: Bool, is_short: Bool, month_leads: Bool, has_weekday: Bool }

// Returns the cells for a date and its weekday.
pub fn Style.write(self, today: Day, months: lunar.Table) -> Text {
  solar = time.Date.from_day_number(today)
  hijri = months.date_on(today) else panic("the table covers every career")
  (year, month, day): (Int, Int, Int) = if @is_hijri {
    (hijri.year, hijri.month, hijri.day)
  } else {
    (solar.year, solar.month, solar.day)
  }

  year_text = if @is_short { (year % 100).zero_pad(2) } else { "{year}" }
  numbers = if @month_leads { "{month}/{day}" } else { "{day}/{month}" }
  names: [Str; 7] = ["Mon", "Tue", "Wed", "Thu", "Fri", "Sat", "Sun"]
  "{numbers}/{year_text},{if @has_weekday { names[solar.weekday() - 1] } else { "" }}"
}

pub type Offset = Int where 0 <= it <= 6000
pub type DaysAway = Int where 1 <= it <= 400

// A promotion, or leave if it has `days_away`, some days after the hiring.
data Step { after: Offset, days_away: DaysAway?, states_duration: Bool, start: Style, end: Style }

test "a career that's recorded truthfully is never settled wrongly" (
  hired: Offset,
  style: Style,
  steps: [Step; 4],
  has_short_table: Bool,
) {
  months = helpers.table_of(1400, 1450)
  hiring = helpers.day("1990-01-01") + hired
  var text =
    "person,event,date,weekday,end,end_weekday,duration\n7,hire,{style.write(hiring, months)},,,\n"
  var truth: List<List<Int>> = [[hiring]]
  for step in steps {
    first = hiring + step.after
    start = step.start.write(first, months)
    if step.days_away is some(count) {
      duration = if step.states_duration { "{count}" } else { "" }
      text += "7,leave,{start},{step.end.write(first + count - 1, months)},{duration}\n"
      truth.push([first, first + count - 1])
    } else {
      text += "7,promotion,{start},,,\n"
      truth.push([first])
    }
  }

  supplied = if has_short_table { helpers.table_of(1415, 1425) } else { months }
  reader = Reader(supplied, helpers.date("1950-01-01"), helpers.date("2027-12-31"))
  for at, outcome in convert(Export.parse(text), reader, rules.standard().rules).outcomes {
    for index, entry in entries_of(outcome) {
      real = truth[at][index]
      expect entry.remaining.any(left => left.place.span().first <= real <= left.place.span().last)
      match entry.verdict() {
        :settled(day) => expect day == real
        :doubtful(doubt) => expect doubt is :several_readings | :beyond_table
      }
    }

    if outcome.leave is :split(pieces) {
      expect pieces.sum(piece => piece.days()) == steps[at - 1].days_away
    }
  }
}
