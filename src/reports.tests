import ./export { Export }
import ./helpers { office_with }
import ./rules

// What a clerk may have put in a decision's cell.
type Answer =
  | nothing
  | a_reading
  | in_gregorian
  | another_day
  | corrected
  | without_mark
  | out_of_range
  | nonsense

fn Answer.text(self, about: Reading) -> Text {
  day = about.place.span().first
  match self {
    :nothing => ""
    :a_reading => about.text()
    :in_gregorian => "{days.gregorian_text(day)} G"
    :another_day => "{days.gregorian_text(day + 1)} G"
    :corrected => "{days.gregorian_text(day + 1)} G corrected"
    :without_mark => days.gregorian_text(day)
    :out_of_range => "2032-03-02 G"
    :nonsense => "?"
  }
}

type Small = Int where 1 <= it <= 12
type Year = Int where 0 <= it <= 99

// A date's cells. `about` picks the reading that the clerk had in mind.
data Dated { numbers: (Small, Small, Year), weekday: Weekday?, answer: Answer, about: Small }

fn Dated.text(self) -> Text { "{@numbers.0}/{@numbers.1}/{@numbers.2.zero_pad(2)}" }

fn Dated.decision(self) -> Text {
  found = helpers.readings_of(@text())
  if found.is_empty() { "" } else { @answer.text(found[@about % found.size]) }
}

fn Dated.cells(self) -> Text { "{@text()},{@weekday?.title else ""},{@decision()}" }

test "whatever is decided, each day that a text could mean is in readings.csv once" (
  periods: [(Dated, Dated); 3],
  has_forms: Bool,
) {
  var text = "person,event,date,weekday,decision,end,end_weekday,end_decision\n"
  for at, (start, end) in periods {
    text += "7,{["hire", "leave", "retirement"][at]},{start.cells()},{end.cells()}\n"
  }

  reader = office_with(if has_forms { "*,gregorian,dmy,," } else { "" })
  done = conversion.convert(Export.parse(text), reader, rules.standard().rules)
  for at, (start, end) in periods {
    for (field, dated) in [("date", start), ("end", end)] {
      lines = Report.readings.rows(done, at).filter(cells => cells[3] == field)
      found = helpers.readings_of(dated.text())
      decided = reader.decision(dated.decision())
      for reading in found {
        own = match reading.place {
          :on(day) => lines.filter(cells => cells[6] == days.gregorian_text(day))
          :beyond_table(_) => lines.filter(cells => cells[5] == reading.text())
        }

        expect own.size == 1
        is_overruled = dated.answer != :nothing and decided?.place != reading.place
        expect (own[0][8..] == ["ruled out", "it isn't the decision"]) == is_overruled
      }

      if dated.answer is :without_mark | :out_of_range | :nonsense and not found.is_empty() {
        listed = Report.clerk.rows(done, at).filter(cells => cells[3] == field)
        expect listed[0][5..] == [entry.Doubt.bad_decision.text(), found.map(describe).join("; ")]
      }
    }
  }
}
