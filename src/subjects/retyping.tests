// The same cell or name, typed another way.
import server/scenarios { CommandResult, run_command }
import ../conversion { convert, several, verdicts_in }
import ../export { Export }
import ../helpers { months_of_1445, office, office_with }
import ../main { column, command, with_export }
import ../rules

// Other ways to type the same cell, which nobody would read differently.
pub type Retyping = spaces | no_break_spaces | direction_marks | arabic_digits | persian_digits

pub fn Retyping.apply(self, cell: Str) -> Text {
  match self {
    :spaces => " {cell} "
    :no_break_spaces => "\u{a0}{cell}\u{202f}"
    :direction_marks => "\u{202b}{cell.replace("1", "1\u{200f}")} \u{202c}"
    :arabic_digits => cell.replace("1", "١").replace("2", "٢")
    :persian_digits => cell.replace("1", "۱").replace("2", "۲")
  }
}

test "no cell means anything else for being typed another way" {
  var rows: List<List<Text>> = [
    ["person", "event", "date", "weekday", "end", "duration", "decision"],
    ["A12", "hire", "5/5/11", "", "", "", "2011-05-05 G"],
    ["", "", "", "", "", "", ""],
    ["A12", "leave", "3/4/12", "", "14/4/12", "12 days", ""],
    ["A12", "promotion", "5/3/2012", "Mon", "", "", ""],
    ["A12", "transfer", "5/5/12", "", "", "", ""],
  ]
  edit cell = rows[each(0..rows.size)][each(0..7)]
  cell = each(Retyping.all).apply(cell)
  text = rows.map(cells => cells.join(",")).join("\n")
  expect verdicts_in(convert(Export.parse(text), office(), rules.standard().rules))
    == ["2011-05-05", "2012-04-03", "2012-04-14", "2012-03-05", "2012-05-05"]
}

test "no name means anything else for having the Persian yeh or kaf" {
  text = """
    person,event,date,weekday,source
    7,تعيين,25/1/2000,,
    7,ترقية,5/5/12,,
    7,تكليف,6/6/12,,
    8,ميلاد,25/1/1992,,
    8,تقاعد,25/1/2005,,
    8,إعادة تعيين,25/1/2007,,
    8,ترقية,5/5/12,,
    9,course,5/3/2012,يوم الخميس,
    9,course,5/3/2012,,مكتب المالية
    غير معروف,تقاعد,25/1/2005,,
    غير معروف,ترقية,5/5/12,,
    """
  retyped = text.replace("ي", each("ي", "\u{6cc}")).replace("ك", each("ك", "\u{6a9}"))
  order = rules.standard().rules + rules.parse("before,after\nتكليف,تعيين").rules
  reader = office_with("مكتب المالية,gregorian,dmy,,")
  found = verdicts_in(convert(Export.parse(retyped, has_sources: true), reader, order))
  expect found[..3] == ["2000-01-25", "2012-05-05", "1991-12-14"]
  expect found[3..7] == ["1992-01-25", "2005-01-25", "2007-01-25", "2012-05-05"]
  expect found[7..] == ["2012-05-03", "2012-03-05", "2005-01-25", several]
}

test "Arabic is read in every column, but a duration with the Persian yeh isn't" with scenarios {
  text = """
    person;event;date;weekday;end;duration
    1;إجازة مرضية;٢٥/٠٨/١٤٤٥ هـ;الأربعاء;١٥/٠٣/٢٠٢٤ م;١٠ أيام
    2;course;25/02/2024;;27/02/2024;3 أ\u{6cc}ام
    3;hire;05/03/2012;الخم\u{6cc}س;;
    4;hire;03/04/2020;الجمعه;;
    """
  with_export(text, months_of_1445, () => {
    expect run_command(command())
      == CommandResult { exit_code: 1, stdout: "4 records: 3 settled, 1 for a clerk\n" }
    expect column("leave.csv", "days") == ["5", "5"]
    expect column("leave.csv", "in_ramadan") == ["no", "yes"]
    expect column("clerk.csv", "problem") == ["the duration can't be read"]
    expect column("records.csv", "converted_date")
      == ["2024-03-06", "2024-02-25", "2012-05-03", "2020-04-03"]
  })
}
