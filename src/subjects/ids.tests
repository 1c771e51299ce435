// Which rows are one person's, and which are nobody's.
import server/scenarios { CommandResult, run_command }
import ../conversion { Outcome, convert, row, several, verdicts }
import ../export { Export }
import ../helpers { months_of_1412, office }
import ../main { column, command, listed, with_export }
import ../rules
import ./retyping { Retyping }

test "one person's dates say nothing about another's" {
  expect verdicts([row("hire", "25/1/2000"), row("promotion", "5/5/12", person: "8")])[1] == several
  expect verdicts([row("hire", "25/1/2000", person: ""), row("promotion", "5/5/12", person: "")])[1]
    == several
}

test "spaces around an id don't make it another person's" {
  rows = [row("hire", "25/1/2000", person: " 7"), row("promotion", "5/5/12", person: "7 ")]
  expect verdicts(rows)[1] == "2012-05-05"
}

test "a rehire is the same person's, though its id was typed another way" {
  id = each("7\u{a0}", "\u{200f}7", "٧")
  rows = [
    row("hire", "25/1/1990"),
    row("retirement", "25/1/2005"),
    row("rehire", "25/1/2007", person: id),
    row("promotion", "5/5/12"),
  ]
  expect verdicts(rows)[3] == several
}

test "ids that a reader could tell apart are different people's" {
  other = each("a12", "A012", "A 12", "A-12", "A21")
  rows = [row("hire", "25/1/2000", person: "A12"), row("promotion", "5/5/12", person: other)]
  expect verdicts(rows)[1] == several
}

test "a stand-in id is nobody's, however it's typed" {
  id = each(
    ["", "-", "?", "—", "0", "000", "00-00", "0.0", "٠٠٠", "NA", "n/a", "#N/A", "N. A.", "None"][..]
      + ["(null)", "NULL", "Unknown", "un-known", "غير معروف", "غيرمعروف", "غَيْر مَعْـروف."]
      + ["\u{fecf}\u{fef4}\u{feae} معروف"]
  )
  typed = each(Retyping.all).apply(id)
  rows = [row("retirement", "20/06/2005", person: typed), row("promotion", "5/5/12", person: typed)]
  expect verdicts(rows)[1] == several
}

test "an id that's only like a stand-in is somebody's" {
  id = each("100", "001", "٠٠٧", "O", "A0", "NA1", "Nan", "none 2", "معروف", "王")
  rows = [row("retirement", "20/06/2005", person: id), row("promotion", "5/5/12", person: id)]
  expect verdicts(rows)[1] == "1991-11-13"
}

table Id   | text: Str | is_nobody: Bool {
  seven    | "7"       | false
  hundred  | "100"     | false
  blank    | ""        | true
  zeros    | "00"      | true
  not_told | "N/A"     | true
}

type Happening = birth | hire | promotion | retirement | rehire
type When = Int where 0 <= it <= 3

data Line { id: Id, event: Happening, when: When }

// Every line that's left out is blank, so that the others keep their row numbers.
fn outcomes_of(lines: [Line], is_kept: fn(Int) -> Bool) -> List<Outcome> {
  dates: [Str; 4] = ["20/06/1985", "20/06/2005", "5/5/12", "03/04/2020"]
  var text = "person,event,date\n"
  for at, line in lines {
    if is_kept(at) {
      text += "{line.id.text},{line.event.name},{dates[line.when]}"
    }

    text += "\n"
  }

  convert(Export.parse(text), office(), rules.standard().rules).outcomes
}

test "a row that's nobody's never changes another row's answer" (lines: [Line; 8]) {
  whole = outcomes_of(lines, _ => true)
  for gone, line in lines {
    if not line.id.is_nobody { continue }
    expect outcomes_of(lines, at => at != gone) == whole[..gone] + whole[gone + 1..]
  }
}

test "strangers who share a stand-in id don't settle each other's dates" with scenarios {
  text = """
    person,event,date
    N/A,retirement,20/06/2005
    N/A,promotion,5/5/12
    -,retirement,20/06/2005
    -,promotion,5/5/12
    000,retirement,20/06/2005
    000,promotion,5/5/12
    100,retirement,20/06/2005
    100,promotion,5/5/12
    """
  with_export(text, months_of_1412, () => {
    expect run_command(command())
      == CommandResult { exit_code: 1, stdout: "8 records: 5 settled, 3 for a clerk\n" }
    expect listed() == ["3 date", "5 date", "7 date"]
  })
}

test "an id is the same in Arabic digits, but not in another case" with scenarios {
  text = "person,event,date\nA12,retirement,20/06/2005\n A١٢,الترقيه,5/5/12\na12,promotion,5/5/12\n"
  with_export(text, months_of_1412, () => {
    expect run_command(command())
      == CommandResult { exit_code: 1, stdout: "3 records: 2 settled, 1 for a clerk\n" }
    expect column("records.csv", "converted_date") == ["2005-06-20", "1991-11-12", ""]
  })
}
