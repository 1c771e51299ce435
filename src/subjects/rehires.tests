// People who have had several careers, and to whom few rules apply.
import server/scenarios { CommandResult, run_command }
import ../conversion { Offset, Style, convert, row, several, verdicts }
import ../export { Export }
import ../helpers { months_of_1412, office }
import ../main { command, listed, output, with_export }
import ../rules { Rule }

test "someone who was hired twice isn't assumed to be promoted after both" {
  rows = [row("hire", "25/1/1990"), row("promotion", "5/5/12"), row("rehire", "25/1/2000")]
  expect verdicts(rows) == ["1990-01-25", several, "2000-01-25"]
}

test "a rehire means earlier service, even if the first hire isn't in the export" {
  rehire = each("rehire", "Re-hire", "rehired", "إعادة تعيين")
  expect verdicts([row(rehire, "20/06/2010"), row("promotion", "03/09/2010")])
    == ["2010-06-20", several]
  rows = [row(rehire, "20/06/2010"), row("retirement", "25/01/2005"), row("transfer", "25/01/2012")]
  expect verdicts(rows) == ["2010-06-20", "2005-01-25", "2012-01-25"]
}

test "a promotion after a rehire isn't forced into the first career" {
  rehire = each("rehire (contract)", "re–hire", "إعادة التعيين")
  rows = [
    row("hire", "25/1/1990"),
    row("retirement", "25/1/2005"),
    row(rehire, "25/1/2007"),
    row("promotion", "5/5/12"),
  ]
  expect verdicts(rows)[3] == several
}

test "someone who came back was still born first, but may be of any age" {
  order = rules.parse("before,after,at_least,at_most\nbirth,hire,15 years,40 years").rules
  expect verdicts([row("birth", "25/1/1990"), row("rehire", "5/5/12")], order: order)[1]
    == "2012-05-05"
  expect verdicts([row("birth", "25/1/1960"), row("rehire", "25/1/2012")], order: order)
    == ["1960-01-25", "2012-01-25"]
  rows = [row("birth", "25/1/1990"), row("birth", "25/1/1960"), row("hire", "5/5/12")]
  expect verdicts(rows, order: order)[2] == several
}

test "a rule about a birth isn't applied to someone who has two" {
  order = rules.parse("before,after\nbirth,award").rules
  rows = [row("birth", "25/1/2000"), row("birth", "25/1/1960"), row("award", "5/5/12")]
  expect verdicts(rows, order: order)[2] == several
}

test "a rule about a rehire isn't applied to a first hire" {
  order = [Rule { before: "retirement", after: "rehire", at_least: 0, at_most: none, text: "" }]
  expect verdicts([row("hire", "03/09/2010"), row("retirement", "20/06/2010")], order: order)[0]
    == several
}

// What an office may call a return to service, after the "re".
type Return =
  | hire
  | hired
  | hiring
  | appointment
  | appointed
  | instatement
  | instated
  | employment
  | employed

// The claims suppose that the rules which are applied are true of the person. This checks that they
// are, for someone who came back, whichever of their other rows the export has lost.
test "a return to service is never settled wrongly" (
  gaps: [Offset; 8],
  styles: [Style; 8],
  is_lost: [Bool; 8],
  called: Return,
  has_hyphen: Bool,
) {
  comeback = "re{if has_hyphen { "-" } else { "" }}{called.name}"
  life: [Str; 8] = [
    "birth",
    "hire",
    "promotion",
    "retirement",
    comeback,
    "transfer",
    "promotion",
    "retirement",
  ]
  reader = office()
  var text = "person,event,date,weekday\n", today = helpers.day("1985-01-01")
  var real_days = List<Int>()
  for at, event in life {
    today += gaps[at] / 4
    if is_lost[at] and event != comeback { continue }
    text += "7,{event},{styles[at].write(today, reader.months)}\n"
    real_days.push(today)
  }

  export = Export.parse(text)
  for at, outcome in convert(export, reader, rules.standard().rules).outcomes {
    own = outcome.date
    expect own.fault is none and own.remaining.any(left => left.place == :on(real_days[at]))

    // Each reading either remains or is listed as ruled out.
    listed = own.remaining + own.ruled_out.map(out => out.reading)
    found = helpers.readings_of(export.date_cells(export.rows[at], :date).text)
    expect listed.size == found.size and found.all(reading => listed.has(reading))
  }
}

test "the standard rules settle a promotion after a hire, but not after a rehire" with scenarios {
  text = """
    person,event,date
    1,hire,20/06/2010
    1,promotion,03/09/2010
    2,rehire,20/06/2010
    2,promotion,03/09/2010
    """
  with_export(text, () => {
    expect run_command(command()).exit_code == 1
    expect output("records.csv") == """
      person,event,date,converted_date,converted_end,conversion
      1,hire,20/06/2010,2010-06-20,,settled
      1,promotion,03/09/2010,2010-09-03,,settled
      2,rehire,20/06/2010,2010-06-20,,settled
      2,promotion,03/09/2010,,,needs clerk
      """
  })
}

test "a promotion after a reappointment isn't forced into the first career" with scenarios {
  text = """
    person,event,date
    1,hire,20/06/1985
    1,retirement,20/06/2005
    1,reappointment,20/06/2007
    1,promotion,5/5/12
    2,hire,20/06/1985
    2,retirement,20/06/2005
    2,Re-instated (contract),20/06/2007
    2,promotion,5/5/12
    """
  with_export(text, months_of_1412, () => {
    expect run_command(command())
      == CommandResult { exit_code: 1, stdout: "8 records: 6 settled, 2 for a clerk\n" }
    expect listed() == ["5 date", "9 date"]
  })
}

test "a rehire is seen with letters joined to it, after capitals and in Persian letters"
    with scenarios {
  returns = [
    "قرار بإعادة تعيين",
    "استقالة وإعادة تعيين",
    "إعادة تعيينه",
    "HRRehire",
    "إعادة تع\u{6cc}\u{6cc}ن",
    "تع\u{6cc}\u{6cc}ن",
    "pre-hire",
  ]
  var text = "person,event,date\n"
  for at, event in returns {
    id = at + 1
    text += "{id},hire,20/06/1985\n{id},retirement,20/06/2005\n"
    text += "{id},{event},20/06/2007\n{id},promotion,5/5/12\n"
  }

  with_export(text, months_of_1412, () => {
    expect run_command(command())
      == CommandResult { exit_code: 1, stdout: "28 records: 22 settled, 6 for a clerk\n" }
    expect listed() == ["5 date", "9 date", "13 date", "17 date", "21 date", "25 date"]
    expect output("records.csv").ends_with("7,promotion,5/5/12,1991-11-12,,settled")
  })
}
