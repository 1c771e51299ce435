// The rules of order, and the warnings about a file of them.
import server/scenarios { CommandResult, read_file, run_command, write_file }
import ../conversion { row, several, verdicts }
import ../events
import ../helpers { months_of_1412, months_of_1445 }
import ../main { column, command, expect_refusal, listed, output, with_export }
import ../reports { Report }
import ../rules

test "hiring comes before promotion, whichever row is first" {
  rows = [row("promotion", "5/5/12"), row("hire", "25/1/2000")]
  expect verdicts(rows) == ["2012-05-05", "2000-01-25"]
  expect verdicts(rows.reversed()) == ["2000-01-25", "2012-05-05"]
  expect verdicts([row("promotion", "25/1/2000"), row("hire", "25/1/2000")])
    == ["2000-01-25", "2000-01-25"]
}

// Returns a row for an event on 25 January. Leave ends that day, since it needs an end to be
// covered.
fn event_in(year: Int, event: Str) -> List<Text> {
  date = "25/1/{year}"
  row(event, date, end: if events.is_leave(event) { date } else { "" })
}

test "each standard rule is applied" {
  (before, after) = each(
    ("birth", "hire"),
    ("hire", "promotion"),
    ("hire", "transfer"),
    ("hire", "Leave/Sick"),
    ("hire", "retirement"),
    ("promotion", "retirement"),
    ("transfer", "retirement"),
    ("Leave/Sick", "retirement"),
  )
  expect verdicts([event_in(2000, before), event_in(1999, after)])[0].starts_with("no readings fit")
  expect verdicts([event_in(1999, before), event_in(2000, after)])[0] == "1999-01-25"
}

test "nothing is settled before a birth, whichever other rows the export has" {
  event = each("hire", "rehire", "promotion", "transfer", "sick leave", "retirement")
  var rows: List<List<Text>> = [event_in(1990, "birth"), event_in(1980, event)]
  for other in ["hire", "rehire", "retirement"] {
    if each(false, true) { rows.push(event_in(2000, other)) }
  }

  expect verdicts(rows)[..2].all(told => told.contains(" fit "))
}

test "a rule holds whichever name it or the export uses for an event" {
  names = each(
    ["birth", "ميلاد", "الميلاد", "Birth"],
    ["hire", "hiring", "تعيين", "التعيين"],
    ["promotion", "ترقية", "ترقيه", "الترقية"],
    ["transfer", "نقل", "النقل", "Transfer"],
    ["retirement", "تقاعد", "التقاعد", "Retirement"],
    ["leave", "leaves", "إجازة", "الإجازات"],
  )
  order = rules.parse("before,after\naward,{each(names)}").rules
  expect verdicts([row("award", "25/1/2000"), event_in(1999, each(names))], order: order)[0]
    == "no readings fit award before {names[0]} (rows 2 and 3)"
}

test "what a rule says about a start reaches the end" {
  rows = [row("hire", "25/1/2000"), row("sick leave", "20/5/12", end: "24/5/12", duration: "5")]
  expect verdicts(rows) == ["2000-01-25", "2012-05-20", "2012-05-24"]
}

test "a rule's gap can rule out a reading beyond the table" {
  rows = [row("birth", "25/1/85"), row("hire", "25/1/2015")]
  expect verdicts(rows)[0] == several
  expect verdicts(rows, order: rules.parse("before,after,at_most\nbirth,hire,40 years").rules)[0]
    == "1985-01-25"
  expect verdicts(rows, order: rules.parse("before,after,at_least\nbirth,hire,40 years").rules)[0]
    == "the table of months doesn't reach this date"
}

test "a broken rule holds back the dates that are linked to it" {
  evidence = "hire before promotion (rows 2 and 3)"
  rows = [
    row("hire", "25/1/2000"),
    row("promotion", "25/1/1999"),
    row("transfer", "5/5/12"),
    row("award", "25/1/2001"),
  ]
  expect verdicts(rows) == [
    "no readings fit {evidence}",
    "no readings fit {evidence}",
    "held back until other dates fit {evidence}",
    "2001-01-25",
  ]
}

test "a rule about leave covers every kind, in Arabic too" {
  order = rules.parse("before,after\nتعيين,إجازة").rules
  rows = [row("تعيين", "25/1/2000"), row("إجازة مرضية", "20/1/1999", end: "25/1/1999")]
  expect verdicts(rows, order: order)[1] == "no readings fit hire before leave (rows 2 and 3)"
}

test "a rule about leave covers just the rows that have an end or a decision about one" {
  event = each("leave", "إجازة", "leave encashment", "vacation pay")
  (end, decision) = (each("", " ", "25/1/2000", "illegible"), each("", "\u{a0}", "2000-01-25 G"))
  (rule, settled) = each(("leave,award", "2012-05-05"), ("award,leave", "1991-11-13"))
  (weekday, duration) = each(("", ""), ("Tue", ""), ("", "1"))
  away = row(
    event,
    "25/1/2000",
    end: end,
    end_weekday: weekday,
    duration: duration,
    end_decision: decision,
  )
  found = verdicts([row("award", "5/5/12"), away], order: rules.parse("before,after\n{rule}").rules)
  if end is "" | " " and decision is "" | "\u{a0}" {
    expect found == [several, "2000-01-25", "no date is given"]
  } else {
    expect found[0] == settled
  }
}

test "a rule that names one kind of leave covers it even without an end" {
  order = rules.parse("before,after\nretirement,leave encashment").rules
  rows = [row("retirement", "03/04/2020"), row("leave encashment", "25/03/2020")]
  expect verdicts(rows, order: order)[0] == "2020-03-04"
}

test "no rule is accepted and then ignored" {
  names = ["birth", "hire", "rehire", "promotion", "retirement", "leave", "award"]
  (before, after) = (each(names), each(names))
  (gaps, breaking_year) = each((",", 1999), ("5 years,", 2001), (",5 years", 2010))
  order = rules.parse("before,after,at_least,at_most\n{before},{after},{gaps}").rules catch _ {
    expect before == after or before == "rehire" or after == "rehire"
    expect (before, after) != ("birth", "rehire") or gaps == ",5 years"
    return
  }

  expect verdicts([event_in(2000, before), event_in(breaking_year, after)], order: order)[0]
    .starts_with("no readings fit")
}

test "a promotion before a birth isn't settled, though there's no hire" with scenarios {
  text = """
    person,event,date
    1,birth,20/06/1990
    1,promotion,20/06/1980
    2,birth,20/06/1992
    2,transfer,5/5/12
    3,hire,20/06/5
    """
  with_export(text, months_of_1412, () => {
    expect run_command(command())
      == CommandResult { exit_code: 1, stdout: "5 records: 2 settled, 3 for a clerk\n" }
    expect listed() == ["2 date", "3 date", "6 date"]
    expect output("records.csv").contains("2,transfer,5/5/12,2012-05-05,,settled")
  })
}

test "a leave encashment doesn't settle a retirement" with scenarios {
  text = """
    person,event,date,end
    1,retirement,03/04/2020,
    1,leave encashment,25/03/2020,
    2,retirement,03/04/2020,
    2,annual leave,25/03/2020,26/03/2020
    """
  months = "year,month,start\n1441,7,2020-02-25\n1441,8,2020-03-26\n1441,9,2020-04-24\n"
  with_export(text, months, () => {
    expect run_command(command())
      == CommandResult { exit_code: 1, stdout: "4 records: 2 settled, 2 for a clerk\n" }
    expect listed() == ["2 date", "3 end"]
  })
}

test "the office's rules replace the standard ones" with scenarios {
  with_export("person,event,date\n7,hire,25/1/2000\n7,promotion,5/5/12\n", () => {
    write_file("rules.csv", "before,after\npromotion,hire\n")
    expect run_command(command("--rules rules.csv")).exit_code == 0
    expect output("records.csv").ends_with("7,promotion,5/5/12,1991-11-13,,settled")
    expect output("readings.csv")
      .ends_with("ruled out,it doesn't fit promotion before hire (rows 3 and 2)")
  })
}

test "a rule's gaps settle a birth or hold it back, and a rehire may be at any age" with scenarios {
  text = """
    person,event,date
    1,birth,25/1/85
    1,hire,25/1/2015
    2,birth,25/1/2005
    2,hire,25/1/2015
    3,birth,25/1/1960
    3,rehire,25/1/2015
    """
  with_export(text, months_of_1445, () => {
    write_file("rules.csv", "before,after,at_least,at_most\nbirth,hire,15 years,40 years\n")
    expect run_command(command("--rules rules.csv"))
      == CommandResult { exit_code: 1, stdout: "6 records: 4 settled, 2 for a clerk\n" }
    expect column("records.csv", "converted_date")
      == ["1985-01-25", "2015-01-25", "", "", "1960-01-25", "2015-01-25"]
  })
}

test "a rule that would never be applied is refused" with scenarios {
  with_export("person,event,date\n7,retirement,25/01/2010\n7,rehire,25/01/2005\n", () => {
    write_file("rules.csv", "before,after\nretirement,rehire\n")
    expect_refusal(
      command("--rules rules.csv"),
      "rules.csv: row 2: only a birth can be put before a rehire, with no at_most, and nothing after",
    )
  })
}

const two_events = "person,event,date\n1,hire,20/06/2005\n1,promotion,20/06/2010\n"

test "a misspelled heading in the rules is refused" with scenarios {
  with_export(two_events, () => {
    write_file("rules.csv", "before,after,atleast\nhire,promotion,1 year\n")
    expect_refusal(
      command("--rules rules.csv"),
      "rules.csv: row 1: the heading atleast isn't one of before, after, at_least, at_most, note",
    )
  })
}

fn warning(row: Int, event: Str) -> Text {
  "onecal: warning: rules.csv: row {row}: no row of the export has the event {event}\n"
}

test "a misspelled event in the rules gets a warning" with scenarios {
  with_export(two_events, () => {
    write_file("rules.csv", "before,after,note\nhire,promtion,typed in haste\nhire,retirement,\n")
    expect run_command(command("--rules rules.csv")) == CommandResult {
      stdout: "2 records: 2 settled, 0 for a clerk\n",
      stderr: warning(2, "promtion"),
    }
  })
}

test "just the names that aren't standard and match no row get a warning" with scenarios {
  known = [
    "Birth", "hiring", "الترقية", "transfer", "Leaves", "retirement", "pay_rise", "Sick Leave",
  ]
  unknown = ["Hier", "pay_rises", "annual leave", "vacation", "إعارة"]
  var rules_text = "before,after\nbirth,reinstated\n\n", expected = "", row = 4
  for name in known[..] + unknown {
    for pair in ["{name},award", "award,{name}"] {
      rules_text += "{pair}\n"
      if unknown.has(name) { expected += warning(row, name) }
      row += 1
    }
  }

  rules_text += "\"a\nb\",c\n"
  expected += warning(row, `a\x0ab`) + warning(row, "c")
  with_export("person,event,date\n1,award,5/5/12\n2,Pay Rise,25/1/2000\n,sick-leave,\n", () => {
    write_file("rules.csv", rules_text)
    expect run_command(command("--rules rules.csv")) == CommandResult {
      exit_code: 1,
      stdout: "3 records: 1 settled, 2 for a clerk\n",
      stderr: expected,
    }
  })
}

test "a warning changes no result" with scenarios {
  with_export("person,event,date\n7,hire,25/1/2000\n7,promotion,5/5/12\n8,hire,5/5/12\n", () => {
    write_file("rules.csv", "before,after\nhire,promotion\n")
    quiet = run_command(command("--rules rules.csv", out: "out2"))
    write_file("rules.csv", "before,after\nhire,promotion\naward,hire\n")
    expect run_command(command("--rules rules.csv"))
      == CommandResult { ..quiet, stderr: warning(3, "award") }
    for report in Report.all {
      expect read_file("out2/{report.file_name}") == (read_file("out/{report.file_name}") else "")
    }
  })
}
