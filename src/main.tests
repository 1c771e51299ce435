// Helpers that run the real main on a simulated machine, and tests of the command as a whole. The
// tests of each subject, such as decisions, are in subjects/.
import csv
import server/scenarios { CommandResult, check_all_or_nothing, read_file, run_command, write_file }
import ./helpers { months_of_1412, months_of_1440, months_of_1445 }

// Returns the arguments that convert export.csv by months.csv, with any other `options`.
pub fn command(
  options: Str = "",
  from: Str = "1950-01-01",
  to: Str = "2026-12-31",
  months: Str = "months.csv",
  out: Str = "out",
) -> Text {
  "export.csv --months {months} --from {from} --to {to} --out {out} {options}"
}

// Runs `scene` on a machine that has this text in export.csv, and `months` in months.csv.
pub fn with_export(text: Str, months: Str = helpers.table_text(1400, 1450), scene: fn()) {
  scenarios.run(
    main,
    autostart: false,
    files: [("export.csv", text), ("months.csv", months)],
    scene,
  )
}

// Returns a result's cells with commas between them, and without the quotes that CSV may add.
pub fn output(name: Str) -> Text {
  text = read_file("out/{name}") else panic("{name} wasn't written")
  expect text.starts_with("\u{feff}") == (name is "readings.csv" | "clerk.csv")
  csv.rows(text, ',').map(cells => cells.join(",")).join("\n")
}

// Returns the cells under one of a result's headings.
pub fn column(name: Str, heading: Str) -> List<Text> {
  rows = csv.rows(read_file("out/{name}") else panic("{name} wasn't written"), ',')
  at = rows[0].find(heading) else panic("{name} has no column called {heading}")
  rows[1..].map(cells => cells[at])
}

// Gives the row and the field of each entry on the clerk's list.
pub fn listed() -> List<Text> {
  fields = column("clerk.csv", "field")
  var entries = List<Text>()
  for at, row in column("clerk.csv", "row") { entries.push("{row} {fields[at]}") }
  entries
}

pub fn expect_refusal(arguments: Str, message: Str) {
  expect run_command(arguments) == CommandResult { exit_code: 2, stderr: "onecal: {message}\n" }
  expect read_file("out/records.csv") is none
}

const small_export = """
  person,event,date,weekday
  7,hire,05/03/12 G,Thu
  8,hire,25/9/1445,
  9,hire,5/5/12,
  """

test "every row becomes a record, with its date if that's settled" with scenarios {
  with_export(small_export, () => {
    expect run_command(command())
      == CommandResult { exit_code: 1, stdout: "3 records: 2 settled, 1 for a clerk\n" }
    expect output("records.csv") == """
      person,event,date,weekday,converted_date,converted_end,conversion
      7,hire,05/03/12 G,Thu,2012-05-03,,settled
      8,hire,25/9/1445,,2024-04-04,,settled
      9,hire,5/5/12,,,,needs clerk
      """
  })
}

test "every reading is listed, with what became of it" with scenarios {
  with_export(small_export + "\n10,birth,25/1/1385,", () => {
    _ = run_command(command())
    expect output("readings.csv") == """
      row,person,event,field,original,reading,gregorian,weekday,status,reason
      2,7,hire,date,'05/03/12 G,2012-05-03 G,2012-05-03,Thursday,settled,
      2,7,hire,date,'05/03/12 G,2012-03-05 G,2012-03-05,Monday,ruled out,it isn't a Thursday
      3,8,hire,date,'25/9/1445,1445-09-25 H,2024-04-04,Thursday,settled,
      4,9,hire,date,'5/5/12,2012-05-05 G,2012-05-05,Saturday,possible,
      4,9,hire,date,'5/5/12,1412-05-05 H,1991-11-13,Wednesday,possible,
      5,10,birth,date,'25/1/1385,1385-01-25 H,beyond the table,,possible,
      """
  })
}

test "a period's readings are listed under their own field, settled or not" with scenarios {
  text = """
    person,event,date,end,duration
    1,course,3/4/12,5/4/2012,3
    2,course,25/1/2012,26/1/2012,9
    """
  with_export(text, () => {
    _ = run_command(command())
    misfit = "ruled out,it doesn't fit the duration of 3 (row 2)"
    expect output("readings.csv") == """
      row,person,event,field,original,reading,gregorian,weekday,status,reason
      2,1,course,date,'3/4/12,2012-04-03 G,2012-04-03,Tuesday,settled,
      2,1,course,date,'3/4/12,2012-03-04 G,2012-03-04,Sunday,{misfit}
      2,1,course,date,'3/4/12,1412-04-03 H,1991-10-13,Sunday,{misfit}
      2,1,course,date,'3/4/12,1412-03-04 H,1991-09-14,Saturday,{misfit}
      2,1,course,end,'5/4/2012,2012-04-05 G,2012-04-05,Thursday,settled,
      2,1,course,end,'5/4/2012,2012-05-04 G,2012-05-04,Friday,{misfit}
      3,2,course,date,'25/1/2012,2012-01-25 G,2012-01-25,Wednesday,possible,
      3,2,course,end,'26/1/2012,2012-01-26 G,2012-01-26,Thursday,possible,
      """
  })
}

test "the clerk is told what's wrong with each entry" with scenarios {
  text = """
    person,event,date,weekday,end,end_weekday
    1,hire,5/5/12,,,
    2,hire,25/9/1445,Fri,,
    3,hire,25/9/1445,5,,
    4,hire,=today(),,,
    5,hire,31/2/12,,,
    6,birth,25/1/1385,,,
    7,course,25/9/1445,,,Sun
    8,hire,25/9/1445,,,
    """
  with_export(text, () => {
    _ = run_command(command())
    expect output("clerk.csv") == """
      row,person,event,field,original,problem,readings
      2,1,hire,date,'5/5/12,several readings remain,2012-05-05 G (Saturday); 1412-05-05 H (Wednesday 1991-11-13)
      3,2,hire,date,'25/9/1445,no reading is a Friday,1445-09-25 H (Thursday 2024-04-04)
      4,3,hire,date,'25/9/1445,the weekday can't be read,1445-09-25 H (Thursday 2024-04-04)
      5,4,hire,date,'=today(),the text can't be read as a date,
      6,5,hire,date,'31/2/12,neither calendar has such a date between --from and --to,
      7,6,birth,date,'25/1/1385,the table of months doesn't reach this date,1385-01-25 H (beyond the table)
      8,7,course,end,,no date is given,
      """
  })
}

test "a year of one digit isn't blamed on the range" with scenarios {
  with_export("person,event,date\n3,hire,20/06/5\n", () => {
    expect run_command(command()).exit_code == 1
    expect output("clerk.csv").ends_with("2,3,hire,date,'20/06/5,the text can't be read as a date,")
  })
}

test "--year-first keeps a date open that would otherwise be settled" with scenarios {
  with_export("person,event,date\n7,hire,25/01/12 G\n", () => {
    expect run_command(command(out: "out2")).exit_code == 0
    expect run_command(command("--year-first")).exit_code == 1
    expect output("clerk.csv")
      .ends_with("2012-01-25 G (Wednesday); 2025-01-12 G (Sunday); 2025-12-01 G (Monday)")
  })
}

test "leave is split at Ramadan, or else goes to the clerk" with scenarios {
  text = """
    person,event,date,end,duration
    1,annual leave,25/8/1445,15/4/2024,41
    2,course,25/8/1445,15/4/2024,41
    3,leave,25/8/1445,,
    4,leave,25/1/1970,26/1/1970,
    """
  with_export(text, () => {
    expect run_command(command()).stdout == "4 records: 2 settled, 2 for a clerk\n"
    expect output("leave.csv") == """
      row,person,event,original_date,original_end,first,last,days,in_ramadan
      2,1,annual leave,25/8/1445,15/4/2024,2024-03-06,2024-03-10,5,no
      2,1,annual leave,25/8/1445,15/4/2024,2024-03-11,2024-04-09,30,yes
      2,1,annual leave,25/8/1445,15/4/2024,2024-04-10,2024-04-15,6,no
      """
    expect output("clerk.csv") == """
      row,person,event,field,original,problem,readings
      4,3,leave,end,,no date is given,
      5,4,leave,date,'25/1/1970,the leave can't be split, since the table of months doesn't cover all of it,
      """
  })
}

test "leave is split however its name is written" with scenarios {
  event =
    each("Leave/Sick", "leave: sick", "leave(annual)", "sickleave", "Annual Leaves", "إجازات سنوية")
  with_export("person,event,date,end\n1,{event},25/08/1445,25/09/1445\n", () => {
    expect run_command(command()).exit_code == 0
    expect output("leave.csv") == """
      row,person,event,original_date,original_end,first,last,days,in_ramadan
      2,1,{event},25/08/1445,25/09/1445,2024-03-06,2024-03-10,5,no
      2,1,{event},25/08/1445,25/09/1445,2024-03-11,2024-04-04,25,yes
      """
  })
}

test "a vacation is split, or else goes to the clerk" with scenarios {
  text = """
    person,event,date,end
    1,vacation,25/08/1445,25/09/1445
    2,Summer Vacation,20/06/2023,25/06/2023
    """
  with_export(text, months_of_1445, () => {
    expect run_command(command())
      == CommandResult { exit_code: 1, stdout: "2 records: 1 settled, 1 for a clerk\n" }
    expect output("leave.csv") == """
      row,person,event,original_date,original_end,first,last,days,in_ramadan
      2,1,vacation,25/08/1445,25/09/1445,2024-03-06,2024-03-10,5,no
      2,1,vacation,25/08/1445,25/09/1445,2024-03-11,2024-04-04,25,yes
      """
  })
}

test "leave with one letter before the word is split, or else goes to the clerk" with scenarios {
  text = """
    person,event,date,end
    1,SLeave,25/02/2024,20/03/2024
    2,ALeave,25/02/2024,20/03/2024
    3,SLEAVE,20/06/2023,25/06/2023
    4,AVacation,20/06/2023,25/06/2023
    5,leaver,20/06/2023,25/06/2023
    """
  with_export(text, months_of_1445, () => {
    expect run_command(command())
      == CommandResult { exit_code: 1, stdout: "5 records: 3 settled, 2 for a clerk\n" }
    expect listed() == ["4 date", "5 date"]
    expect output("leave.csv") == """
      row,person,event,original_date,original_end,first,last,days,in_ramadan
      2,1,SLeave,25/02/2024,20/03/2024,2024-02-25,2024-03-10,15,no
      2,1,SLeave,25/02/2024,20/03/2024,2024-03-11,2024-03-20,10,yes
      3,2,ALeave,25/02/2024,20/03/2024,2024-02-25,2024-03-10,15,no
      3,2,ALeave,25/02/2024,20/03/2024,2024-03-11,2024-03-20,10,yes
      """
  })
}

test "the records can be in Hijri, as far as the table reaches" with scenarios {
  with_export("person,event,date,end\n1,leave,25/8/1445,25/3/2024\n1,birth,25/1/1970,\n", () => {
    expect run_command(command("--calendar hijri")).exit_code == 1
    expect output("records.csv") == """
      person,event,date,end,converted_date,converted_end,conversion
      1,leave,25/8/1445,25/3/2024,1445-08-25,1445-09-15,settled
      1,birth,25/1/1970,,,,needs clerk
      """
    expect output("leave.csv") == """
      row,person,event,original_date,original_end,first,last,days,in_ramadan
      2,1,leave,25/8/1445,25/3/2024,1445-08-25,1445-08-29,5,no
      2,1,leave,25/8/1445,25/3/2024,1445-09-01,1445-09-15,15,yes
      """
    expect output("clerk.csv")
      .contains("3,1,birth,date,'25/1/1970,the table of months doesn't reach")
  })
}

test "the original text is kept, whatever it is" (cells: List<(Text, Text, Text)>) with scenarios {
  var rows: List<List<Text>> = [
    ["person", "event", "date", "Remarks"],
    ["7", "=1", " ١/٢/٣ ", "a\n\"b"],
  ]
  for (event, date, remark) in cells { rows.push(["7", event, date, remark]) }
  var writer = csv.Writer.for_programs(',')
  for row in rows { writer.write_row(row) }
  with_export(writer.take_text(), () => {
    expect run_command(command()).exit_code == 1
    records = csv.rows(read_file("out/records.csv") else "", ',')
    expect records.map(record => copy record[..4]) == rows
  })
}

test "a table pasted into a cell doesn't get the export refused" with scenarios {
  with_export("person,event,date\n7,=1,\"a\nb\"\n7,,\"\t\n\t\n\t\n\ta\"\n", () => {
    expect run_command(command())
      == CommandResult { exit_code: 1, stdout: "2 records: 0 settled, 2 for a clerk\n" }
  })
}

test "an export with no rows has nothing for a clerk" with scenarios {
  with_export("person,event,date\n", () => {
    expect run_command(command())
      == CommandResult { stdout: "0 records: 0 settled, 0 for a clerk\n" }
  })
}

test "bad input is refused, and nothing is written" with scenarios {
  with_export("person,date\n", () => {
    expect_refusal(command(), "export.csv: row 1: there is no column called event")
    write_file("export.csv", "person,event,date,conversion\n")
    expect_refusal(
      command(),
      "export.csv: row 1: the output needs the column name conversion for itself",
    )
    expect_refusal(command(months: "x"), "x: no such file or folder")
    backwards = run_command(command(from: "2050-01-01"))
    expect backwards.exit_code == 2 and backwards.stderr.contains("--from is after --to")
  })
}

test "a table whose years have lost their century is refused" with scenarios {
  months = "year,month,start\n45,8,2024-02-11\n45,9,2024-03-11\n"
  with_export("person,event,date\n7,birth,25/01/85\n", months, () => {
    expect_refusal(command(), "months.csv: row 2: expected the year in full, such as 1445")
  })
}

const must_be_gregorian = "must be a Gregorian day, in the year 1600 or later"

test "a form whose limit is in Hijri is refused" with scenarios {
  sources = """
    source,calendar,order,from,to
    ledger,hijri,dmy,,1437-12-29
    ledger,gregorian,dmy,1438-01-01,
    """
  with_export("person,event,date,source\n1,hire,5/5/12,ledger\n", months_of_1412, () => {
    write_file("sources.csv", sources)
    expect_refusal(command("--sources sources.csv"), "sources.csv: row 2: to {must_be_gregorian}")
  })
}

test "a range in Hijri is refused" with scenarios {
  with_export("person,event,date\n1,hire,15/09/1445\n", months_of_1445, () => {
    expect run_command(command(from: "1400-01-01", to: "1448-12-29"))
      == CommandResult { exit_code: 2, stderr: "onecal: --to: {must_be_gregorian} (see --help)\n" }
    expect read_file("out/records.csv") is none
  })
}

test "an early --from only widens the range" with scenarios {
  with_export("person,event,date\n1,hire,20/06/2005\n", months_of_1445, () => {
    expect run_command(command(from: "1400-01-01"))
      == CommandResult { stdout: "1 record: 1 settled, 0 for a clerk\n" }
    expect column("records.csv", "converted_date") == ["2005-06-20"]
  })
}

// Gives each of some days on both sides of 1600.
fn day_around_1600() -> Text {
  "{each(1, 622, 1356, 1448, 1599, 1600, 2016, 9999).zero_pad(4)}-{each("01-01", "12-31")}"
}

// Checks a run on an empty export, in which `day` was the limit that a message would call `named`.
fn check_limit(named: Str, day: Str, ran: CommandResult) {
  if helpers.date(day).year < 1600 {
    expect ran.exit_code == 2 and ran.stderr.contains("{named} {must_be_gregorian}")
    expect read_file("out/records.csv") is none
  } else {
    expect ran == CommandResult { stdout: "0 records: 0 settled, 0 for a clerk\n" }
  }
}

test "--to is refused just if it's before 1600, whatever --from is" with scenarios {
  (from, to) = (each("0001-01-01", "1600-01-01"), day_around_1600())
  with_export("person,event,date\n", months_of_1445, () => {
    check_limit("--to:", to, run_command(command(from: from, to: to)))
  })
}

test "a form's limit is refused just if it's before 1600, whatever its other one is"
    with scenarios {
  day = day_around_1600()
  (named, limits) =
    each(("from", each("{day},", "{day},9999-12-31")), ("to", each(",{day}", "1600-01-01,{day}")))
  sources = "source,calendar,order,from,to\n*,{each("hijri", "gregorian")},dmy,{limits}\n"
  with_export("person,event,date\n", months_of_1440, () => {
    write_file("sources.csv", sources)
    check_limit("sources.csv: row 2: {named}", day, run_command(command("--sources sources.csv")))
  })
}

test "earlier results are never replaced" with scenarios {
  with_export(small_export, () => {
    expect run_command(command()).exit_code == 1
    write_file("out/records.csv", "a clerk's work")
    expect run_command(command())
      == CommandResult { exit_code: 3, stderr: "onecal: can't create out: it already exists\n" }
    expect output("records.csv") == "a clerk's work"
  })
}

test "whatever fails, the results are all there or not there" with scenarios {
  with_export("person,event,date\n8,hire,25/9/1445\n", () => check_all_or_nothing(command()))
}
