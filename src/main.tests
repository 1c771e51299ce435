// Helpers that run the real main on a simulated machine, and tests of the command as a whole. The
// tests of each subject, such as decisions, are in subjects/.
import csv
import server/scenarios { CommandResult, check_all_or_nothing, read_file, run_command, write_file }
import ./helpers { months_of_1445 }

// Returns the arguments that convert export.csv by months.csv, with any other `options`.
pub fn command(
  options: Str = "",
  from: Str = "1950-01-01",
  to: Str = "2026-12-31",
  months: Str = "months.csv",
  out: Str = "out",
) -> Text {
  "export.csv --months {months} --from {from} --to {to} --out {out} {options}"
}

// Runs `scene` on a machine that has this text in export.csv, and `months` in months.csv.
pub fn with_export(text: Str, months: Str = helpers.table_text(1400, 1450), scene: fn()) {
  scenarios.run(
    main,
    autostart: false,
    files: [("export.csv", text), ("months.csv", months)],
    scene,
  )
}

// Returns a result's cells with commas between them, and without the quotes that CSV may add.
pub fn output(name: Str) -> Text {
  text = read_file("out/{name}") else panic("{name} wasn't written")
  expect text.starts_with("\u{feff}") == (name is "readings.csv" | "clerk.csv")
  csv.rows(text, ',').map(cells => cells.join(",")).join("\n")
}

// Returns the cells under one of a result's headings.
pub fn column(name: Str, heading: Str) -> List<Text> {
  rows = csv.rows(read_file("out/{name}") else panic("{name} wasn't written"), ',')
  at = rows[0].find(heading) else panic("{name} has no column called {heading}")
  rows[1..].map(cells => cells[at])
}

// Gives the row and the field of each entry on the clerk's list.
pub fn listed() -> List<Text> {
  fields = column("clerk.csv", "field")
  var entries = List<Text>()
  for at, row in column("clerk.csv", "row") { entries.push("{row} {fields[at]}") }
  entries
}

pub fn expect_refusal(arguments: Str, message: Str) {
  expect run_command(arguments) == CommandResult { exit_code: 2, stderr: "onecal: {message}\n" }
  expect read_file("out/records.csv") is none
}

const small_export = """
  person,event,date,weekday
  7,hire,05/03/12 G,Thu
  8,hire,25/9/1445,
  9,hire,5/5/12,
  """

test "every row becomes a record, with its date if that's settled" with scenarios {
  with_export(small_export, () => {
    expect run_command(command())
      == CommandResult { exit_code: 1, stdout: "3 records: 2 settled, 1 for a clerk\n" }
    expect output("records.csv") == """
      person,event,date,weekday,converted_date,converted_end,conversion
      7,hire,05/03/12 G,Thu,2012-05-03,,settled
      8,hire,25/9/1445,,2024-04-04,,settled
      9,hire,5/5/12,,,,needs clerk
      """
  })
}

test "every reading is listed, with what became of it" with scenarios {
  with_export(small_export + "\n10,birth,25/1/1385,", () => {
    _ = run_command(command())
    expect output("readings.csv") == """
      row,person,event,field,original,reading,gregorian,weekday,status,reason
      2,7,hire,date,'05/03/12 G,2012-05-03 G,2012-05-03,Thursday,settled,
      2,7,hire,date,'05/03/12 G,2012-03-05 G,2012-03-05,Monday,ruled out,it isn't a Thursday
      3,8,hire,date,'25/9/1445,1445-09-25 H,2024-04-04,Thursday,settled,
      4,9,hire,date,'5/5/12,2012-05-05 G,2012-05-05,Saturday,possible,
      4,9,hire,date,'5/5/12,1412-05-05 H,1991-11-13,Wednesday,possible,
      5,10,birth,date,'25/1/1385,1385-01-25 H,beyond the table,,possible,
      """
  })
}

test "the clerk is told what's wrong with each entry" with scenarios {
  text = """
    person,event,date,weekday,end,end_weekday
    1,hire,5/5/12,,,
    2,hire,25/9/1445,Fri,,
    3,hire,25/9/1445,5,,
    4,hire,=today(),,,
    5,hire,31/2/12,,,
    6,birth,25/1/1385,,,
    7,course,25/9/1445,,,Sun
    8,hire,25/9/1445,,,
    """
  with_export(text, () => {
    _ = run_command(command())
    expect output("clerk.csv") == """
      row,person,event,field,original,problem,readings
      2,1,hire,date,'5/5/12,several readings remain,2012-05-05 G (Saturday); 1412-05-05 H (Wednesday 1991-11-13)
      3,2,hire,date,'25/9/1445,no reading is a Friday,1445-09-25 H (Thursday 2024-04-04)
      4,3,hire,date,'25/9/1445,the weekday can't be read,1445-09-25 H (Thursday 2024-04-04)
      5,4,hire,date,'=today(),the text can't be read as a date,
      6,5,hire,date,'31/2/12,neither calendar has such a date between --from and --to,
      7,6,birth,date,'25/1/1385,the table of months doesn't reach this date,1385-01-25 H (beyond the table)
      8,7,course,end,,no date is given,
      """
  })
}

test "the records can be in Hijri, as far as the table reaches" with scenarios {
  with_export("person,event,date,end\n1,leave,25/8/1445,25/3/2024\n1,birth,25/1/1970,\n", () => {
    expect run_command(command("--calendar hijri")).exit_code == 1
    expect output("records.csv") == """
      person,event,date,end,converted_date,converted_end,conversion
      1,leave,25/8/1445,25/3/2024,1445-08-25,1445-09-15,settled
      1,birth,25/1/1970,,,,needs clerk
      """
    expect output("leave.csv") == """
      row,person,event,original_date,original_end,first,last,days,in_ramadan
      2,1,leave,25/8/1445,25/3/2024,1445-08-25,1445-08-29,5,no
      2,1,leave,25/8/1445,25/3/2024,1445-09-01,1445-09-15,15,yes
      """
    expect output("clerk.csv")
      .contains("3,1,birth,date,'25/1/1970,the table of months doesn't reach")
  })
}

test "the original text is kept, whatever it is" (cells: List<(Text, Text, Text)>) with scenarios {
  var rows: List<List<Text>> = [
    ["person", "event", "date", "Remarks"],
    ["7", "=1", " ١/٢/٣ ", "a\n\"b"],
  ]
  for (event, date, remark) in cells { rows.push(["7", event, date, remark]) }
  var writer = csv.Writer.for_programs(',')
  for row in rows { writer.write_row(row) }
  with_export(writer.take_text(), () => {
    expect run_command(command()).exit_code == 1
    records = csv.rows(read_file("out/records.csv") else "", ',')
    expect records.map(record => copy record[..4]) == rows
  })
}

test "a table pasted into a cell doesn't get the export refused" with scenarios {
  with_export("person,event,date\n7,=1,\"a\nb\"\n7,,\"\t\n\t\n\t\n\ta\"\n", () => {
    expect run_command(command())
      == CommandResult { exit_code: 1, stdout: "2 records: 0 settled, 2 for a clerk\n" }
  })
}

test "an export with no rows has nothing for a clerk" with scenarios {
  with_export("person,event,date\n", () => {
    expect run_command(command())
      == CommandResult { stdout: "0 records: 0 settled, 0 for a clerk\n" }
  })
}

test "bad input is refused, and nothing is written" with scenarios {
  with_export("person,date\n", () => {
    expect_refusal(command(), "export.csv: row 1: there is no column called event")
    write_file("export.csv", "person,event,date,conversion\n")
    expect_refusal(
      command(),
      "export.csv: row 1: the output needs the column name conversion for itself",
    )
    expect_refusal(command(months: "x"), "x: no such file or folder")
    backwards = run_command(command(from: "2050-01-01"))
    expect backwards.exit_code == 2 and backwards.stderr.contains("--from is after --to")
  })
}

test "earlier results are never replaced" with scenarios {
  with_export(small_export, () => {
    expect run_command(command()).exit_code == 1
    write_file("out/records.csv", "a clerk's work")
    expect run_command(command())
      == CommandResult { exit_code: 3, stderr: "onecal: can't create out: it already exists\n" }
    expect output("records.csv") == "a clerk's work"
  })
}

test "a folder that only has a clerk's list is left as it was" with scenarios {
  with_export("person,event,date\n1,hire,20/06/2005\n", months_of_1445, () => {
    write_file("out/clerk.csv", "a clerk's work\n")
    expect run_command(command())
      == CommandResult { exit_code: 3, stderr: "onecal: can't create out: it already exists\n" }
    expect Report.all.filter_map(report => read_file("out/{report.file_name}"))
      == ["a clerk's work\n"]
  })
}

test "whatever fails, the results are all there or not there" with scenarios {
  with_export("person,event,date\n8,hire,25/9/1445\n", () => check_all_or_nothing(command()))
}
