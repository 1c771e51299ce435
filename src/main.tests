// These tests run the real main on a simulated machine.
import csv
import server/scenarios { CommandResult, check_all_or_nothing, read_file, run_command, write_file }
import ./helpers

const command = "export.csv --months months.csv --from 1950-01-01 --to 2027-12-31 --out out"

fn with_export(text: Str, scene: fn()) {
  months = helpers.table_text(1400, 1450)
  scenarios.run(
    main,
    autostart: false,
    files: [("export.csv", text), ("months.csv", months)],
    scene,
  )
}

fn output(name: Str) -> Text {
  (read_file("out/{name}") else panic("{name} wasn't written")).replace("\r\n", "\n").trim_end()
}

const small_export = """
  person,event,date,weekday
  7,hire,05/03/12 G,Thu
  8,hire,25/9/1445,
  9,hire,5/5/12,
  """

test "every row becomes a record, with its date if that's settled" with scenarios {
  with_export(small_export, () => {
    expect run_command(command)
      == CommandResult { exit_code: 1, stdout: "3 records: 2 settled, 1 for a clerk\n" }
    expect output("records.csv") == """
      person,event,date,weekday,converted_date,converted_end,conversion
      7,hire,05/03/12 G,Thu,2012-05-03,,settled
      8,hire,25/9/1445,,2024-04-04,,settled
      9,hire,5/5/12,,,,needs clerk
      """
  })
}

test "the original text is kept, whatever it is" (cells: List<(Text, Text, Text)>) with scenarios {
  var rows: List<List<Text>> = [
    ["person", "event", "date", "Remarks"],
    ["7", "=1", " ١/٢/٣ ", "a\n\"b"],
  ]
  for (event, date, remark) in cells { rows.push(["7", event, date, remark]) }
  var writer = csv.Writer.for_programs(',')
  for row in rows { writer.write_row(row) }
  with_export(writer.take_text(), () => {
    expect run_command(command).exit_code == 1
    records = csv.rows(read_file("out/records.csv") else "", ',')
    expect records.map(record => copy record[..4]) == rows
  })
}

test "an export with no rows has nothing for a clerk" with scenarios {
  with_export("person,event,date\n", () => {
    expect run_command(command) == CommandResult { stdout: "0 records: 0 settled, 0 for a clerk\n" }
  })
}

fn expect_refusal(arguments: Str, message: Str) {
  expect run_command(arguments) == CommandResult { exit_code: 2, stderr: "onecal: {message}\n" }
  expect read_file("out/records.csv") is none
}

test "bad input is refused, and nothing is written" with scenarios {
  with_export("person,date\n", () => {
    expect_refusal(command, "export.csv: row 1: there is no column called event")
    write_file("export.csv", "person,event,date,conversion\n")
    expect_refusal(
      command,
      "export.csv: row 1: the output needs the column name conversion for itself",
    )
    expect_refusal(command.replace("months.csv", "x"), "x: no such file or folder")
    backwards = run_command(command.replace("1950", "2050"))
    expect backwards.exit_code == 2 and backwards.stderr.contains("--from is after --to")
  })
}

test "earlier results are never replaced" with scenarios {
  with_export(small_export, () => {
    expect run_command(command).exit_code == 1
    write_file("out/records.csv", "a clerk's work")
    expect run_command(command).exit_code == 3
    expect output("records.csv") == "a clerk's work"
  })
}

test "whatever fails, the results are all there or not there" with scenarios {
  with_export("person,event,date\n8,hire,25/9/1445\n", () => check_all_or_nothing(command))
}
