import csv

test "an export is read back as it was written, whatever separators are in its cells" {
  separator: csv.Separator = each(',', ';', '\t', '|')
  other = each(",", ";", "\t", "|")
  headings: List<Text> = ["event", each("name", "a{other}b".repeat(6)), "Person", "date"]
  remark = each("a{other}b", "a{other}b\n".repeat(6), "Grades:" + "\n2019{other} A".repeat(6))
  rows = List<List<Text>>.filled(each(0, 1, 3), ["hire", remark, "7", "1{other}2{other}12"])

  var writer = csv.Writer.for_programs(separator)
  if each(false, true) { writer.write_row(["", "", "", ""]) }
  for cells in [headings] + rows { writer.write_row(cells) }
  export = Export.parse(writer.take_text())
  expect export.headings == headings and export.rows.map(row => row.cells) == rows
}

fn parse_headings(others: Str, fills_ends: Bool = true) -> Export {
  Export.parse("person,event,date,duration,{others}", fills_ends: fills_ends)
}

test "ends aren't filled in beside any heading with the word end, unless there's an end column" {
  mark = each(" ", "_", "-", ".", "/", "2", "\u{a0}")
  word = each("end", "End", "END")
  heading = each(
    "{word}{mark}date",
    "leave{mark}{word}",
    "تاريخ{mark}{word}{mark}weekday",
    "{each("Leave", "HR")}End{each("", "Date", "ID")}",
    "{word}{each("Date", "Weekday", ".", "2")}",
  )
  others = each("{heading},note", "end_weekday,end_decision,{heading}")
  expect parse_headings(others) fails sheet.BadSheet {
    row: 1,
    message: "--fill-ends would ignore the column {heading}, so rename it end, or add an empty end column",
  }

  expect parse_headings(others, fills_ends: false).headings.has(heading)
  expect parse_headings("{others},{word}").headings.has(heading)
}

test "a heading that's known, or only has the letters of end, doesn't stop ends being filled in" {
  heading = each(
    ["end_weekday", "End Weekday", " END-DECISION", "weekend", "WEEKEND", "Weekend", "GENDER"][..]
      + ["calendar", "Endorsed", "ENDORSED", "HRAttendance", "until", ""]
  )
  expect parse_headings(heading).fills_ends
}
