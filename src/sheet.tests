test "columns are found however their headings are typed" {
  sheet = parse("\u{feff}Person; End Weekday \r\n7; Monday\r\n", "person")
  expect sheet.column("end_weekday") == 1
  expect sheet.rows[0].cell(1) == " Monday"
  expect sheet.rows[0].cell(sheet.find_column("duration")) == ""
  expect sheet.column("date") fails BadSheet { row: 1, message: "there is no column called date" }
}

test "empty rows are skipped, but still counted" {
  expect parse("a,b\n\n,\n1,2\n", "a").rows == [Row { number: 4, cells: ["1", "2"] }]
}

test "a damaged file is refused" {
  expect parse("", "a") fails BadSheet { row: 1, message: "there is no row of headings" }
  expect parse("a,b\n1,2\n3\n", "a") fails BadSheet {
    row: 3,
    message: "expected 2 cells, but found 1",
  }

  expect parse("a,b\n1,\"2\n", "a") fails BadSheet { row: 2, .. }
  expect parse("date,Date\n", "date").column("date") fails BadSheet {
    row: 1,
    message: "two columns are called date",
  }
}

test "a stray quote is reported at its row, though a cell above it has several lines" {
  expect parse("a,b\n1,\"x\ny\nz\"\n2,5\" x\n", "a") fails BadSheet { row: 3, .. }
}

fn row_at_fault(text: Str, column: Str) -> Int? {
  _ = parse(text, "a").column(column) catch problem { return problem.row }
  none
}

test "every problem is reported at the row that a spreadsheet shows" {
  (blanks, remark) = (each(0, 2), each("x", "\"x\ny\nz\""))
  top = "\n".repeat(blanks) + "a,b,B\n1,2,{remark}\n\n"
  damaged = each("1,2", "1,2,3,4", "1,2,\"3", "1,2,3\"", "{remark},2,\"3\"x")
  expect row_at_fault(top + damaged, "a") == blanks + 4
  expect row_at_fault(top, each("b", "c")) == blanks + 1
}
