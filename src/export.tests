import csv

test "an export is read back as it was written, whatever separators are in its cells" {
  separator: csv.Separator = each(',', ';', '\t', '|')
  other = each(",", ";", "\t", "|")
  headings: List<Text> = ["event", each("name", "a{other}b".repeat(6)), "Person", "date"]
  remark = each("a{other}b", "a{other}b\n".repeat(6), "Grades:" + "\n2019{other} A".repeat(6))
  rows = List<List<Text>>.filled(each(0, 1, 3), ["hire", remark, "7", "1{other}2{other}12"])

  var writer = csv.Writer.for_programs(separator)
  if each(false, true) { writer.write_row(["", "", "", ""]) }
  for cells in [headings] + rows { writer.write_row(cells) }
  export = Export.parse(writer.take_text())
  expect export.headings == headings and export.rows.map(row => row.cells) == rows
}
