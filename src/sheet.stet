// Reads the CSV files that the office supplies, finding their columns by name.
import csv
import ./words

// Something wrong with an input file. `row` is the number that a spreadsheet shows beside it.
pub data BadSheet { row: Int, message: Text }

pub data Row { number: Int, cells: List<Text> }

pub type Sheet { pub readonly headings: List<Text>, pub readonly rows: List<Row>, heading_row: Int }
  claim every row in @rows { row.cells.size == @headings.size }

// `heading` is one that the sheet has to have, by which its separator is found.
pub fn parse(text: Str, heading: Str) -> Sheet {
  var reader = csv.reader(text, separator_of(text, heading))
  if not next_row(edit reader) {
    fail BadSheet { row: 1, message: "there is no row of headings" }
  }

  var sheet = Sheet { headings: reader.row, rows: [], heading_row: reader.row_number }
  while next_row(edit reader) {
    if reader.row.size != sheet.headings.size {
      message = "expected {sheet.headings.size.with_noun("cell")}, but found {reader.row.size}"
      fail BadSheet { row: reader.row_number, message }
    }

    sheet.rows.push(Row { number: reader.row_number, cells: reader.row })
  }

  sheet
}

const separators: List<csv.Separator> = [',', ';', '\t', '|']

// Only the headings decide, since any other cell may have a table of its own in it. If the heading
// is missing, a guess will do to say what's wrong.
fn separator_of(text: Str, heading: Str) -> csv.Separator {
  for separator in separators {
    var reader = csv.reader(text, separator)
    has_row = next_row(edit reader) catch _ { false }  // A wrong separator misplaces the quotes.
    if has_row and reader.row.any(cell => words.as_name(cell) == words.as_name(heading)) {
      return separator
    }
  }

  csv.guess_separator(text)
}

// Skips rows that have nothing in them, which spreadsheets leave at the end of a file.
fn next_row(edit reader: csv.Reader) -> Bool {
  loop {
    has_row = reader.next() catch e {
      fail BadSheet { row: reader.row_number, message: "{e.kind.message()}" }
    }

    if not has_row { return false }
    if not reader.row.all(cell => words.is_blank(cell)) { return true }
  }
}

pub fn Sheet.find_column(self, name: Str) -> Int? {
  key = words.as_name(name)
  if @headings.count(heading => words.as_name(heading) == key) > 1 {
    fail @problem("two columns are called {name}")
  }

  @headings.find_where(heading => words.as_name(heading) == key)
}

pub fn Sheet.column(self, name: Str) -> Int {
  @find_column(name) else fail @problem("there is no column called {name}")
}

// Refuses any heading but these or a blank one.
pub fn Sheet.allow_only(self, names: [Text]) {
  for heading in @headings {
    if words.is_blank(heading) or names.any(name => words.as_name(name) == words.as_name(heading)) {
      continue
    }

    fail @problem("the heading {heading.trim()} isn't one of {names.join(", ")}")
  }
}

// A problem with the whole sheet is reported at its headings.
pub fn Sheet.problem(self, message: Str) -> BadSheet { BadSheet { row: @heading_row, message } }

// A column that the file leaves out is blank in every row.
pub fn Row.cell(self, column: Int?) -> Str {
  if column is some(at) { @cells[at] } else { "" }
}

pub fn Row.problem(self, message: Str) -> BadSheet { BadSheet { row: @number, message } }
