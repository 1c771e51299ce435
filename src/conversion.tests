import ./helpers { office }

// Gives each entry's date if it's settled, and otherwise what the clerk is told.
fn verdicts(done: Conversion) -> List<Text> {
  done.outcomes.flat_map(outcome => outcome.entries).map(entry => match entry.verdict() {
    :settled(day) => days.gregorian_text(day)
    :doubtful(doubt) => doubt.text()
  })
}

fn period(cells: Str) -> List<Text> {
  verdicts(convert(Export.parse("person,event,date,end,duration\n7,course,{cells}"), office()))
}

test "a duration picks out the readings that are that far apart" {
  expect period("03/04/2012,05/04/2012,3") == ["2012-04-03", "2012-04-05"]
  expect period("03/04/2012,05/04/2012,62 days") == ["2012-03-04", "2012-05-04"]
  expect period("03/04/2012,05/04/2012,2 months") == ["2012-03-04", "2012-05-04"]
  expect period("25/02/2024,15/09/45,30") == ["2024-02-25", "2024-03-25"]
  expect period("25/02/2024,25/02/2024,1") == ["2024-02-25", "2024-02-25"]
}

test "a period doesn't end before it starts" {
  expect period("25/06/2012,02/07/2012,") == ["2012-06-25", "2012-07-02"]
  expect period("25/06/2012,24/06/2012,")[1] == "no readings fit the order of start and end (row 2)"
}

test "a duration that fits no readings sends both ends to a clerk" {
  stated = each("0", "10", "12")
  problem = "no readings fit the duration of {stated} (row 2)"
  expect period("15/04/2012,25/04/2012,{stated}") == [problem, problem]
}

test "a period with a part missing or unreadable goes to a clerk" {
  expect period("15/04/2012,25/04/2012,ten") == ["2012-04-15", "the duration can't be read"]
  expect period("15/04/2012,,10") == ["2012-04-15", "no date is given"]
}
