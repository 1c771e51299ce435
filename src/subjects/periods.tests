// A period's start and end, and the duration between them.
import server/scenarios { run_command }
import ../conversion { row, verdicts }
import ../main { command, output, with_export }

test "a duration picks out the readings that are that far apart" {
  (start, end, duration, first, last) = each(
    ("03/04/2012", "05/04/2012", "3", "2012-04-03", "2012-04-05"),
    ("03/04/2012", "05/04/2012", "62 days", "2012-03-04", "2012-05-04"),
    ("03/04/2012", "05/04/2012", "2 months", "2012-03-04", "2012-05-04"),
    ("25/02/2024", "15/09/45", "30", "2024-02-25", "2024-03-25"),
    ("25/02/2024", "25/02/2024", "1", "2024-02-25", "2024-02-25"),
  )
  expect verdicts([row("course", start, end: end, duration: duration)]) == [first, last]
}

test "a period doesn't end before it starts" {
  expect verdicts([row("course", "25/06/2012", end: "02/07/2012")]) == ["2012-06-25", "2012-07-02"]
  expect verdicts([row("course", "25/06/2012", end: "24/06/2012")])[1]
    == "no readings fit the order of start and end (row 2)"
}

test "a duration that fits no readings sends both ends to a clerk" {
  stated = each("0", "10", "12")
  problem = "no readings fit the duration of {stated} (row 2)"
  expect verdicts([row("course", "15/04/2012", end: "25/04/2012", duration: stated)])
    == [problem, problem]
}

test "a period with a part missing or unreadable goes to a clerk" {
  expect verdicts([row("course", "15/04/2012", end: "25/04/2012", duration: "ten")])
    == ["2012-04-15", "the duration can't be read"]
  expect verdicts([row("course", "15/04/2012", duration: "10")])
    == ["2012-04-15", "no date is given"]
}

test "a wrong duration holds back only its own row" {
  rows = [
    row("hire", "25/1/2000"),
    row("leave", "20/5/12", end: "24/5/12", duration: "6"),
    row("promotion", "5/5/12"),
  ]
  found = verdicts(rows)
  expect found[0] == "2000-01-25" and found[3] == "2012-05-05"
}

test "a period's readings are listed under their own field, settled or not" with scenarios {
  text = """
    person,event,date,end,duration
    1,course,3/4/12,5/4/2012,3
    2,course,25/1/2012,26/1/2012,9
    """
  with_export(text, () => {
    _ = run_command(command())
    misfit = "ruled out,it doesn't fit the duration of 3 (row 2)"
    expect output("readings.csv") == """
      row,person,event,field,original,reading,gregorian,weekday,status,reason
      2,1,course,date,'3/4/12,2012-04-03 G,2012-04-03,Tuesday,settled,
      2,1,course,date,'3/4/12,2012-03-04 G,2012-03-04,Sunday,{misfit}
      2,1,course,date,'3/4/12,1412-04-03 H,1991-10-13,Sunday,{misfit}
      2,1,course,date,'3/4/12,1412-03-04 H,1991-09-14,Saturday,{misfit}
      2,1,course,end,'5/4/2012,2012-04-05 G,2012-04-05,Thursday,settled,
      2,1,course,end,'5/4/2012,2012-05-04 G,2012-05-04,Friday,{misfit}
      3,2,course,date,'25/1/2012,2012-01-25 G,2012-01-25,Wednesday,possible,
      3,2,course,end,'26/1/2012,2012-01-26 G,2012-01-26,Thursday,possible,
      """
  })
}
