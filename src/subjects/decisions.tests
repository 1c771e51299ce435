// A clerk's decisions, and the word "corrected".
import server/scenarios { CommandResult, run_command }
import ../conversion { not_a_reading, row, several, verdicts }
import ../days
import ../entry { Doubt }
import ../helpers { months_of_1412, office }
import ../main { command, output, with_export }

test "a clerk's decision settles an entry, and through it others" {
  expect verdicts([row("hire", "5/5/11"), row("promotion", "5/5/12")]) == [several, several]
  expect verdicts([row("hire", "5/5/11", decision: "2011-05-05 G"), row("promotion", "5/5/12")])
    == ["2011-05-05", "2012-05-05"]
  expect verdicts([row("leave", "smudged", decision: "1445-09-01 H", end_decision: "2024-04-03 G")])
    == ["2024-03-11", "2024-04-03"]
}

test "a decision about an end gives the row one" {
  expect verdicts([row("course", "25/1/2012", end_decision: "2012-01-30 G")])
    == ["2012-01-25", "2012-01-30"]
}

test "a decision is checked like any other reading" {
  expect verdicts([row("hire", "5/5/12", weekday: "Wed", decision: "2012-05-05 G")])
    == ["no reading is a Wednesday"]
  expect verdicts([row("hire", "5/5/85", decision: "1385-05-05 H")])
    == ["the table of months doesn't reach this date"]

  decision = each("2012-05-05", "05/05/2012 G", "12-05-05 G", "1412-05-05 G", "2012-13-05 G", "yes")
  expect verdicts([row("hire", "25/5/2012", decision: decision)]) == [Doubt.bad_decision.text()]
}

test "a decision is accepted just if it's on a day that the text can mean" {
  // These are 2012-03-05 G, 2012-05-03 G, 1412-03-05 H and 1412-05-03 H.
  meant = ["2012-03-05", "2012-05-03", "1991-09-15", "1991-11-11"].map(text => helpers.day(text))
  today = each(meant) + each(-1, 0, 1)
  hijri = office().months.date_on(today) else panic("the table covers it")
  decision = each("{days.gregorian_text(today)} G", "{hijri.text()} H")
  (index, cells) = each(
    (0, row("course", "5/3/12", decision: decision)),
    (1, row("course", "", end: "5/3/12", end_decision: decision)),
  )
  expect verdicts([cells])[index]
    == if meant.has(today) { days.gregorian_text(today) } else { not_a_reading }
}

test "the word corrected overrules the text, however it's added" {
  word = each("corrected", "Corrected", "CORRECTED")
  decision = each(
    "2012-05-26 G {word}",
    "{word} 2012-05-26 G",
    "2012-05-26 G ({word})",
    "2012-05-26G, {word}",
    "٢٠١٢-٠٥-٢٦ م\u{a0}{word}\u{200f}",
  )
  expect verdicts([row("leave", "25/5/2012", decision: decision, end_decision: decision)])
    == ["2012-05-26", "2012-05-26"]
}

test "no other word overrules the text, and nor does that word alone" {
  decision = each("2012-05-26 G {each("uncorrected", "not corrected", "corrected?")}", "corrected")
  expect verdicts([row("hire", "25/5/2012", decision: decision)]) == [Doubt.bad_decision.text()]
}

test "text that has no readings needs no word to overrule it" {
  text = each("", "illegible", "31/2/12", "20/06/5", "25/5/1912")
  expect verdicts([row("hire", text, decision: "2012-05-26 G")]) == ["2012-05-26"]
}

test "a reading beyond the table is the same day as no Gregorian date" {
  expect verdicts([row("hire", "25/1/1385", decision: "1965-05-26 G")]) == [not_a_reading]
  expect verdicts([row("hire", "25/1/1385", decision: "1385-01-26 H")]) == [not_a_reading]
  expect verdicts([row("hire", "25/1/1385", decision: "1965-05-26 G corrected")]) == ["1965-05-26"]
}

test "a decision that isn't a reading is no evidence about others, and nor is its text" {
  expect verdicts([row("hire", "25/1/2000", decision: "2000-01-26 G"), row("promotion", "5/5/12")])
    == [not_a_reading, several]
  rows = [row("hire", "25/1/2000", decision: "2000-01-26 G corrected"), row("promotion", "5/5/12")]
  expect verdicts(rows) == ["2000-01-26", "2012-05-05"]
}

test "a corrected decision is still checked against the other evidence" {
  expect verdicts([row("hire", "25/5/2012", weekday: "Fri", decision: "2012-05-26 G corrected")])
    == ["no reading is a Friday"]
  expect verdicts([row("hire", "25/5/2012", decision: "1912-05-26 G corrected")])
    == [Doubt.bad_decision.text()]

  backwards =
    row("leave", "25/5/2012", decision: "2012-06-26 G corrected", end_decision: "2012-05-26 G")
  expect verdicts([backwards])[0] == "no readings fit the order of start and end (row 2)"

  late_hire = row("hire", "25/1/2000", decision: "2010-01-25 G corrected")
  expect verdicts([late_hire, row("promotion", "25/1/2005")])[0]
    == "no readings fit hire before promotion (rows 2 and 3)"
}

test "an answer in the wrong cell goes back to the clerk" with scenarios {
  text = """
    person,event,date,end,decision,end_decision
    1,annual leave,25/01/2022,03/04/2022,2022-04-03 G,
    2,annual leave,25/01/2022,03/04/2022,,2022-04-03 G
    3,hire,02/03/2022,,1443-07-29 H,
    4,hire,25/01/2022,,2022-01-26 G corrected,
    5,hire,illegible,,2022-01-26 G,
    6,hire,25/01/2022,,2022-01-26 G,
    """
  months = """
    year,month,start
    1443,6,2022-01-04
    1443,7,2022-02-02
    1443,8,2022-03-04
    1443,9,2022-04-02
    1443,10,2022-05-02
    """
  with_export(text, months, () => {
    expect run_command(command())
      == CommandResult { exit_code: 1, stdout: "6 records: 4 settled, 2 for a clerk\n" }
    expect output("clerk.csv") == """
      row,person,event,field,original,problem,readings
      2,1,annual leave,date,'25/01/2022,the decision isn't a reading of this date,2022-01-25 G (Tuesday)
      2,1,annual leave,end,'03/04/2022,several readings remain,2022-04-03 G (Sunday); 2022-03-04 G (Friday)
      7,6,hire,date,'25/01/2022,the decision isn't a reading of this date,2022-01-25 G (Tuesday)
      """
    expect output("records.csv") == """
      person,event,date,end,decision,end_decision,converted_date,converted_end,conversion
      1,annual leave,25/01/2022,03/04/2022,2022-04-03 G,,,,needs clerk
      2,annual leave,25/01/2022,03/04/2022,,2022-04-03 G,2022-01-25,2022-04-03,settled
      3,hire,02/03/2022,,1443-07-29 H,,2022-03-02,,settled
      4,hire,25/01/2022,,2022-01-26 G corrected,,2022-01-26,,settled
      5,hire,illegible,,2022-01-26 G,,2022-01-26,,settled
      6,hire,25/01/2022,,2022-01-26 G,,,,needs clerk
      """
  })
}

test "a decision that's no reading leaves the clerk all of the text's readings" with scenarios {
  with_export("person,event,date,weekday,decision\n1,hire,5/5/12,Sat,2012-05-06 G\n", () => {
    expect run_command(command()).exit_code == 1
    expect output("clerk.csv").ends_with(
      "isn't a reading of this date,2012-05-05 G (Saturday); 1412-05-05 H (Wednesday 1991-11-13)"
    )
    expect output("readings.csv").count("ruled out,it isn't the decision") == 2
  })
}

test "a decision doesn't hide the text's readings" with scenarios {
  text = """
    person,event,date,end,decision,end_decision
    1,hire,02/03/2022,,2022-03-02,
    2,hire,02/03/2022,,2022-03-02 H,
    3,hire,02/03/2022,,2032-03-02 G,
    4,course,25/01/2022,02/03/2022,,2022-03-02
    5,hire,5/5/12,,2012-05-05 G,
    6,hire,5/5/12,,1991-11-12 G,
    7,hire,25/01/2022,,2022-01-26 G corrected,
    """
  with_export(text, months_of_1412, () => {
    expect run_command(command())
      == CommandResult { exit_code: 1, stdout: "7 records: 3 settled, 4 for a clerk\n" }

    problem = "the decision isn't a date between --from and --to, such as 1445-09-25 H"
    both = "2022-03-02 G (Wednesday); 2022-02-03 G (Thursday)"
    expect output("clerk.csv") == """
      row,person,event,field,original,problem,readings
      2,1,hire,date,'02/03/2022,{problem},{both}
      3,2,hire,date,'02/03/2022,{problem},{both}
      4,3,hire,date,'02/03/2022,{problem},{both}
      5,4,course,end,'02/03/2022,{problem},{both}
      """

    overruled = "ruled out,it isn't the decision"
    march = "'02/03/2022,2022-03-02 G,2022-03-02,Wednesday,{overruled}"
    february = "'02/03/2022,2022-02-03 G,2022-02-03,Thursday,{overruled}"
    expect output("readings.csv") == """
      row,person,event,field,original,reading,gregorian,weekday,status,reason
      2,1,hire,date,{march}
      2,1,hire,date,{february}
      3,2,hire,date,{march}
      3,2,hire,date,{february}
      4,3,hire,date,{march}
      4,3,hire,date,{february}
      5,4,course,date,'25/01/2022,2022-01-25 G,2022-01-25,Tuesday,settled,
      5,4,course,end,{march}
      5,4,course,end,{february}
      6,5,hire,date,'5/5/12,2012-05-05 G,2012-05-05,Saturday,settled,
      6,5,hire,date,'5/5/12,1412-05-05 H,1991-11-12,Tuesday,{overruled}
      7,6,hire,date,'5/5/12,1991-11-12 G,1991-11-12,Tuesday,settled,
      7,6,hire,date,'5/5/12,2012-05-05 G,2012-05-05,Saturday,{overruled}
      8,7,hire,date,'25/01/2022,2022-01-26 G,2022-01-26,Wednesday,settled,
      8,7,hire,date,'25/01/2022,2022-01-25 G,2022-01-25,Tuesday,{overruled}
      """
  })
}

test "a decision that other evidence goes against is all that the clerk is offered" with scenarios {
  text = """
    person,event,date,weekday,end,decision
    1,hire,5/5/12,Wed,,2012-05-05 G
    2,course,5/5/12,,25/1/2012,2012-05-05 G
    """
  with_export(text, () => {
    expect run_command(command()).exit_code == 1
    problem = "no readings fit the order of start and end (row 3)"
    expect output("clerk.csv") == """
      row,person,event,field,original,problem,readings
      2,1,hire,date,'5/5/12,no reading is a Wednesday,2012-05-05 G (Saturday)
      3,2,course,date,'5/5/12,{problem},2012-05-05 G (Saturday)
      3,2,course,end,'25/1/2012,{problem},2012-01-25 G (Wednesday)
      """
  })
}
