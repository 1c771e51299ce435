// --fill-ends: ends that are worked out from a start and a duration.
import time
import server/scenarios { CommandResult, run_command, write_file }
import ../conversion { DaysAway, Offset, Style, convert, export_of, row, several, verdicts }
import ../entry { Doubt }
import ../export { Export }
import ../helpers { months_of_1445, office }
import ../main { column, command, expect_refusal, listed, output, with_export }
import ../readings { Reader }
import ../rules

test "an end is filled in by counting both the first day and the last" {
  (duration, last) = each(
    ("1", "2024-02-25"),
    ("5 days", "2024-02-29"),
    ("1 week", "2024-03-02"),
    ("٢٠ يوماً", "2024-03-15"),
  )
  (event, start) = (each("sick leave", "course"), each("25/02/2024", "15/08/1445"))
  blank = each("", " ", "\u{a0}\u{200f}")
  rows = [row(event, start, end: blank, duration: duration, end_decision: blank)]
  expect verdicts(rows, fills_ends: true) == ["2024-02-25", last]
}

test "a duration that gives no one last day leaves the end to a clerk" {
  (duration, doubt): (Str, Doubt) = each(
    ("", :missing),
    ("long", :unknown_duration),
    ("-3", :unknown_duration),
    ("0", :no_exact_end),
    ("0 weeks", :no_exact_end),
    ("0 months", :no_exact_end),
    ("1 month", :no_exact_end),
    ("2 years", :no_exact_end),
    ("3660000 weeks", :end_too_late),
  )
  expect verdicts([row("leave", "25/02/2024", duration: duration)], fills_ends: true)
    == ["2024-02-25", doubt.text()]
}

test "a row with no duration isn't given an end" {
  expect verdicts([row("hire", "25/02/2024")], fills_ends: true) == ["2024-02-25"]
}

test "an end that was written or decided is never replaced" {
  (end, decision) = each(
    (each("illegible", "-", "31/02/2024", "15/03/2024", "16/03/2024", "15/03/2042"), ""),
    ("", each("?", "corrected", "2024-03-15 G", "2024-03-16 G")),
  )
  rows = [row("leave", "25/02/2024", end: end, duration: "20", end_decision: decision)]
  expect convert(export_of(rows, fills_ends: true), office(), []).outcomes
    == convert(export_of(rows), office(), []).outcomes
}

test "an end waits for a start that's in any doubt" {
  (start, weekday) = each(
    ("03/04/2024", ""),
    ("illegible", ""),
    ("", ""),
    ("25/02/2024", "Mon"),
    ("25/02/2024", "?"),
    ("25/01/1385", ""),
  )
  expect verdicts([row("course", start, weekday: weekday, duration: "10")], fills_ends: true)[1]
    == Doubt.awaiting_start.text()
  rows = [row("promotion", "25/02/2024", duration: "10"), row("hire", "25/03/2024")]
  expect verdicts(rows, fills_ends: true)[1] == Doubt.awaiting_start.text()
}

test "an end is filled in from a start that other evidence settles" {
  expect verdicts([row("course", "03/04/2024", weekday: "Wed", duration: "10")], fills_ends: true)
    == ["2024-04-03", "2024-04-12"]
  rows = [row("promotion", "03/04/2024", duration: "10"), row("hire", "25/03/2024")]
  expect verdicts(rows, fills_ends: true)[1] == "2024-04-12"
}

test "an end that's filled in is checked against its weekday, which says nothing of the start" {
  (weekday, told) = each(
    ("Fri", "2024-03-15"),
    ("Sat", "no reading is a Saturday"),
    ("?", "the weekday can't be read"),
  )
  certain = row("leave", "25/02/2024", end_weekday: weekday, duration: "20")
  expect verdicts([certain], fills_ends: true) == ["2024-02-25", told]

  doubtful = row("leave", "03/04/2024", end_weekday: "Fri", duration: "10")
  expect verdicts([doubtful], fills_ends: true) == [several, Doubt.awaiting_start.text()]
}

test "when ends are filled in, a rule about leave covers just the leave that has a duration too" {
  (event, duration) =
    (each("leave", "leave encashment", "course"), each("", " ", "10", "2 months", "?"))
  rows = [row("retirement", "03/04/2020"), row(event, "25/03/2020", duration: duration)]
  found = verdicts(rows, fills_ends: true)
  expect found[0] == if event == "course" or duration is "" | " " { several } else { "2020-04-03" }
}

test "leave may be filled in to end after a retirement" {
  rows = [row("leave", "25/03/2020", duration: "30"), row("retirement", "26/03/2020")]
  expect verdicts(rows, fills_ends: true) == ["2020-03-25", "2020-04-23", "2020-03-26"]
}

test "in Hijri, an end that's filled in needs the table as a written one does" {
  (start, end) =
    each(("21/11/1979", "22/11/1979"), ("20/11/1979", "21/11/1979"), ("22/11/1979", "23/11/1979"))
  expect verdicts([row("leave", start, duration: "2")], fills_ends: true, calendar: :hijri)
    == verdicts([row("leave", start, end: end, duration: "2")], fills_ends: true, calendar: :hijri)
}

// Leave that begins some days after the hiring, and whose end isn't written.
data Absence { after: Offset, days_away: DaysAway, start: Style }

// The model is a run without the option, in which each end is illegible. The rules cover such leave
// too, and its end is evidence about nothing.
test "each settled start gets its true end if that's in the range, and no end narrows a start" (
  hired: Offset,
  style: Style,
  absences: [Absence; 4],
  spare_days: DaysAway,
) {
  months = helpers.table_of(1400, 1450)
  hiring = helpers.day("1990-01-01") + hired
  var text = "person,event,date,weekday,end,duration\n7,hire,{style.write(hiring, months)},,\n"
  var latest = hiring
  for absence in absences {
    text += "7,leave,{absence.start.write(hiring + absence.after, months)},END,{absence.days_away}\n"
    latest = max(latest, hiring + absence.after)
  }

  to = latest + spare_days - 1
  reader = Reader(months, helpers.date("1950-01-01"), time.Date.from_day_number(to))
  done =
    convert(Export.parse(text.replace("END", ""), fills_ends: true), reader, rules.standard().rules)
  model = convert(Export.parse(text.replace("END", "illegible")), reader, rules.standard().rules)
  expect done.outcomes.map(own => own.date) == model.outcomes.map(own => own.date)

  for at, absence in absences {
    outcome = done.outcomes[at + 1]
    last = hiring + absence.after + absence.days_away - 1
    if outcome.date.verdict() is :doubtful(_) {
      expect outcome.end?.verdict() == :doubtful(:awaiting_start)
    } else if last > to {
      expect outcome.end?.verdict() == :doubtful(:end_too_late)
    } else {
      expect outcome.end?.verdict() == :settled(last)
      expect outcome.leave is :split(pieces)
        and pieces.sum(piece => piece.days()) == absence.days_away
    }
  }
}

// This also has the month after Ramadan.
const months_to_shawwal: Text = months_of_1445 + "1445,11,2024-05-09\n"

const without_ends = """
  person,event,date,end,duration
  1,annual leave,25/02/2024,,20
  2,sick leave,29/09/1445,,2 weeks
  3,course,28/02/2024,,1
  """

test "--fill-ends gives each period its end, and leave is split as usual" with scenarios {
  with_export(without_ends, months_to_shawwal, () => {
    expect run_command(command("--fill-ends"))
      == CommandResult { stdout: "3 records: 3 settled, 0 for a clerk\n" }
    expect output("records.csv") == """
      person,event,date,end,duration,converted_date,converted_end,conversion
      1,annual leave,25/02/2024,,20,2024-02-25,2024-03-15,settled
      2,sick leave,29/09/1445,,2 weeks,2024-04-08,2024-04-21,settled
      3,course,28/02/2024,,1,2024-02-28,2024-02-28,settled
      """
    expect output("leave.csv") == """
      row,person,event,original_date,original_end,first,last,days,in_ramadan
      2,1,annual leave,25/02/2024,,2024-02-25,2024-03-10,15,no
      2,1,annual leave,25/02/2024,,2024-03-11,2024-03-15,5,yes
      3,2,sick leave,29/09/1445,,2024-04-08,2024-04-09,2,yes
      3,2,sick leave,29/09/1445,,2024-04-10,2024-04-21,12,no
      """
  })
}

test "an end that's filled in is listed with its duration, and no other date is" with scenarios {
  text = """
    person,event,date,end,end_weekday,duration
    1,leave,29/09/1445,,, 2 weeks
    2,course,25/02/2024,27/02/2024,,3
    3,course,25/02/2024,,Mon,3
    4,course,25/02/2024,,,1 month
    """
  with_export(text, months_to_shawwal, () => {
    _ = run_command(command("--fill-ends"))
    expect output("readings.csv") == """
      row,person,event,field,original,reading,gregorian,weekday,status,reason
      2,1,leave,date,'29/09/1445,1445-09-29 H,2024-04-08,Monday,settled,
      2,1,leave,end,,2024-04-21 G,2024-04-21,Sunday,settled,it's filled in from the start and the duration of 2 weeks
      3,2,course,date,'25/02/2024,2024-02-25 G,2024-02-25,Sunday,settled,
      3,2,course,end,'27/02/2024,2024-02-27 G,2024-02-27,Tuesday,settled,
      4,3,course,date,'25/02/2024,2024-02-25 G,2024-02-25,Sunday,settled,
      4,3,course,end,,2024-02-27 G,2024-02-27,Tuesday,ruled out,it isn't a Monday
      5,4,course,date,'25/02/2024,2024-02-25 G,2024-02-25,Sunday,settled,
      """
    expect output("clerk.csv")
      .contains("4,3,course,end,,no reading is a Monday,2024-02-27 G (Tuesday)")
  })
}

test "without --fill-ends, no end is filled in" with scenarios {
  with_export(without_ends, months_to_shawwal, () => {
    expect run_command(command())
      == CommandResult { exit_code: 1, stdout: "3 records: 0 settled, 3 for a clerk\n" }
    expect output("clerk.csv").count(",end,,no date is given,") == 3
  })
}

test "an end is filled in once its start is decided" with scenarios {
  text = """
    person,event,date,duration,decision
    1,annual leave,03/04/2024,10 days,
    2,annual leave,03/04/2024,10 days,2024-04-03 G
    """
  with_export(text, months_to_shawwal, () => {
    expect run_command(command("--fill-ends"))
      == CommandResult { exit_code: 1, stdout: "2 records: 1 settled, 1 for a clerk\n" }
    expect column("records.csv", "converted_date") == ["", "2024-04-03"]
    expect column("records.csv", "converted_end") == ["", "2024-04-12"]
    expect output("clerk.csv") == """
      row,person,event,field,original,problem,readings
      2,1,annual leave,date,'03/04/2024,several readings remain,2024-04-03 G (Wednesday); 2024-03-04 G (Monday)
      2,1,annual leave,end,,the end can't be filled in until the start is settled,
      """
  })
}

test "a rule about leave can settle the start that an end is filled in from" with scenarios {
  text = "person,event,date,duration\n1,hire,20/03/2024,\n1,annual leave,03/04/2024,10\n"
  with_export(text, months_to_shawwal, () => {
    expect run_command(command("--fill-ends"))
      == CommandResult { stdout: "2 records: 2 settled, 0 for a clerk\n" }
    expect column("records.csv", "converted_date") == ["2024-03-20", "2024-04-03"]
    expect column("records.csv", "converted_end") == ["", "2024-04-12"]
  })
}

test "an end that was given, or can't be worked out, stays with the clerk" with scenarios {
  text = """
    person,event,date,end,duration,end_decision
    1,annual leave,25/02/2024,illegible,20,
    2,annual leave,25/02/2024,16/03/2024,20,
    3,annual leave,25/02/2024,,20,2024-03-16 G
    4,annual leave,25/02/2024,,,
    5,annual leave,25/02/2024,,0,
    6,annual leave,25/02/2024,,long,
    """
  with_export(text, months_to_shawwal, () => {
    expect run_command(command("--fill-ends"))
      == CommandResult { exit_code: 1, stdout: "6 records: 0 settled, 6 for a clerk\n" }
    expect column("records.csv", "converted_end") == ["", "", "", "", "", ""]
    expect output("clerk.csv").ends_with("""
      5,4,annual leave,end,,no date is given,
      6,5,annual leave,end,,an end can only be filled in from one or more days or weeks,
      7,6,annual leave,end,,the duration can't be read,
      """)
  })
}

test "a source's forms apply to the start, but not to an end that's filled in" with scenarios {
  text = "person,event,date,duration,source\n1,annual leave,05/09/45,30,ledger\n"
  with_export(text, months_to_shawwal, () => {
    write_file("sources.csv", "source,calendar,order,from,to\nledger,hijri,dmy,,2024-03-20\n")
    expect run_command(command("--fill-ends --sources sources.csv --calendar hijri"))
      == CommandResult { stdout: "1 record: 1 settled, 0 for a clerk\n" }
    expect column("records.csv", "converted_date") == ["1445-09-05"]
    expect column("records.csv", "converted_end") == ["1445-10-04"]
    expect output("leave.csv") == """
      row,person,event,original_date,original_end,first,last,days,in_ramadan
      2,1,annual leave,05/09/45,,1445-09-05,1445-09-30,26,yes
      2,1,annual leave,05/09/45,,1445-10-01,1445-10-04,4,no
      """
  })
}

test "an end after --to goes to the clerk, and rules out no reading of the start" with scenarios {
  text = """
    person,event,date,duration
    1,annual leave,25/03/2024,7
    2,annual leave,25/03/2024,8
    3,course,02/03/2024,40
    """
  with_export(text, months_to_shawwal, () => {
    expect run_command(command("--fill-ends", to: "2024-03-31"))
      == CommandResult { exit_code: 1, stdout: "3 records: 1 settled, 2 for a clerk\n" }
    expect column("records.csv", "converted_date") == ["2024-03-25", "2024-03-25", ""]
    expect column("records.csv", "converted_end") == ["2024-03-31", "", ""]
    expect output("clerk.csv") == """
      row,person,event,field,original,problem,readings
      3,2,annual leave,end,,the duration would put the end after --to,
      4,3,course,date,'02/03/2024,several readings remain,2024-03-02 G (Saturday); 2024-02-03 G (Saturday)
      4,3,course,end,,the end can't be filled in until the start is settled,
      """
  })
}

test "an end beyond the table is filled in, though its leave can't be split" with scenarios {
  text = "person,event,date,duration\n1,leave,25/10/1445,30\n2,course,25/10/1445,30\n"
  with_export(text, months_to_shawwal, () => {
    expect run_command(command("--fill-ends")).stdout == "2 records: 1 settled, 1 for a clerk\n"
    expect column("records.csv", "converted_end") == ["2024-06-02", "2024-06-02"]
    expect listed() == ["2 date"]
    expect run_command(command("--fill-ends --calendar hijri", out: "hijri")).stdout
      == "2 records: 0 settled, 2 for a clerk\n"
  })
}

test "--fill-ends refuses an export whose ends may be under another heading" with scenarios {
  text = "person,event,date,End Date,duration\n1,annual leave,25/02/2024,05/03/2024,20\n"
  with_export(text, months_of_1445, () => {
    expect_refusal(
      command("--fill-ends"),
      "export.csv: row 1: --fill-ends would ignore the column End Date, so rename it end, or add an empty end column",
    )
  })
}

test "--fill-ends takes no other column for the end" with scenarios {
  text = """
    person,event,date,duration,end_weekday,gender,weekend
    1,annual leave,25/02/2024,20,Friday,F,included
    """
  with_export(text, months_to_shawwal, () => {
    expect run_command(command("--fill-ends"))
      == CommandResult { stdout: "1 record: 1 settled, 0 for a clerk\n" }
    expect column("records.csv", "converted_end") == ["2024-03-15"]
  })
}
