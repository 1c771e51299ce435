// --sources: the forms in which each source writes its dates, and the warnings about them.
import time
import server/scenarios { CommandResult, run_command, write_file }
import ../conversion { Offset, convert, not_a_reading, row, several, verdicts }
import ../days { Day, Span }
import ../entry { Doubt }
import ../export { Export }
import ../helpers { months_of_1412, months_of_1440, months_of_1445, office_with }
import ../main { column, command, expect_refusal, output, with_export }
import ../readings { Reader }
import ../sources { Order, Sources }
import ../written { Calendar }

const fits_no_form = "no reading fits its source"

test "a form picks out the reading in its calendar and order, for a date and its end" {
  (form, text, settled) = each(
    ("gregorian,dmy", "05/03/12", "2012-03-05"),
    ("gregorian,mdy", "05/03/12", "2012-05-03"),
    ("hijri,dmy", "05/03/12", "1991-09-15"),
    ("hijri,mdy", "05/03/12", "1991-11-11"),
    ("gregorian,ymd", "2012-05-03", "2012-05-03"),
    ("gregorian,ydm", "2012-05-03", "2012-03-05"),
    ("gregorian,ymd", "05/03/12", "2005-03-12"),
    ("hijri,ydm", "12/05/03", "1991-09-15"),
    ("gregorian,mdy", "5/5/12", "2012-05-05"),
    ("gregorian,dmy", "2012-05-05", fits_no_form),
    ("gregorian,ymd", "5/5/2012", fits_no_form),
    ("gregorian,dmy", "05/03/12 H", fits_no_form),
  )
  expect verdicts([row("course", text, end: text, source: "a")], office_with("a,{form},,"))
    == [settled, settled]
}

test "a form includes its first and last days, and no others" {
  (limits, told) = each(
    ("1991-09-15,1991-09-15", "1991-09-15"),
    ("1991-09-16,", fits_no_form),
    (",1991-09-14", fits_no_form),
  )
  expect verdicts([row("hire", "05/03/12", source: "a")], office_with("a,hijri,dmy,{limits}"))
    == [told]
}

test "beyond the table, a reading fits a form if its bounds allow one of the form's days" {
  bounds = helpers.readings_of("25/01/1385")[0].place.span()
  (first, last) = (bounds.first, bounds.last)
  beyond = Doubt.beyond_table.text()
  (from, to, told) = each(
    (first - 9, first - 1, fits_no_form),
    (first - 9, first, beyond),
    (first + 1, first + 1, beyond),
    (last, last + 9, beyond),
    (last + 1, last + 9, fits_no_form),
  )
  form = "a,hijri,dmy,{days.gregorian_text(from)},{days.gregorian_text(to)}"
  expect verdicts([row("birth", "25/01/85", source: "a")], office_with(form)) == [told]
}

test "the other evidence chooses among the readings that fit a form" {
  reader = office_with("a,gregorian,dmy,,\na,hijri,dmy,,")
  (weekday, told) = each(("", several), ("Mon", "2012-03-05"), ("Thu", "no reading is a Thursday"))
  expect verdicts([row("promotion", "05/03/12", weekday: weekday, source: "a")], reader) == [told]

  rows = [row("promotion", "05/03/12", source: "a"), row("hire", "25/1/2000")]
  expect verdicts(rows, reader)[0] == "2012-03-05"
}

test "a date that fits no form is no evidence about others, whatever its weekday" {
  hire = row("hire", "25/1/2000", weekday: each("", "Tue", "Wed", "?"), source: "a")
  rows = [hire, row("promotion", "5/5/12", source: "b")]
  expect verdicts(rows, office_with("a,gregorian,mdy,,")) == [fits_no_form, several]
}

test "text that has no readings isn't blamed on its source" {
  rows = [row("hire", each("", "illegible", "31/2/12", "25/5/1912"), source: "a")]
  expect verdicts(rows, office_with("a,gregorian,mdy,,")) == verdicts(rows)
}

test "a decision is checked against everything but the source" {
  (text, weekday, decision, told) = each(
    ("05/03/12", "", "2012-05-03 G", "2012-05-03"),
    ("05/03/12", "", "1412-05-03 H", "1991-11-11"),
    ("05/25/12", "", "2012-05-25 G", "2012-05-25"),
    ("05/25/12", "", "2012-05-26 G", not_a_reading),
    ("05/25/12", "", "2012-05-26 G corrected", "2012-05-26"),
    ("05/03/12", "Mon", "2012-05-03 G", "no reading is a Monday"),
  )
  hire = row("hire", text, weekday: weekday, decision: decision, source: "a")
  expect verdicts([hire], office_with("a,gregorian,dmy,,")) == [told]
}

test "a decision may put a two-digit year first just if its source has such a form" {
  rows = [
    row("hire", "05/03/12", decision: "2005-12-03 G", source: "a"),
    row("hire", "05/03/12", person: "8", decision: "2005-12-03 G", source: "b"),
  ]
  reader = office_with("a,gregorian,ymd,,\nb,gregorian,dmy,,")
  expect verdicts(rows, reader) == ["2005-12-03", not_a_reading]
}

test "--year-first doesn't overrule a source" {
  reader = office_with("*,gregorian,dmy,,", short_year_may_lead: true)
  expect verdicts([row("hire", "05/03/12")], reader) == ["2012-03-05"]
}

type Margin = Int where 0 <= it <= 40

// A form that begins and ends near a day, or has no such limit.
data Habit { calendar: Calendar, order: Order, days_before: Margin?, days_after: Margin? }

fn Habit.row(self, around: Day) -> Text {
  from = if @days_before is some(count) { days.gregorian_text(around - count) } else { "" }
  to = if @days_after is some(count) { days.gregorian_text(around + count) } else { "" }
  "a,{@calendar.name},{@order.name},{from},{to}\n"
}

fn Habit.write(self, year: Int, month: Int, day: Int, is_short: Bool) -> Text {
  year_text = if is_short { (year % 100).zero_pad(2) } else { "{year}" }
  @order.name.char_list()
    .map(letter => match letter {
      'y' => year_text
      'm' => month.zero_pad(2)
      else => day.zero_pad(2)
    })
    .join("/")
}

// The model writes each reading in each form, where the program takes the text apart.
test "a source's true forms keep the true reading, and just those that they could have written" (
  offset: Offset,
  used: Habit,
  others: [(Habit, Offset); 2],
  is_short: Bool,
  has_short_table: Bool,
) {
  months = helpers.table_of(1400, 1450)
  real = helpers.day("1995-01-01") + offset
  solar = time.Date.from_day_number(real)
  hijri = months.date_on(real) else panic("the table covers it")
  text = match used.calendar {
    :gregorian => used.write(solar.year, solar.month, solar.day, is_short)
    :hijri => used.write(hijri.year, hijri.month, hijri.day, is_short)
  }

  habits =
    others.map(((habit, after)) => (habit, helpers.day("1995-01-01") + after)) + [(used, real)]
  forms = habits.map(((habit, around)) => habit.row(around)).join("")
  supplied = if has_short_table { helpers.table_of(1420, 1425) } else { months }
  (from, to) = (helpers.date("1950-01-01"), helpers.date("2027-12-31"))
  reader =
    Reader(supplied, from, to, sources: Sources.parse("source,calendar,order,from,to\n{forms}"))
  export = Export.parse("person,event,date,source\n7,hire,{text},a", has_sources: true)
  own = convert(export, reader, []).outcomes[0].date
  expect own.remaining.any(left => left.place.span().first <= real <= left.place.span().last)

  date = written.parse(text) else panic("that's a date")
  found = Reader(supplied, from, to, short_year_may_lead: true).readings(date, source: "")
  expect own.remaining == found.filter(reading => habits.any(((habit, around)) => {
    limits = Span {
      first: around - (habit.days_before else 100_000),
      last: around + (habit.days_after else 100_000),
    }

    reading.calendar == habit.calendar
      and habit.write(reading.year, reading.month, reading.day, is_short) == text
      and reading.place.span().overlaps(limits)
  }))
}

fn unused_warning(row: Int, source: Str) -> Text {
  "onecal: warning: sources.csv: row {row}: no row of the export has the source {source}\n"
}

fn misfit_warning(source: Str, counts: Str) -> Text {
  "onecal: warning: sources.csv: the source {source} has dates that fit none of its forms: {counts}\n"
}

test "each row is read by the forms of its own source" with scenarios {
  text = """
    person,event,date,source
    1,hire,2019-03-04,payroll
    2,hire,04/03/40,Ledger
    3,hire,04/03/19,branch
    4,hire,04/03/2019,other
    """
  sources = "source,calendar,order\npayroll,gregorian,ymd\nledger,Hijri,DMY\nbranch,gregorian,mdy\n"
  with_export(text, months_of_1440, () => {
    write_file("sources.csv", sources)
    expect run_command(command("--sources sources.csv"))
      == CommandResult { exit_code: 1, stdout: "4 records: 3 settled, 1 for a clerk\n" }
    expect column("records.csv", "converted_date") == ["2019-03-04", "2018-11-12", "2019-04-03", ""]
    expect output("readings.csv")
      .contains("2019-04-03 G,2019-04-03,Wednesday,ruled out,it fits no form of the source payroll")
  })
}

test "a period from one source can settle a date from none" with scenarios {
  text = """
    person,event,date,end,source
    1,annual leave,06/03/24,05/04/24,payroll
    1,retirement,03/05/2024,,
    """
  with_export(text, months_of_1445, () => {
    write_file("sources.csv", "source,calendar,order\npayroll,gregorian,dmy\n")
    expect run_command(command("--sources sources.csv"))
      == CommandResult { stdout: "2 records: 2 settled, 0 for a clerk\n" }
    expect column("records.csv", "converted_date") == ["2024-03-06", "2024-05-03"]
    expect output("leave.csv") == """
      row,person,event,original_date,original_end,first,last,days,in_ramadan
      2,1,annual leave,06/03/24,05/04/24,2024-03-06,2024-03-10,5,no
      2,1,annual leave,06/03/24,05/04/24,2024-03-11,2024-04-05,26,yes
      """
  })
}

test "the readings that a source ruled out are offered just when evidence disagrees"
    with scenarios {
  text = """
    person,event,date,weekday,end,duration,source
    1,hire,03/25/2020,Mon,,,a
    2,hire,03/04/2020,Sun,,,a
    3,course,03/04/2020,,05/04/2020,9,a
    4,hire,03/04/2020,,,,a
    4,promotion,25/03/2020,,,,a
    4,transfer,01/02/21,Mon,,,b
    5,hire,01/02/21,,,,b
    6,hire,03/04/2020,?,,,a
    7,course,03/04/2020,,05/04/2020,long,a
    8,birth,03/04/1385,,,,b
    """
  sources = "source,calendar,order\na,gregorian,dmy\nb,gregorian,dmy\nb,hijri,dmy\n"
  with_export(text, () => {
    write_file("sources.csv", sources)
    expect run_command(command("--sources sources.csv")).exit_code == 1
    both = "2020-04-03 G (Friday); 2020-03-04 G (Wednesday)"
    (duration, rule) = ("the duration of 9 (row 4)", "hire before promotion (rows 5 and 6)")
    expect output("clerk.csv") == """
      row,person,event,field,original,problem,readings
      2,1,hire,date,'03/25/2020,no reading fits its source,2020-03-25 G (Wednesday)
      3,2,hire,date,'03/04/2020,no reading is a Sunday,{both}
      4,3,course,date,'03/04/2020,no readings fit {duration},{both}
      4,3,course,end,'05/04/2020,no readings fit {duration},2020-04-05 G (Sunday); 2020-05-04 G (Monday)
      5,4,hire,date,'03/04/2020,no readings fit {rule},{both}
      6,4,promotion,date,'25/03/2020,no readings fit {rule},2020-03-25 G (Wednesday)
      7,4,transfer,date,'01/02/21,held back until other dates fit {rule},2021-02-01 G (Monday); 2021-01-02 G (Saturday); 1421-01-02 H (Friday 2000-04-07)
      8,5,hire,date,'01/02/21,several readings remain,2021-02-01 G (Monday); 1421-02-01 H (Saturday 2000-05-06)
      9,6,hire,date,'03/04/2020,the weekday can't be read,2020-04-03 G (Friday)
      10,7,course,end,'05/04/2020,the duration can't be read,2020-04-05 G (Sunday)
      11,8,birth,date,'03/04/1385,the table of months doesn't reach this date,1385-04-03 H (beyond the table)
      """
  })
}

test "the clerk is offered what the source ruled out last, and not what a decision did"
    with scenarios {
  text = """
    person,event,date,weekday,decision
    1,hire,03/04/2020,,
    1,promotion,25/03/2020,,
    1,transfer,05/06/2021,,
    2,hire,03/04/2020,Monday,2020-03-04 G
    3,hire,03/04/2020,someday,
    4,hire,03/04/2020,,
    """
  with_export(text, months_of_1445, () => {
    write_file("sources.csv", "source,calendar,order\n*,gregorian,dmy\n")
    expect run_command(command("--sources sources.csv"))
      == CommandResult { exit_code: 1, stdout: "6 records: 1 settled, 5 for a clerk\n" }
    rule = "hire before promotion (rows 2 and 3)"
    expect output("clerk.csv") == """
      row,person,event,field,original,problem,readings
      2,1,hire,date,'03/04/2020,no readings fit {rule},2020-04-03 G (Friday); 2020-03-04 G (Wednesday)
      3,1,promotion,date,'25/03/2020,no readings fit {rule},2020-03-25 G (Wednesday)
      4,1,transfer,date,'05/06/2021,held back until other dates fit {rule},2021-06-05 G (Saturday); 2021-05-06 G (Thursday)
      5,2,hire,date,'03/04/2020,no reading is a Monday,2020-03-04 G (Wednesday)
      6,3,hire,date,'03/04/2020,the weekday can't be read,2020-04-03 G (Friday)
      """
  })
}

test "* covers an export that has no source column" with scenarios {
  text = "person,event,date,weekday\n1,hire,19/03/04,Monday\n2,hire,98/11/05,\n"
  with_export(text, months_of_1440, () => {
    write_file("sources.csv", "source,calendar,order\n*,gregorian,ymd\narchive,hijri,dmy\n")
    expect run_command(command("--sources sources.csv")) == CommandResult {
      stdout: "2 records: 2 settled, 0 for a clerk\n",
      stderr: unused_warning(3, "archive"),
    }

    expect column("records.csv", "converted_date") == ["2019-03-04", "1998-11-05"]
  })
}

test "a source may have changed its calendar" with scenarios {
  text = """
    person,event,date,source
    1,hire,05/06/12,ledger
    2,hire,05/06/19,ledger
    3,hire,01/10/2016,ledger
    4,hire,30/09/2016,ledger
    """
  sources = """
    source,calendar,order,from,to,note
    ledger,hijri,dmy,,2016-09-30,
    ledger,gregorian,dmy,2016-10-01,,after the change
    """
  months = months_of_1412 + "1412,7,1992-01-06\n"
  with_export(text, months, () => {
    write_file("sources.csv", sources)
    expect run_command(command("--sources sources.csv")) == CommandResult {
      exit_code: 1,
      stdout: "4 records: 2 settled, 2 for a clerk\n",
      stderr: misfit_warning("ledger", "1 of 4"),
    }

    expect column("records.csv", "converted_date") == ["1991-12-12", "", "2016-10-01", ""]
  })
}

const payroll_is_dmy = "source,calendar,order\npayroll,gregorian,dmy\n"

test "dates that go against their source go to the clerk, with one warning" with scenarios {
  text = """
    person,event,date,weekday,source
    1,hire,03/25/2020,,payroll
    1,promotion,03/04/2020,,
    2,hire,03/04/2020,Wednesday,payroll
    3,hire,03/04/2020,Friday,payroll
    4,hire,20/03/1440 H,,payroll
    """
  with_export(text, months_of_1440, () => {
    write_file("sources.csv", payroll_is_dmy)
    expect run_command(command("--sources sources.csv")) == CommandResult {
      exit_code: 1,
      stdout: "5 records: 1 settled, 4 for a clerk\n",
      stderr: misfit_warning("payroll", "2 of 4"),
    }

    expect column("records.csv", "converted_date") == ["", "", "", "2020-04-03", ""]
    expect output("clerk.csv")
      .contains("no reading is a Wednesday,2020-04-03 G (Friday); 2020-03-04 G (Wednesday)\n")
  })
}

test "a clerk may choose what the source ruled out, and the warning stays" with scenarios {
  text = """
    person,event,date,weekday,source,decision
    1,hire,03/25/2020,,payroll,2020-03-25 G
    1,promotion,03/04/2020,,,
    2,hire,03/04/2020,Wednesday,payroll,2020-03-04 G
    """
  with_export(text, months_of_1440, () => {
    write_file("sources.csv", payroll_is_dmy)
    expect run_command(command("--sources sources.csv")) == CommandResult {
      stdout: "3 records: 3 settled, 0 for a clerk\n",
      stderr: misfit_warning("payroll", "1 of 2"),
    }

    expect column("records.csv", "converted_date") == ["2020-03-25", "2020-04-03", "2020-03-04"]
  })
}

test "each source that no row has gets one warning, unless it's *" with scenarios {
  sources = "source,calendar,order\n*,hijri,dmy\nOld,hijri,dmy\na,hijri,dmy\nold,hijri,mdy\n"
  with_export("person,event,date,source\n1,hire,illegible, A\n", months_of_1440, () => {
    write_file("sources.csv", sources)
    expect run_command(command("--sources sources.csv")).stderr == unused_warning(3, "Old")
  })
}

// Returns a row for each of this many people, whose date can only have its month first.
fn month_first_rows(count: Int, source: Str) -> Text {
  List.filled_by(count, at => "{at + 1},hire,03/{at + 13}/2020,{source}\n").join("")
}

test "a form that's wrong stops the run" with scenarios {
  rows = month_first_rows(10, "payroll") + "11,hire,03/04/2020,payroll\n"
  with_export("person,event,date,source\n{rows}", months_of_1440, () => {
    write_file("sources.csv", payroll_is_dmy)
    expect_refusal(
      command("--sources sources.csv"),
      "sources.csv: the source payroll has too many dates that fit none of its forms: 10 of 11",
    )
  })
}

test "each source is judged by itself, with * as one, and all are reported" with scenarios {
  rows =
    [("a", 11), ("b", 9), ("", 5), ("cc", 5)].map(((name, count)) => month_first_rows(count, name))
  sources = "source,calendar,order\na,hijri,dmy\nb,hijri,dmy\nc,gregorian,mdy\n*,hijri,dmy\n"
  with_export("person,event,date,source\n{rows.join("")}", months_of_1440, () => {
    too_many = "has too many dates that fit none of its forms"
    refusal = "sources.csv: the source a {too_many}: 11 of 11; the source * {too_many}: 10 of 10"
    write_file("sources.csv", sources)
    expect run_command(command("--sources sources.csv")) == CommandResult {
      exit_code: 2,
      stderr: misfit_warning("b", "9 of 9") + unused_warning(4, "c") + "onecal: {refusal}\n",
    }
  })
}

test "an end that's filled in is in neither of its source's counts" with scenarios {
  text = "person,event,date,duration\n1,course,25/02/2024,3\n2,course,02/25/2024,3\n"
  with_export(text, months_of_1445, () => {
    write_file("sources.csv", "source,calendar,order\n*,gregorian,dmy\n")
    expect run_command(command("--fill-ends --sources sources.csv")).stderr
      == misfit_warning("*", "1 of 2")
    expect column("records.csv", "converted_end") == ["2024-02-27", ""]
  })
}

test "a bad form is refused by its row" with scenarios {
  sources = """
    source,calendar,order,from,to
    payroll,gregorian,ymd,,
    ledger,hijri,dmy,2016-10-01,2016-09-30
    """
  with_export("person,event,date,source\n1,hire,2019-03-04,payroll\n", () => {
    write_file("sources.csv", sources)
    expect_refusal(command("--sources sources.csv"), "sources.csv: row 3: from is after to")
  })
}

test "the source column only means something with --sources" with scenarios {
  with_export("person,event,date,source,Source\n1,hire,25/03/2019,a,b\n", () => {
    write_file("sources.csv", "source,calendar,order\na,hijri,dmy\n")
    expect_refusal(
      command("--sources sources.csv"),
      "export.csv: row 1: two columns are called source",
    )
    expect run_command(command())
      == CommandResult { stdout: "1 record: 1 settled, 0 for a clerk\n" }
  })
}
