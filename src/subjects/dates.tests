// What a date's text can mean, and the range and the table that limit it.
import server/scenarios { CommandResult, read_file, run_command, write_file }
import ../conversion { row, verdicts }
import ../helpers { months_of_1412, months_of_1440, months_of_1445 }
import ../main { column, command, expect_refusal, output, with_export }
import ../readings { Reader }

test "a date with no reading is unreadable just if its numbers have the wrong lengths" {
  // Each number is a 1, and none of those years is in the range.
  (a, b, c) = (each(1..=5), each(1..=5), each(1..=5))
  text = [a, b, c].map(digits => 1.zero_pad(digits)).join("/")
  year_first = each(false, true)
  year_is_last = c is 2 | 4 and a <= 2
  year_is_first = (a == 4 or (a == 2 and year_first)) and c <= 2
  problem = if b <= 2 and (year_is_last or year_is_first) {
    "neither calendar has such a date between --from and --to"
  } else {
    "the text can't be read as a date"
  }

  (from, to) = (helpers.date("2020-01-01"), helpers.date("2020-12-31"))
  reader = Reader(helpers.table_of(1441, 1442), from, to, year_first)
  expect verdicts([row("course", text, end: text)], reader) == [problem, problem]
}

test "a year of one digit isn't blamed on the range" with scenarios {
  with_export("person,event,date\n3,hire,20/06/5\n", () => {
    expect run_command(command()).exit_code == 1
    expect output("clerk.csv").ends_with("2,3,hire,date,'20/06/5,the text can't be read as a date,")
  })
}

test "--year-first keeps a date open that would otherwise be settled" with scenarios {
  with_export("person,event,date\n7,hire,25/01/12 G\n", () => {
    expect run_command(command(out: "out2")).exit_code == 0
    expect run_command(command("--year-first")).exit_code == 1
    expect output("clerk.csv")
      .ends_with("2012-01-25 G (Wednesday); 2025-01-12 G (Sunday); 2025-12-01 G (Monday)")
  })
}

test "--year-first still settles a date whose year can only be in one place" with scenarios {
  text = "person,event,date\n1,hire,25/01/12 G\n2,hire,25/01/2012\n3,hire,98/11/25 G\n"
  with_export(text, months_of_1445, () => {
    expect run_command(command("--year-first"))
      == CommandResult { exit_code: 1, stdout: "3 records: 2 settled, 1 for a clerk\n" }
    expect column("records.csv", "converted_date") == ["", "2012-01-25", "1998-11-25"]
    expect column("clerk.csv", "readings")
      == ["2012-01-25 G (Wednesday); 2025-01-12 G (Sunday); 2025-12-01 G (Monday)"]
  })
}

test "in Hijri, only a day that the table has is settled" with scenarios {
  text = """
    person,event,date,end,duration
    1,hire,30/08/1445,,
    2,hire,30/09/1445,,
    3,hire,25/01/2024,,
    4,course,03/03/2024,04/03/2024,1 month
    """
  with_export(text, months_of_1445, () => {
    expect run_command(command("--calendar hijri"))
      == CommandResult { exit_code: 1, stdout: "4 records: 2 settled, 2 for a clerk\n" }
    expect column("records.csv", "converted_date") == ["", "1445-09-30", "", "1445-08-22"]
    expect column("records.csv", "converted_end") == ["", "", "", "1445-09-24"]
    expect column("clerk.csv", "problem") == [
      "neither calendar has such a date between --from and --to",
      "the table of months doesn't reach this date",
    ]
  })
}

test "a table with a month missing is refused" with scenarios {
  months = "year,month,start\n1445,8,2024-02-11\n1445,10,2024-04-10\n"
  with_export("person,event,date\n1,hire,20/06/2005\n", months, () => {
    expect_refusal(command(), "months.csv: row 3: this isn't the month after the one above it")
  })
}

test "a table whose years have lost their century is refused" with scenarios {
  months = "year,month,start\n45,8,2024-02-11\n45,9,2024-03-11\n"
  with_export("person,event,date\n7,birth,25/01/85\n", months, () => {
    expect_refusal(command(), "months.csv: row 2: expected the year in full, such as 1445")
  })
}

const must_be_gregorian = "must be a Gregorian day, in the year 1600 or later"

test "a range in Hijri is refused" with scenarios {
  with_export("person,event,date\n1,hire,15/09/1445\n", months_of_1445, () => {
    expect run_command(command(from: "1400-01-01", to: "1448-12-29"))
      == CommandResult { exit_code: 2, stderr: "onecal: --to: {must_be_gregorian} (see --help)\n" }
    expect read_file("out/records.csv") is none
  })
}

test "an early --from only widens the range" with scenarios {
  with_export("person,event,date\n1,hire,20/06/2005\n", months_of_1445, () => {
    expect run_command(command(from: "1400-01-01"))
      == CommandResult { stdout: "1 record: 1 settled, 0 for a clerk\n" }
    expect column("records.csv", "converted_date") == ["2005-06-20"]
  })
}

test "a form whose limit is in Hijri is refused" with scenarios {
  sources = """
    source,calendar,order,from,to
    ledger,hijri,dmy,,1437-12-29
    ledger,gregorian,dmy,1438-01-01,
    """
  with_export("person,event,date,source\n1,hire,5/5/12,ledger\n", months_of_1412, () => {
    write_file("sources.csv", sources)
    expect_refusal(command("--sources sources.csv"), "sources.csv: row 2: to {must_be_gregorian}")
  })
}

// Gives each of some days on both sides of 1600.
fn day_around_1600() -> Text {
  "{each(1, 622, 1356, 1448, 1599, 1600, 2016, 9999).zero_pad(4)}-{each("01-01", "12-31")}"
}

// Checks a run on an empty export, in which `day` was the limit that a message would call `named`.
fn check_limit(named: Str, day: Str, ran: CommandResult) {
  if helpers.date(day).year < 1600 {
    expect ran.exit_code == 2 and ran.stderr.contains("{named} {must_be_gregorian}")
    expect read_file("out/records.csv") is none
  } else {
    expect ran == CommandResult { stdout: "0 records: 0 settled, 0 for a clerk\n" }
  }
}

test "--to is refused just if it's before 1600, whatever --from is" with scenarios {
  (from, to) = (each("0001-01-01", "1600-01-01"), day_around_1600())
  with_export("person,event,date\n", months_of_1445, () => {
    check_limit("--to:", to, run_command(command(from: from, to: to)))
  })
}

test "a form's limit is refused just if it's before 1600, whatever its other one is"
    with scenarios {
  day = day_around_1600()
  (named, limits) =
    each(("from", each("{day},", "{day},9999-12-31")), ("to", each(",{day}", "1600-01-01,{day}")))
  sources = "source,calendar,order,from,to\n*,{each("hijri", "gregorian")},dmy,{limits}\n"
  with_export("person,event,date\n", months_of_1440, () => {
    write_file("sources.csv", sources)
    check_limit("sources.csv: row 2: {named}", day, run_command(command("--sources sources.csv")))
  })
}
