import ./helpers { office_with }

test "a source's dates and ends are counted if their text has readings, decided or not" {
  text = """
    person,event,source,date,end,decision,end_decision
    1,leave,a,25/01/2012,01/26/2012,,
    2,leave, A,01/25/2012,01/26/2012,2012-01-25 G,nonsense
    ,hire,a,25/01/1412,,,
    3,leave,a,illegible,31/02/2012,2012-01-25 G,
    4,hire,b,,,,
    5,hire,,98/11/05,,,
    6,hire,d,05/11/1998,,,
    """
  reader = office_with("c,hijri,dmy,,\na,gregorian,dmy,,\nb,hijri,dmy,,\n*,gregorian,ymd,,")
  expect count(Export.parse(text, has_sources: true), reader)
      .map(tally => "{tally.source.name}: {tally.rows} rows, {tally.misfits} of {tally.dates}")
    == ["c: 0 rows, 0 of 0", "a: 4 rows, 4 of 5", "b: 1 rows, 0 of 0", "*: 2 rows, 1 of 2"]
}

test "misfits are too many if there are ten or more, and that's more than one in twenty" {
  (misfits, dates, is_too_many) = each(
    (0, 0, false),
    (9, 9, false),
    (10, 10, true),
    (10, 199, true),
    (10, 200, false),
    (50, 1000, false),
    (51, 1000, true),
  )
  tally = Tally { source: Source { name: "a", row: 2 }, rows: dates, dates, misfits }
  expect tally.has_too_many_misfits() == is_too_many
}
