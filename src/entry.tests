import ./helpers { day, readings_of }

test "a weekday picks out one reading" {
  entry = Entry(readings_of("05/03/2012"), :thursday)
  expect entry.verdict() == :settled(day("2012-05-03"))
  expect entry.ruled_out.map(out => "{out.reading.text()}: {out.cause.text()}")
    == ["2012-03-05 G: it isn't a Thursday"]
}

test "an entry that isn't down to one reading says why" {
  expect Entry(readings_of("05/03/2012"), none).verdict() == :doubtful(:several_readings)
  expect Entry(readings_of("25/03/2012"), :friday).verdict() == :doubtful(:wrong_weekday(:friday))
  expect Entry(readings_of("31/02/2012"), :friday).verdict() == :doubtful(:no_such_date)
  expect Entry(readings_of("25/03/1385"), none).verdict() == :doubtful(:beyond_table)
}

test "no weekday rules out a reading that the table doesn't reach" {
  entry = Entry(readings_of("25/01/85"), each(Weekday.all))
  expect entry.remaining.any(reading => reading.year == 1385)
  expect entry.verdict() is :doubtful(_)
}
