import ./helpers { day, table_of }

// In this table Ramadan runs from 2024-03-11 to 2024-04-09, and from 2025-02-28 to 2025-03-29.
fn pieces(first: Str, last: Str) -> List<(Int, Bool)>? {
  (try split(table_of(1445, 1446), day(first), day(last))).map(
    piece => (piece.days(), piece.is_ramadan)
  )
}

test "leave is cut at each boundary that it crosses" {
  expect pieces("2024-03-10", "2024-03-11") == [(1, false), (1, true)]
  expect pieces("2024-04-09", "2024-04-10") == [(1, true), (1, false)]
  expect pieces("2024-03-01", "2025-03-01") == [(10, false), (30, true), (324, false), (2, true)]
}

test "leave that crosses none stays whole" {
  expect pieces("2024-03-11", "2024-04-09") == [(30, true)]
  expect pieces("2024-01-01", "2024-03-10") == [(70, false)]
  expect pieces("2024-03-11", "2024-03-11") == [(1, true)]
}

test "leave that the table doesn't cover isn't split" {
  expect pieces("2023-07-18", "2023-07-20") is none
  expect pieces("2025-06-01", "2025-07-01") is none
}
