// Splits leave where Ramadan begins and ends.
import ./days { Day }
import ./lunar { Table }

const ramadan = 9

// The days from `first` to `last`, including both.
pub data Piece { first: Day, last: Day, is_ramadan: Bool }

pub fn Piece.days(self) -> Int { @last - @first + 1 }

// Says that the table has a month that holds this day, and that it's Ramadan just if `is_ramadan`.
spec fn is_labeled(months: Table, day: Int, is_ramadan: Bool) -> Bool {
  every at in 0..months.starts.size - 1 {
    if months.starts[at] <= day < months.starts[at + 1] {
      is_ramadan == ((months.first_month + at) % 12 + 1 == 9)
    }
  }
}

// Says that the piece has days, that the table covers them, and that they're all in Ramadan or all
// outside it, as the piece says.
spec fn is_on_one_side(months: Table, piece: Piece) -> Bool {
  piece.first <= piece.last
    and months.covers(piece.first)
    and months.covers(piece.last)
    and every day in piece.first..=piece.last { is_labeled(months, day, piece.is_ramadan) }
}

// Says that each piece begins the day after the one before, and only where Ramadan begins or ends.
spec fn are_consecutive(pieces: [Piece]) -> Bool {
  every at in 1..pieces.size {
    pieces[at].first == pieces[at - 1].last + 1
      and pieces[at].is_ramadan != pieces[at - 1].is_ramadan
  }
}

pub spec fn is_split(months: Table, pieces: [Piece], first: Int, last: Int) -> Bool {
  // Nobody gains or loses a day.
  pieces.sum(piece => piece.days()) == last - first + 1
    and pieces.size > 0
    and pieces[0].first == first
    and pieces[pieces.size - 1].last == last
    and are_consecutive(pieces)
    and every piece in pieces { is_on_one_side(months, piece) }
}

// Returns none if the table doesn't cover the whole period, since Ramadan could then be anywhere.
pub fn split(months: Table, first: Day, last: Day) -> List<Piece>? {
  proved require first <= last

  claim (result is not none) == (months.covers(first) and months.covers(last))
  claim if result is some(pieces) { is_split(months, pieces, first, last) }

  var done = List<Piece>()
  var current = Piece { first, last: first, is_ramadan: try is_in_ramadan(months, first) }
  for day in first + 1..last + 1 {
    invariant current.last == day - 1 and months.covers(day - 1) and is_on_one_side(months, current)

    // The finished pieces have every day before the current one begins.
    invariant done.sum(piece => piece.days()) == current.first - first

    is_ramadan = try is_in_ramadan(months, day)
    if is_ramadan == current.is_ramadan {
      current.last = day
    } else {
      done.push(current)
      current = Piece { first: day, last: day, is_ramadan }
    }
  }

  done.push(current)
  done
}

fn is_in_ramadan(months: Table, day: Day) -> Bool? {
  claim (result is not none) == months.covers(day)
  claim if result is some(answer) { is_labeled(months, day, answer) }

  (try months.date_on(day)).month == ramadan
}
