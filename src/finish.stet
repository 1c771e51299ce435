// The last step, once no more dates can be settled.
part of conversion

// Sets aside the dates that the calendar can't name, and splits the leave.
fn finish(export: Export, reader: Reader, calendar: Calendar, edit outcomes: List<Outcome>) {
  proved require are_consistent(export, outcomes)

  claim are_consistent(export, outcomes) and only_narrow(old outcomes, outcomes)
  claim every order: [Rule] { stay_faithful(reader, export, order, old outcomes, outcomes) }

  claim every at, outcome in outcomes {
    keeps_convertible((old outcomes)[at], outcome, reader.months, calendar)
  }

  claim every at in 0..outcomes.size {
    settled_date(outcomes, at) is none
      or settled_date(outcomes, at) == settled_date(old outcomes, at)
  }

  claim every at, outcome in outcomes {
    outcome.accounts_for_leave(export.is_leave(export.rows[at]), reader.months)
  }

  claim if calendar == :hijri {
    every outcome in outcomes { are_covered(outcome, reader.months) }
  }

  for at, row in export.rows {
    invariant are_consistent(export, outcomes) and only_narrow(old outcomes, outcomes)

    edit outcome = outcomes[at]
    if calendar == :hijri {
      set_aside_unconvertible(edit outcome.date, reader.months)
      if edit outcome.end is some(end) { set_aside_unconvertible(edit end, reader.months) }
    }

    outcome.leave = if outcome.end is some(end) and export.is_leave(row) {
      split_leave(outcome.date, end, reader.months)
    } else {
      :not_leave
    }
  }
}

spec fn is_convertible(day: Day, months: lunar.Table, calendar: Calendar) -> Bool {
  calendar == :gregorian or months.covers(day)
}

// Says that just the settled dates that the calendar can't name have been set aside.
spec fn keeps_convertible(
  before: Outcome,
  after: Outcome,
  months: lunar.Table,
  calendar: Calendar,
) -> Bool {
  keeps_if_convertible(before.date, after.date, months, calendar) and match after.end {
    some(end) =>
      before.end is some(earlier) and keeps_if_convertible(earlier, end, months, calendar)
    none => before.end is none
  }
}

spec fn keeps_if_convertible(
  before: Entry,
  after: Entry,
  months: lunar.Table,
  calendar: Calendar,
) -> Bool {
  after.remaining == before.remaining
    and if before.only_day() is some(day) and is_convertible(day, months, calendar) {
      after.only_day() == day
    } else {
      after.only_day() is none
    }
}

// A Gregorian date may be certain, and still have no Hijri date in the table.
fn set_aside_unconvertible(edit own: Entry, months: lunar.Table) {
  claim keeps_if_convertible(old own, own, months, :hijri) and own.narrows(old own)
  claim if own.only_day() is some(day) { months.covers(day) }

  if own.verdict() is :settled(day) and months.date_on(day) is none { own.set_aside(:beyond_table) }
}

fn split_leave(start: Entry, end: Entry, months: lunar.Table) -> Leave {
  proved require if start.only_day() is some(first) and end.only_day() is some(last) {
    first <= last
  }

  (:settled(first), :settled(last)) = (start.verdict(), end.verdict()) else return :awaiting_dates
  :split(leave.split(months, first, last) else return :beyond_table)
}
