// The proof of `convert`. Reading the rows makes the outcomes faithful to the export, and each
// later step claims to keep them so.
part of conversion

// Says that each date follows its cells, and that those of anyone whose rows are true are right.
spec fn are_faithful(reader: Reader, export: Export, order: [Rule], outcomes: [Outcome]) -> Bool {
  outcomes.size == export.rows.size
    and (every at, outcome in outcomes { follows_cells(reader, export, export.rows[at], outcome) })
    and every truths: [Span] {
      every _, rows in export.careers() {
        if is_career_true(reader, export, rows, order, truths) {
          is_career_sound(export, rows, order, outcomes, truths)
            and is_career_right(reader, export, rows, outcomes, truths)
        }
      }
    }
}

spec fn stay_faithful(
  reader: Reader,
  export: Export,
  order: [Rule],
  before: [Outcome],
  after: [Outcome],
) -> Bool {
  if are_faithful(reader, export, order, before) { are_faithful(reader, export, order, after) }
}

proof fn narrowing_is_faithful(
  reader: Reader,
  export: Export,
  order: [Rule],
  before: [Outcome],
  after: [Outcome],
) {
  require only_narrow(before, after) and keep_true_days(export, order, before, after)

  claim stay_faithful(reader, export, order, before, after)

  prove every at in 0..min(after.size, export.rows.size) {
    every real: Span {
      row = export.rows[at]
      if is_row_sound(export, row, before[at], real)
          and is_right(reader, export, row, before[at], real)
          and keeps_days(before[at], after[at], real) {
        is_row_sound(export, row, after[at], real)
          and is_right(reader, export, row, after[at], real)
      }
    }
  } by {
    stays_right(reader, export, export.rows[at], before[at], after[at], real)
  }
}

proof fn filling_is_faithful(
  reader: Reader,
  export: Export,
  order: [Rule],
  before: [Outcome],
  after: [Outcome],
) {
  require before.size == export.rows.size and after.size == before.size
  require every at, outcome in after {
    only_fills(reader, export, export.rows[at], before[at], outcome)
  }

  claim stay_faithful(reader, export, order, before, after)
}
