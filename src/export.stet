// The personnel export, which has a row for each event in someone's career.
import ./events { Event }
import ./sheet { Row, Sheet }
import ./words

// A row has a date, and an end too if its event is a period.
pub table Field | weekday_column: Str | decision_column: Str {
  date          | "weekday"           | "decision"
  end           | "end_weekday"       | "end_decision"
}

// records.csv adds these to the export's own columns.
pub const added_columns: List<Text> = ["converted_date", "converted_end", "conversion"]

data DateColumns { text: Int?, weekday: Int?, decision: Int? }

fn DateColumns.find(file: Sheet, field: Field) -> DateColumns {
  DateColumns {
    text: file.find_column(field.name),
    weekday: file.find_column(field.weekday_column),
    decision: file.find_column(field.decision_column),
  }
}

spec fn DateColumns.are_within(self, count: Int) -> Bool {
  is_within(@text, count) and is_within(@weekday, count) and is_within(@decision, count)
}

pub type Export {
  pub readonly headings: List<Text>,
  pub readonly rows: List<Row>,
  pub readonly fills_ends: Bool,  // A duration stands in for an end that's missing.
  person_column: Int,
  event_column: Int,
  duration_column: Int?,
  source_column: Int?,
  date_columns: DateColumns,
  end_columns: DateColumns,
}
  claim every row in @rows { row.cells.size == @headings.size }
  claim 0 <= @person_column < @headings.size and 0 <= @event_column < @headings.size
  claim is_within(@duration_column, @headings.size) and is_within(@source_column, @headings.size)
  claim @date_columns.are_within(@headings.size) and @end_columns.are_within(@headings.size)

spec fn is_within(column: Int?, count: Int) -> Bool {
  if column is some(at) { 0 <= at < count }
}

// Unless the office has described its sources, a `source` column is one of the export's own.
pub fn Export.parse(text: Str, has_sources: Bool = false, fills_ends: Bool = false) -> Export {
  file = sheet.parse(text, "person")
  for name in added_columns {
    if file.find_column(name) is not none {
      fail file.problem("the output needs the column name {name} for itself")
    }
  }

  person_column = file.column("person")
  event_column = file.column("event")
  _ = file.column(Field.date.name)
  duration_column = file.find_column("duration")
  source_column = if has_sources { file.find_column("source") } else { none }
  (date_columns, end_columns) = (DateColumns.find(file, :date), DateColumns.find(file, :end))
  if fills_ends { check_for_unseen_ends(file, end_columns) }

  Export {
    headings: file.headings,
    rows: file.rows,
    fills_ends,
    person_column,
    event_column,
    duration_column,
    source_column,
    date_columns,
    end_columns,
  }
}

// An end that's filled in would overrule one that's written under a heading such as "End Date".
fn check_for_unseen_ends(file: Sheet, end: DateColumns) {
  if end.text is not none { return }
  for at, heading in file.headings {
    is_own = end.weekday != at and end.decision != at
    if is_own and words.any_division(heading, found => found.has("end")) {
      advice = "rename it end, or add an empty end column"
      fail file.problem("--fill-ends would ignore the column {heading.trim()}, so {advice}")
    }
  }
}

pub fn Export.person(self, row: Row) -> Str { row.cell(@person_column) }

// Rows that name nobody needn't be about one person, so each is a career of its own.
pub type Owner = named(Text) | nobody(at: Int)

pub fn Export.owner(self, at: Int) -> Owner {
  person = @person(@rows[at])
  if is_nobody(person) { :nobody(at) } else { :named(words.as_id(person)) }
}

// An id is nobody's if it's blank, or only stands in for one that isn't known.
fn is_nobody(id: Str) -> Bool {
  plain = words.as_stand_in(id)
  plain.bytes.all(byte => byte == '0') or plain is "na" | "none" | "null" | "unknown" | "غيرمعروف"
}

// Gives the positions of each person's rows.
pub fn Export.careers(self) -> Map<Owner, List<Int>> {
  claim every at in 0..@rows.size { result.get(@owner(at)) is some(rows) and rows.has(at) }
  claim every owner, rows in result {
    @are_positions(rows) and every at in rows { @owner(at) == owner }
  }

  // A row that's nobody's shares a career with no other.
  claim every owner, rows in result {
    if owner is :nobody(own) {
      every at in rows { at == own }
    }
  }

  var groups = Map<Owner, List<Int>>()
  for at in 0..@rows.size {
    invariant every done in 0..at { groups.get(@owner(done)) is some(rows) and rows.has(done) }
    invariant every owner, rows in groups {
      @are_positions(rows) and every done in rows { done < at and @owner(done) == owner }
    }

    groups.get_or_insert(@owner(at), []).push(at)
  }

  groups
}

// Says that these are the positions of different rows, in order.
pub spec fn Export.are_positions(self, rows: [Int]) -> Bool {
  every index, at in rows {
    0 <= at < @rows.size and every earlier in 0..index { rows[earlier] < at }
  }
}

pub fn Export.events(self, rows: [Int]) -> List<Event> {
  claim result.size == rows.size
  claim every index, at in rows {
    result[index].name == events.name(@event(@rows[at]))
      and result[index].is_period_of_leave == @is_period_of_leave(@rows[at])
  }

  rows.map(at => Event {
    name: events.name(@event(@rows[at])),
    is_period_of_leave: @is_period_of_leave(@rows[at]),
    row: @rows[at].number,
  })
}

pub fn Export.event(self, row: Row) -> Str { row.cell(@event_column) }

// Gives the names by which rules know the export's events. Each spelling is only read once.
pub fn Export.event_names(self) -> Set<Text> {
  var spellings = Set<Text>()
  for row in @rows { spellings.add(@event(row)) }
  Set.of(spellings.map(spelling => events.name(spelling)))
}

pub fn Export.is_leave(self, row: Row) -> Bool { events.is_leave(@event(row)) }

// Leave with no end may be no period at all, such as an encashment, which can follow a retirement.
pub fn Export.is_period_of_leave(self, row: Row) -> Bool {
  (@gives_end(row) or @has_end_to_fill(row)) and @is_leave(row)
}

// Says that an end was written or decided, whether or not it can be read.
fn Export.gives_end(self, row: Row) -> Bool {
  end = @date_cells(row, :end)
  not (words.is_blank(end.text) and words.is_blank(end.decision))
}

pub fn Export.has_end_to_fill(self, row: Row) -> Bool {
  @fills_ends and not words.is_blank(@duration(row)) and not @gives_end(row)
}

pub fn Export.duration(self, row: Row) -> Str { row.cell(@duration_column) }

pub fn Export.source(self, row: Row) -> Str { row.cell(@source_column) }

// What a row says about one of its dates, exactly as it was written.
pub data DateCells { text: Str, weekday: Str, decision: Str, source: Str }

pub fn Export.date_cells(self, row: Row, field: Field) -> DateCells {
  columns = match field {
    :date => @date_columns
    :end => @end_columns
  }

  DateCells {
    text: row.cell(columns.text),
    weekday: row.cell(columns.weekday),
    decision: row.cell(columns.decision),
    source: @source(row),
  }
}

// A row has an end if it's leave or anything in it speaks of one, even when the end itself is
// blank.
pub fn Export.is_period(self, row: Row) -> Bool {
  claim if @is_leave(row) or not words.is_blank(@duration(row)) { result }

  end = @date_cells(row, :end)
  @is_leave(row)
    or [end.text, end.weekday, end.decision, @duration(row)].any(cell => not words.is_blank(cell))
}
