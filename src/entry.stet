// An entry is one date in the export, with the readings of it that remain.
import ./days { Day }
import ./readings { Reading }
import ./weekdays { Weekday }

// Why an entry needs a clerk.
pub type Doubt =
  | missing
  | unreadable
  | no_such_date
  | fits_no_form
  | bad_decision
  | not_a_reading
  | unknown_weekday
  | wrong_weekday(Weekday)
  | unknown_duration
  | no_exact_end
  | awaiting_start
  | end_too_late
  | contradicts(evidence: Text)
  | held_up(evidence: Text)  // by a contradiction between other dates to which it's linked
  | several_readings
  | beyond_table

pub type Verdict = settled(Day) | doubtful(Doubt)

// What ruled a reading out.
pub type Cause =
  | decision
  | source(name: Text)
  | weekday(Weekday)
  | link(evidence: Text)  // a duration or a rule, which ties the date to another

pub data RuledOut { reading: Reading, cause: Cause }

pub type Entry {
  pub readonly weekday: Weekday?,
  pub readonly remaining: List<Reading>,
  pub readonly ruled_out: List<RuledOut> = [],
  // If there's a fault, the entry is never settled, and isn't evidence about any other.
  pub readonly fault: Doubt? = none,
}
  claim every reading in @remaining { may_fall_on(reading, @weekday) }

// The weekday of a reading beyond the table is unknown, so it could be any.
pub fn may_fall_on(reading: Reading, weekday: Weekday?) -> Bool {
  if reading.place is :on(day) and weekday is some(recorded) {
    Weekday.on(day) == recorded
  } else {
    true
  }
}

pub fn Entry.new(found: [Reading], weekday: Weekday?) -> Entry {
  claim result.weekday == weekday
  claim result.remaining == found.filter(reading => may_fall_on(reading, weekday))

  var entry = Entry { weekday, remaining: found.filter(reading => may_fall_on(reading, weekday)) }
  if found.is_empty() { entry.fault = :no_such_date }
  if weekday is some(recorded) {
    entry.ruled_out = found
      .filter(reading => not may_fall_on(reading, weekday))
      .map(reading => RuledOut { reading, cause: :weekday(recorded) })
    if entry.remaining.is_empty() { entry.set_aside(:wrong_weekday(recorded)) }
  }

  entry
}

pub fn Entry.without_readings(fault: Doubt) -> Entry {
  Entry { weekday: none, remaining: [], fault }
}

// Records readings that were ruled out before the entry was made.
pub fn Entry.add_ruled_out(edit self, others: [Reading], cause: Cause) {
  claim @remaining == old @remaining and @fault == old @fault
  claim every reading: Reading {
    if (old self).lists(reading) or others.has(reading) { @lists(reading) }
  }

  for reading in others { @ruled_out.push(RuledOut { reading, cause }) }
}

// The first fault that's found is the one that's reported.
pub fn Entry.set_aside(edit self, take fault: Doubt) {
  claim @fault is not none and @remaining == old @remaining and @weekday == old @weekday
  claim @ruled_out == old @ruled_out

  if @fault is none { @fault = fault }
}

pub fn Entry.keep_only(edit self, kept: [Reading], others: [RuledOut]) {
  proved require every reading in kept { @remaining.has(reading) }
  proved require every reading in @remaining {
    kept.has(reading) or any out in others { out.reading == reading }
  }

  claim @remaining == kept and @fault == old @fault and @weekday == old @weekday
  claim @lists_all_of(old self)

  @remaining = kept
  @ruled_out.extend(others)
}

// Says that a reading on this one's day remains, or is among those that were ruled out.
pub spec fn Entry.lists(self, reading: Reading) -> Bool {
  (any left in @remaining { reading.is_same_day(left) })
    or any out in @ruled_out { reading.is_same_day(out.reading) }
}

pub spec fn Entry.lists_all_of(self, other: Entry) -> Bool {
  every reading: Reading {
    if other.lists(reading) { @lists(reading) }
  }
}

// Says that no reading has been added since `before`, and no fault or reading forgotten.
pub spec fn Entry.narrows(self, before: Entry) -> Bool {
  (before.fault is none or @fault is not none)
    and (every reading in @remaining { before.remaining.has(reading) })
    and @lists_all_of(before)
}

// The day of the one reading that remains, if there's just one and nothing speaks against it.
pub spec fn Entry.only_day(self) -> Day? {
  if @fault is none and @remaining.size == 1 and @remaining[0].place is :on(day) {
    day
  } else {
    none
  }
}

pub fn Entry.verdict(self) -> Verdict {
  // A date is settled only when one reading remains, and then on that reading's day.
  claim if result is :settled(day) {
    @fault is none and @remaining.size == 1 and @remaining[0].place == :on(day)
  }

  // No clerk is asked about a date that has one sound reading.
  claim if @fault is none and @remaining.size == 1 and @remaining[0].place is :on(_) {
    result is :settled(_)
  }

  claim if result is :settled(day) and @weekday is some(recorded) { Weekday.on(day) == recorded }

  if @fault is some(fault) { return :doubtful(fault) }
  [only] = @remaining else return :doubtful(:several_readings)
  match only.place {
    :on(day) => :settled(day)
    :beyond_table(_) => :doubtful(:beyond_table)
  }
}

// Returns the readings for a clerk to choose from, with those that remain first.
pub fn Entry.offer(self, doubt: Doubt) -> List<Reading> {
  var offered = @remaining
  for out in @ruled_out {
    if calls_into_question(doubt, out.cause) { offered.push(out.reading) }
  }

  offered
}

// Says that the doubt may come of a mistake in what ruled a reading out, so that it's offered after
// all. Whenever evidence disagrees, the date may be a stray that isn't in its source's form.
table calls_into_question(doubt: Doubt, cause: Cause) -> Bool {
  :bad_decision or :not_a_reading | :decision                 => true
  :fits_no_form                   | :source(_)                => true
  :wrong_weekday(_)               | :weekday(_) or :source(_) => true
  :contradicts(_) or :held_up(_)  | :source(_)                => true
  _                               | _                         => false
}

pub fn Doubt.text(self) -> Text {
  match self {
    :missing => "no date is given"
    :unreadable => "the text can't be read as a date"
    :no_such_date => "neither calendar has such a date between --from and --to"
    :fits_no_form => "no reading fits its source"
    :bad_decision => "the decision isn't a date between --from and --to, such as 1445-09-25 H"
    :not_a_reading => "the decision isn't a reading of this date"
    :unknown_weekday => "the weekday can't be read"
    :wrong_weekday(weekday) => "no reading is a {weekday.title}"
    :unknown_duration => "the duration can't be read"
    :no_exact_end => "an end can only be filled in from one or more days or weeks"
    :awaiting_start => "the end can't be filled in until the start is settled"
    :end_too_late => "the duration would put the end after --to"
    :contradicts(evidence) => "no readings fit {evidence}"
    :held_up(evidence) => "held back until other dates fit {evidence}"
    :several_readings => "several readings remain"
    :beyond_table => "the table of months doesn't reach this date"
  }
}

pub fn Cause.text(self) -> Text {
  match self {
    :decision => "it isn't the decision"
    :source(name) => "it fits no form of the source {name}"
    :weekday(weekday) => "it isn't a {weekday.title}"
    :link(evidence) => "it doesn't fit {evidence}"
  }
}
