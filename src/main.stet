// The command. It's the only module that reads or writes files.
import cli
import file_trees
import io
import system
import time
import ./conversion { Conversion }
import ./days
import ./export { Export }
import ./lunar
import ./readings { Reader }
import ./reports { Report }
import ./rules
import ./sheet { BadSheet }
import ./sources { Sources }
import ./tallies
import ./written { Calendar }

// Converts a personnel export with mixed Hijri and Gregorian dates to one calendar.
data Options {
  export: cli.File,                 // the records, as CSV
  months: cli.File,                 // the office's table of lunar month starts, as CSV
  from: time.Date,                  // no date is before this Gregorian day, such as 1950-01-01
  to: days.Limit,                   // no date is after this Gregorian day
  out: cli.File,                    // the folder to create for the results
  rules: cli.File?,                 // rules of order, as CSV, in place of the standard ones
  sources: cli.File?,               // the forms in which each source writes its dates, as CSV
  calendar: Calendar = :gregorian,  // the calendar to convert to
  year_first: Bool,                 // a two-digit year may come first, as well as last
  fill_ends: Bool,                  // work out a missing end from its start and its duration
} where from <= to, "--from is after --to"

Options is cli.Cli {
  export as "EXPORT", out as "--out FOLDER", calendar as "--calendar"
}

table Exit    | code: u8 {
  all_settled | 0
  needs_clerk | 1
  bad_input   | 2
  not_saved   | 3
}

type BadInput { message: Text }

fn load<T: Owned>(file: cli.File, parse: fn(Str) -> T fails BadSheet) -> T {
  text = io.read_text(file.path()) catch e { fail BadInput { message: "{e.unquoted()}" } }
  parse(text) catch e {
    fail BadInput { message: "{file.path()}: row {e.row}: {e.message}" }
  }
}

fn convert(options: Options) -> Conversion {
  months = load(options.months, text => lunar.Table.parse(text))
  sources = if options.sources is some(file) {
    load(file, text => Sources.parse(text))
  } else {
    Sources()
  }

  reader = Reader(months, options.from, options.to, options.year_first, sources)
  book = if options.rules is some(file) {
    load(file, text => rules.parse(text))
  } else {
    rules.standard()
  }

  has_sources = options.sources is not none
  export = load(options.export, text => Export.parse(text, has_sources, options.fill_ends))
  if options.rules is some(file) {
    // These are only warnings, since one file of rules serves many exports.
    for event in book.unmatched_events(export) {
      warn("{file.path()}: row {event.row}: no row of the export has the event {event.typed}")
    }
  }

  if options.sources is some(file) { check_sources(file, export, reader) }
  conversion.convert(export, reader, book.rules, options.calendar)
}

// The warnings come even if the run stops, since a misspelled source may be why `*` doesn't fit.
fn check_sources(file: cli.File, export: Export, reader: Reader) {
  var refusals = List<Text>()
  for tally in tallies.count(export, reader) {
    source = tally.source
    misfits = "dates that fit none of its forms: {tally.misfits} of {tally.dates}"
    if tally.has_too_many_misfits() {
      refusals.push("the source {source.name} has too many {misfits}")
    } else if tally.misfits > 0 {
      warn("{file.path()}: the source {source.name} has {misfits}")
    } else if tally.rows == 0 and not source.is_for_all_others() {
      warn("{file.path()}: row {source.row}: no row of the export has the source {source.name}")
    }
  }

  if not refusals.is_empty() {
    fail BadInput { message: "{file.path()}: {refusals.join("; ")}" }
  }
}

fn warn(message: Str) { Log.line("onecal: warning: {system.unquoted_line(message)}") }

// The folder appears whole or not at all. It has to be new, so that neither an input nor a list
// that a clerk has worked on is ever replaced.
fn save(done: Conversion, folder: Path) {
  options = system.TreeOptions { max_total_bytes: Size.largest() }
  file_trees.save_tree_with(folder, options, (edit tree) => {
    for report in Report.all {
      tree.add_file(report.file_name, fill: add => report.write(done, add))
    }
  })
}

fn stop(exit: Exit, message: Str) -> u8 {
  io.report(exit.code, "onecal: {system.unquoted_line(message)}")
}

fn main() -> u8 {
  options = cli.read<Options>("onecal") catch e { return cli.report(e) }
  done = convert(options) catch e { return stop(:bad_input, e.message) }
  save(done, options.out.path()) catch e {
    return stop(:not_saved, "can't create {options.out.path()}: {e}")
  }

  total = done.outcomes.size
  doubtful = done.outcomes.count(outcome => outcome.needs_clerk())
  Console.print(
    "{total.with_noun("record")}: {(total - doubtful).with_commas()} settled, {doubtful.with_commas()} for a clerk"
  )
  if doubtful == 0 { Exit.all_settled.code } else { Exit.needs_clerk.code }
}
