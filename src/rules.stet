// Rules about the order of one person's events, such as hiring before promotion.
import ./events { Event }
import ./export { Export }
import ./lengths { Length }
import ./narrowing { Link }
import ./sheet { Row }
import ./words

// Each `before` event is from `at_least` to `at_most` days before each `after` event. `text` is the
// rule in words, for the clerk.
pub data Rule { before: Text, after: Text, at_least: Int, at_most: Int?, text: Text }

// An event that isn't standard, as it was typed in this row of the rules. It may be a slip.
pub data CustomEvent { typed: Text, row: Int }

// What a file of rules holds. Its custom events are only kept for a warning.
pub data RuleBook { rules: List<Rule>, custom_events: List<CustomEvent> }

const standard_file: [u8] = embed "standard_rules.csv"

pub fn standard() -> RuleBook {
  parse(standard_file.utf8_lossy()) catch _ { panic("the standard rules are valid") }
}

// Reads a CSV file with the columns before and after, and perhaps at_least, at_most and note.
pub fn parse(text: Str) -> RuleBook {
  file = sheet.parse(text, "before")
  file.allow_only(["before", "after", "at_least", "at_most", "note"])
  columns = Columns {
    before: file.column("before"),
    after: file.column("after"),
    at_least: file.find_column("at_least"),
    at_most: file.find_column("at_most"),
  }

  RuleBook {
    rules: file.rows.map(row => read_rule(row, columns)),
    custom_events: file.rows.flat_map(row => custom_events_in(row, columns)),
  }
}

data Columns { before: Int, after: Int, at_least: Int?, at_most: Int? }

fn read_rule(row: Row, columns: Columns) -> Rule {
  (before, after) = (events.name(row.cell(columns.before)), events.name(row.cell(columns.after)))
  if before.is_empty() or after.is_empty() or before == after {
    fail row.problem("expected two different events")
  }

  at_least = length_in(row, columns.at_least)?.shortest else 0
  at_most = length_in(row, columns.at_most)?.longest
  if at_most is some(most) and most < at_least { fail row.problem("at_most is less than at_least") }

  text = "{before} before {after}{gap_text(row.cell(columns.at_least), row.cell(columns.at_most))}"
  rule = Rule { before, after, at_least, at_most, text }
  if rule.asks_too_much_of_a_rehire() {
    fail row.problem("only a birth can be put before a rehire, with no at_most, and nothing after")
  }

  rule
}

// Words a rule's gap as the office wrote it, to go after its events.
fn gap_text(at_least: Str, at_most: Str) -> Text {
  var bounds = List<Text>()
  if not words.is_blank(at_least) { bounds.push("at least {at_least.trim()}") }
  if not words.is_blank(at_most) { bounds.push("at most {at_most.trim()}") }
  if bounds.is_empty() { "" } else { " by {bounds.join(" and ")}" }
}

// Everyone with a rehire has had several careers, and all that's sure of them is that they were
// born first. Anything more that a rule said about a rehire would be ignored.
fn Rule.asks_too_much_of_a_rehire(self) -> Bool {
  // A rule about a rehire is refused just if it wouldn't be applied in full.
  claim if @before == "rehire" or @after == "rehire" {
    result == (@given(:several_careers) != self)
  } else {
    not result
  }

  @before == "rehire" or (@after == "rehire" and (@before != "birth" or @at_most is not none))
}

fn custom_events_in(row: Row, columns: Columns) -> List<CustomEvent> {
  [row.cell(columns.before), row.cell(columns.after)]
    .filter(typed => not events.is_standard(events.name(typed)))
    .map(typed => CustomEvent { typed: typed.trim(), row: row.number })
}

fn length_in(row: Row, column: Int?) -> Length? {
  if words.is_blank(row.cell(column)) { return none }
  length = lengths.parse(row.cell(column))
    else fail row.problem("expected a length such as 30 days or 18 years")
  length
}

// Returns the custom events that no row of the export has.
pub fn RuleBook.unmatched_events(self, export: Export) -> List<CustomEvent> {
  if @custom_events.is_empty() { return [] }
  names = export.event_names()
  @custom_events.filter(event => not names.has(events.name(event.typed)))
}

spec fn is_one_career(career: [Event]) -> Bool {
  career.count(event => event.name == "birth") <= 1
    and career.count(event => event.name == "hire") <= 1
    and career.count(event => event.name == "retirement") <= 1
    and every event in career { event.name != "rehire" }
}

spec fn Rule.holds_in_full(self, career: [Event]) -> Bool {
  is_one_career(career) or not (events.is_milestone(@before) or events.is_milestone(@after))
}

// Says that the rule applies to this person, and puts the event at `first` before the one at
// `second`.
pub spec fn Rule.orders(self, career: [Event], first: Int, second: Int) -> Bool {
  0 <= first < career.size
    and 0 <= second < career.size
    and first != second
    and career[first].is_called(@before)
    and career[second].is_called(@after)
    and (@holds_in_full(career)
      or (@before == "birth" and career.count(event => event.name == "birth") <= 1))
}

pub spec fn Rule.allows(self, career: [Event], earlier_day: Int, later_day: Int) -> Bool {
  gap = later_day - earlier_day
  gap >= @at_least and if @at_most is some(most) and @holds_in_full(career) { gap <= most }
}

pub spec fn Rule.has_link(self, career: [Event], link: Link) -> Bool {
  @orders(career, link.earlier, link.later)
    and link.at_least == @at_least
    and if @holds_in_full(career) { link.at_most == @at_most } else { link.at_most is none }
}

// Says that there's a link for each pair of events that the rule orders.
pub spec fn Rule.is_linked(self, career: [Event], links: [Link]) -> Bool {
  every first in 0..career.size {
    every second in 0..career.size {
      if @orders(career, first, second) {
        any link in links {
          link.earlier == first and link.later == second and @has_link(career, link)
        }
      }
    }
  }
}

// How many careers one person's rows show. A rehire means that there was an earlier one, even if
// the export doesn't have its hire.
type History = one_career | several_careers | several_births

fn History.of(career: [Event]) -> History {
  if career.count(event => event.name == "birth") > 1 { return :several_births }
  has_several = career.any(event => event.name == "rehire")
    or career.count(event => event.name == "hire") > 1
    or career.count(event => event.name == "retirement") > 1
  if has_several { :several_careers } else { :one_career }
}

// Returns as much of the rule as is sure to be true of someone with this history. If they were
// hired twice, they may well have been promoted before one of those, and nothing says which. To
// apply the rule anyway could rule out the true reading. They were still born first, though they
// may have come back at any age.
fn Rule.given(self, history: History) -> Rule? {
  if history == :one_career or not (events.is_milestone(@before) or events.is_milestone(@after)) {
    return self
  }

  if history == :several_careers and @before == "birth" { return Rule { ..self, at_most: none } }
  none
}

// Returns what the rules say about one person's events, as links between their positions.
pub fn links(rules: [Rule], career: [Event]) -> List<Link> {
  claim every rule in rules { rule.is_linked(career, result) }
  claim every link in result {
    any rule in rules { rule.has_link(career, link) }
  }

  // Anything but a birth may have happened in the service before a rehire, or after it. An event
  // that's a period of leave as well is still ordered as leave.
  claim every link in result {
    (first, second) = (career[link.earlier], career[link.later])
    if first.name == "rehire" {
      first.is_period_of_leave
    } else if second.name == "rehire" {
      second.is_period_of_leave or (first.name == "birth" and link.at_most is none)
    }
  }

  history = History.of(career)
  var found = List<Link>()
  for at, stated in rules {
    invariant every done in 0..at { rules[done].is_linked(career, found) }

    if stated.given(history) is some(rule) { rule.add_links(career, edit found) }
  }

  found
}

fn Rule.add_links(self, career: [Event], edit found: List<Link>) {
  claim every link in old found { found.has(link) }
  claim every link in found { (old found).has(link) or @joins(career, link) }
  claim every first in 0..career.size {
    every second in 0..career.size {
      if first != second and career[first].is_called(@before) and career[second].is_called(@after) {
        @has_joined(career, found, first, second)
      }
    }
  }

  (firsts, seconds) = (positions_of(@before, career), positions_of(@after, career))
  for first_at, first in firsts {
    for second_at, second in seconds {
      invariant every link in found { (old found).has(link) or @joins(career, link) }
      invariant every done in firsts[..first_at] {
        every other in seconds { done == other or @has_joined(career, found, done, other) }
      }

      invariant every done in seconds[..second_at] {
        first == done or @has_joined(career, found, first, done)
      }

      if first == second { continue }
      found.push(Link {
        earlier: first,
        later: second,
        at_least: @at_least,
        at_most: @at_most,
        reason: "{@text} (rows {career[first].row} and {career[second].row})",
      })
    }
  }
}

spec fn Rule.joins(self, career: [Event], link: Link) -> Bool {
  link.is_among(career.size)
    and career[link.earlier].is_called(@before)
    and career[link.later].is_called(@after)
    and link.at_least == @at_least
    and link.at_most == @at_most
}

spec fn Rule.has_joined(self, career: [Event], links: [Link], first: Int, second: Int) -> Bool {
  any link in links {
    link.earlier == first and link.later == second and @joins(career, link)
  }
}

fn positions_of(name: Str, career: [Event]) -> List<Size> {
  claim every at in result { at < career.size and career[at].is_called(name) }
  claim every at, event in career {
    if event.is_called(name) { result.has(at) }
  }

  var positions = List<Size>()
  for at, event in career {
    if event.is_called(name) { positions.push(at) }
  }

  positions
}
