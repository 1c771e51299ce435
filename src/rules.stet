// Rules about the order of one person's events, such as hiring before promotion.
import ./events { Event }
import ./lengths { Length }
import ./narrowing { Link }
import ./sheet { Row }
import ./words

// Each `before` event is from `at_least` to `at_most` days before each `after` event. `text` is the
// rule in words, for the clerk.
pub data Rule { before: Text, after: Text, at_least: Int, at_most: Int?, text: Text }

const standard_file: [u8] = embed "standard_rules.csv"

pub fn standard() -> List<Rule> {
  parse(standard_file.utf8_lossy()) catch _ { panic("the standard rules are valid") }
}

// Reads a CSV file with the columns before and after, and perhaps at_least and at_most.
pub fn parse(text: Str) -> List<Rule> {
  file = sheet.parse(text)
  (before, after) = (file.column("before"), file.column("after"))
  (at_least, at_most) = (file.find_column("at_least"), file.find_column("at_most"))
  var rules = List<Rule>()
  for row in file.rows {
    (first, second) = (events.name(row.cell(before)), events.name(row.cell(after)))
    if first.is_empty() or second.is_empty() or first == second {
      fail row.problem("expected two different events")
    }

    var rule = Rule {
      before: first,
      after: second,
      at_least: 0,
      at_most: none,
      text: "{first} before {second}",
    }

    if length_in(row, at_least) is some(least) {
      rule.at_least = least.shortest
      rule.text += " by at least {row.cell(at_least).trim()}"
    }

    if length_in(row, at_most) is some(most) {
      if most.longest < rule.at_least { fail row.problem("at_most is less than at_least") }
      rule.at_most = most.longest
      rule.text += if words.is_blank(row.cell(at_least)) { " by" } else { " and" }
      rule.text += " at most {row.cell(at_most).trim()}"
    }

    rules.push(rule)
  }

  rules
}

fn length_in(row: Row, column: Int?) -> Length? {
  if words.is_blank(row.cell(column)) { return none }
  length = lengths.parse(row.cell(column))
    else fail row.problem("expected a length such as 30 days or 18 years")
  length
}

// How many careers one person's rows show. A rehire means that there was an earlier one, even if
// the export doesn't have its hire.
type History = one_career | several_careers | several_births

fn History.of(career: [Event]) -> History {
  if career.count(event => event.name == "birth") > 1 { return :several_births }
  has_several = career.any(event => event.name == "rehire")
    or career.count(event => event.name == "hire") > 1
    or career.count(event => event.name == "retirement") > 1
  if has_several { :several_careers } else { :one_career }
}

// Returns as much of the rule as is sure to be true of someone with this history. If they were
// hired twice, they may well have been promoted before one of those, and nothing says which. To
// apply the rule anyway could rule out the true reading. They were still born first, though they
// may have come back at any age.
fn Rule.given(self, history: History) -> Rule? {
  if history == :one_career or not (events.is_milestone(@before) or events.is_milestone(@after)) {
    return self
  }

  if history == :several_careers and @before == "birth" { return Rule { ..self, at_most: none } }
  none
}

// Returns what the rules say about one person's events, as links between their positions.
pub fn links(rules: [Rule], career: [Event]) -> List<Link> {
  history = History.of(career)
  var found = List<Link>()
  for stated in rules {
    if stated.given(history) is some(rule) { rule.add_links(career, edit found) }
  }

  found
}

fn Rule.add_links(self, career: [Event], edit found: List<Link>) {
  seconds = positions_of(@after, career)
  for first in positions_of(@before, career) {
    for second in seconds {
      if first == second { continue }
      found.push(Link {
        earlier: first,
        later: second,
        at_least: @at_least,
        at_most: @at_most,
        reason: "{@text} (rows {career[first].row} and {career[second].row})",
      })
    }
  }
}

fn positions_of(name: Str, career: [Event]) -> List<Size> {
  var positions = List<Size>()
  for at, event in career {
    if event.is_called(name) { positions.push(at) }
  }

  positions
}
