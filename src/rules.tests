test "a rule's gaps are the widest that its words allow" {
  expect parse("before,after,at_least,at_most\nBirth,Hiring,15 years,70 years").rules == [
    Rule {
      before: "birth",
      after: "hire",
      at_least: 15 * 353,
      at_most: 70 * 366 + 1,
      text: "birth before hire by at least 15 years and at most 70 years",
    },
  ]
}

test "a rule is worded with just the gaps that it has" {
  text = "before,after,at_least,at_most\na,b, ,\na,b, 10 ,\na,b,, 2 weeks"
  expect parse(text).rules.map(rule => rule.text)
    == ["a before b", "a before b by at least 10", "a before b by at most 2 weeks"]
}

test "a rule that makes no sense is refused" {
  (row, message) = each(
    ("hire,Hire,,", "expected two different events"),
    ("hire,,1,", "expected two different events"),
    ("birth,hire,adult,", "expected a length such as 30 days or 18 years"),
    ("birth,hire,10,9", "at_most is less than at_least"),
  )
  expect parse("before,after,at_least,at_most\n{row}") fails sheet.BadSheet { row: 2, message }
}

test "a heading with any one letter left out is refused by name" {
  var headings: List<Text> = ["before", "after", "at_least", "at_most", "note"]
  edit heading = headings[each(0..headings.size)]
  at = each(0..heading.size)
  slip = heading[..at] + heading[at + 1..]
  heading = slip
  _ = parse("{headings.join(",")}\nbirth,hire,1,2,3") catch problem {
    expect problem.row == 1 and problem.message.contains("the heading {slip} isn't")
    return
  }

  panic("{slip} was accepted")
}

test "a heading with no letters is refused, unless it's blank" {
  expect parse("before,after,{each("-", "_", "#", "3")}\nbirth,hire,") fails sheet.BadSheet {
    row: 1,
    ..,
  }
}

test "notes and columns with no heading change no rule" {
  headings = each("note,", ", ", " Note ,NOTE", "\u{a0},note")
  expect parse("Before,{headings},after,At Least\nbirth,1,2,hire,3")
    == parse("before,after,at_least\nbirth,hire,3")
}

test "an event that's on both sides of a rule isn't linked to itself" {
  sick = Event { name: "sick leave", is_period_of_leave: true, row: 2 }
  expect links(parse("before,after\nleave,sick leave").rules, [sick]).is_empty()
}
