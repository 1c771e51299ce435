test "a rule's gaps are the widest that its words allow" {
  expect parse("before,after,at_least,at_most\nBirth,Hiring,15 years,70 years") == [
    Rule {
      before: "birth",
      after: "hire",
      at_least: 15 * 353,
      at_most: 70 * 366 + 1,
      text: "birth before hire by at least 15 years and at most 70 years",
    },
  ]
}

test "a rule that makes no sense is refused" {
  (row, message) = each(
    ("hire,Hire,,", "expected two different events"),
    ("hire,,1,", "expected two different events"),
    ("birth,hire,adult,", "expected a length such as 30 days or 18 years"),
    ("birth,hire,10,9", "at_most is less than at_least"),
  )
  expect parse("before,after,at_least,at_most\n{row}") fails sheet.BadSheet { row: 2, message }
}

test "an event that's on both sides of a rule isn't linked to itself" {
  sick = Event { name: "sick leave", is_period_of_leave: true, row: 2 }
  expect links(parse("before,after\nleave,sick leave"), [sick]).is_empty()
}
