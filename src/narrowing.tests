import ./days

fn on(day: days.Day) -> Reading {
  Reading { calendar: :gregorian, year: 0, month: 0, day: 0, place: :on(day) }
}

fn link(earlier: Size, later: Size, at_least: Int, at_most: Int? = none) -> Link {
  Link { earlier, later, at_least, at_most, reason: "" }
}

fn narrowed(choices: [List<Int>], links: [Link]) -> List<List<Int>> {
  var dates = choices.map(days_of_date => days_of_date.map(day => on(day)))
  removals = narrow(edit dates, links)
  expect removals.size + dates.sum(left => left.size) == choices.sum(all => all.size)
  dates.map(left => left.map(reading => reading.place.span().first))
}

test "what one link rules out is passed along the others" {
  links = [link(0, 1, 0), link(1, 2, 0), link(2, 3, 9, at_most: 9)]
  expect narrowed([[1, 30], [5, 40], [10, 50], [19]], links) == [[1], [5], [10], [19]]
}

test "a contradiction empties the dates that are joined to it, and no others" {
  expect narrowed([[9], [5], [20], [1, 2]], [link(0, 1, 0), link(1, 2, 0)]) == [[], [], [], [1, 2]]
}

test "a reading beyond the table is ruled out only if none of its days would do" {
  vague = Reading {
    ..on(0),
    calendar: :hijri,
    place: :beyond_table(days.Span { first: 10, last: 20 }),
  }

  exactly_five = link(0, 1, 5, at_most: 5)
  expect [14, 15, 25, 26].map(day => exactly_five.may_join(vague, on(day)))
    == [false, true, true, false]
  expect [4, 5, 15, 16].map(day => exactly_five.may_join(on(day), vague))
    == [false, true, true, false]
}

type Small = Int where 0 <= it <= 5
type Position = Int where 0 <= it <= 3

test "a date keeps one reading just when trying every combination leaves one" (
  pairs: [(Small, Small, Small); 4],
  drawn: [(Position, Position, Small, Small?); 4],
) {
  choices: List<List<Int>> = pairs.map(((a, b, c)) => Set<Int>.of([a, b, c]).keys())
  links = drawn
    .filter(((a, b, _, _)) => a != b)
    .map(((a, b, least, slack)) => link(a, b, least - 3, slack.map(more => least - 3 + more)))

  var possible = List.filled(4, Set<Int>())
  for a in choices[0] {
    for b in choices[1] {
      for c in choices[2] {
        for d in choices[3] {
          world = [a, b, c, d]
          holds = links.all(rule => {
            gap = world[rule.later] - world[rule.earlier]
            gap >= rule.at_least and gap <= (rule.at_most else gap)
          })

          if holds {
            for at, day in world { possible[at].add(day) }
          }
        }
      }
    }
  }

  left = narrowed(choices, links)
  if possible[0].is_empty() {
    expect left.any(remaining => remaining.is_empty())
  } else {
    for at in 0..4 {
      expect possible[at].all(day => left[at].has(day))
      expect (left[at].size == 1) == (possible[at].size == 1)
    }
  }
}
