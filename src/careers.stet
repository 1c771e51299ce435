// Narrows each person's dates by the rules of order.
part of conversion

fn narrow_careers(export: Export, order: [Rule], edit outcomes: List<Outcome>) {
  proved require are_consistent(export, outcomes)

  claim are_consistent(export, outcomes) and only_narrow(old outcomes, outcomes)
  claim every _, rows in export.careers() { obeys_rules(export, rows, order, outcomes) }
  claim keep_true_days(export, order, old outcomes, outcomes)
  claim every reader: Reader { stay_faithful(reader, export, order, old outcomes, outcomes) } by {
    narrowing_is_faithful(reader, export, order, old outcomes, outcomes)
  }

  careers = export.careers()
  for _, rows in careers {
    invariant every owner, rest in careers {
      if _rest.has(owner) {
        every at in rest { outcomes[at] == (old outcomes)[at] }
      }
    }

    invariant every truths: [Span] {
      every _, done in careers {
        if is_career_sound(export, done, order, old outcomes, truths) {
          every at in done { keeps_days((old outcomes)[at], outcomes[at], truths[at]) }
        }
      }
    }

    invariant are_consistent(export, outcomes) and only_narrow(old outcomes, outcomes)
    invariant every owner, done in careers {
      _rest.has(owner) or obeys_rules(export, done, order, outcomes)
    }

    narrow_career(export, rows, order, edit outcomes)
  }
}

// Narrows one person's dates against each other. `rows` has the positions of their rows.
fn narrow_career(export: Export, rows: [Int], order: [Rule], edit outcomes: List<Outcome>) {
  proved require export.are_positions(rows) and are_consistent(export, outcomes)

  claim are_consistent(export, outcomes) and only_narrow(old outcomes, outcomes)
  claim every at, outcome in outcomes { rows.has(at) or outcome == (old outcomes)[at] }
  claim obeys_rules(export, rows, order, outcomes)
  claim every truths: [Span] {
    if is_career_sound(export, rows, order, old outcomes, truths) {
      every at in rows { keeps_days((old outcomes)[at], outcomes[at], truths[at]) }
    }
  }

  entries = weigh_career(export, rows, order, outcomes)
  for index, at in rows {
    invariant every done in 0..index {
      own = outcomes[rows[done]]
      own.date == entries[done] and if own.end is some(end) { end == entries[rows.size + done] }
    }

    edit own = outcomes[at]
    own.date = entries[index]
    if own.end is not none { own.end = entries[rows.size + index] }
  }
}

// Returns the rows' dates, and then their ends. Nothing is linked to the end that stands in for a
// row that has none.
fn weigh_career(export: Export, rows: [Int], order: [Rule], outcomes: [Outcome]) -> List<Entry> {
  proved require export.are_positions(rows) and are_consistent(export, outcomes)

  claim result.size == 2 * rows.size
  claim every index, at in rows {
    own = outcomes[at]
    result[index].narrows(own.date)
      and if own.end is some(end) { result[rows.size + index].narrows(end) }
  }

  claim every rule in order { obeys_rule(rule, export.events(rows), result[..rows.size]) }
  claim every index, at in rows {
    if outcomes[at].end is not none {
      obeys_duration(export.duration(export.rows[at]), result[index], result[rows.size + index])
    }
  }

  claim every truths: [Span] {
    if is_career_sound(export, rows, order, outcomes, truths) {
      every index, at in rows {
        own = outcomes[at]
        keeps_day(own.date, result[index], truths[at].first)
          and if own.end is some(end) { keeps_day(end, result[rows.size + index], truths[at].last) }
      }
    }
  }

  var entries = rows.map(at => outcomes[at].date)
    + rows.map(at => outcomes[at].end else Entry.without_readings(:missing))

  // A period's link is needed again, since what a rule says about its start bears on its end.
  career = export.events(rows)
  links = period_links(export, rows, outcomes) + rules.links(order, career)
  spec before = entries
  evidence.weigh(edit entries, links)

  // Each rule is obeyed because its links are. Without this step, the proof is only found at times.
  prove every rule in order { obeys_rule(rule, career, entries[..rows.size]) } by {
    links_enforce(rule, career, links, entries)
  }

  prove every truths: [Span] {
    if is_career_sound(export, rows, order, outcomes, truths) {
      every index, at in rows {
        keeps_day(before[index], entries[index], truths[at].first)
          and keeps_day(before[rows.size + index], entries[rows.size + index], truths[at].last)
      }
    }
  } by {
    spec flat = rows.map(at => truths[at].first) + rows.map(at => truths[at].last)
    prove every at, own in before { truth.is_entry_sound(own, flat[at]) }
    prove every link in links { link.allows(flat[link.earlier], flat[link.later]) }
    prove narrowing.keeps_truth(flat, evidence.remaining(before), evidence.remaining(entries))
  }

  entries
}

proof fn links_enforce(rule: Rule, career: [Event], links: [Link], entries: [Entry]) {
  require career.size <= entries.size and rule.is_linked(career, links)
  require every link in links {
    link.is_among(entries.size) and evidence.is_obeyed(link, entries)
  }

  claim obeys_rule(rule, career, entries[..career.size])
}

fn period_links(export: Export, rows: [Int], outcomes: [Outcome]) -> List<Link> {
  proved require export.are_positions(rows) and outcomes.size == export.rows.size

  claim every index, at in rows {
    if outcomes[at].end is not none and is_readable(export.duration(export.rows[at])) {
      any link in result {
        link.earlier == index
          and link.later == rows.size + index
          and is_duration(link, export.duration(export.rows[at]))
      }
    }
  }

  claim every link in result {
    link.earlier < rows.size
      and link.later == rows.size + link.earlier
      and is_readable(export.duration(export.rows[rows[link.earlier]]))
      and is_duration(link, export.duration(export.rows[rows[link.earlier]]))
  }

  var links = List<Link>()
  for index, at in rows {
    if outcomes[at].end is not none
        and period_link(export, export.rows[at], index, rows.size + index) is some(link) {
      links.push(link)
    }
  }

  links
}
