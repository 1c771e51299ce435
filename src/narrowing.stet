// Rules out the readings that don't fit what's known about the time between two dates.
//
// A reading goes when no reading at the other end of some link agrees with it, and that's repeated
// until nothing changes. For links like these, that's as good as trying every combination: the
// earliest readings that are left all agree with each other, and so do the latest.
import ./readings { Reading }

// Says that date `later` is from `at_least` to `at_most` days after date `earlier`.
pub data Link { earlier: Size, later: Size, at_least: Int, at_most: Int?, reason: Text }

pub spec fn Link.allows(self, earlier_day: Int, later_day: Int) -> Bool {
  gap = later_day - earlier_day
  gap >= @at_least and if @at_most is some(most) { gap <= most }
}

// Beyond the table only bounds are known, so this asks whether any days within them would do.
pub fn Link.may_join(self, earlier: Reading, later: Reading) -> Bool {
  (from, to) = (earlier.place.span(), later.place.span())
  if @at_most is some(most) and to.first - from.last > most { return false }
  to.last - from.first >= @at_least
}

pub fn Link.other_end(self, date: Size) -> Size {
  if date == @earlier { @later } else { @earlier }
}

// Says that some reading at the link's other end agrees with this reading of `date`.
fn Link.supports(self, date: Size, reading: Reading, others: [Reading]) -> Bool {
  if date == @earlier {
    others.any(other => @may_join(reading, other))
  } else {
    others.any(other => @may_join(other, reading))
  }
}

pub fn Link.is_among(self, count: Int) -> Bool {
  @earlier < count and @later < count and @earlier != @later
}

pub spec fn Link.is_met(self, dates: [List<Reading>]) -> Bool {
  (every a in dates[@earlier] {
    any b in dates[@later] { @may_join(a, b) }
  })
    and every b in dates[@later] {
      any a in dates[@earlier] { @may_join(a, b) }
    }
}

pub spec fn may_be_on(reading: Reading, day: Int) -> Bool {
  reading.place.span().first <= day <= reading.place.span().last
}

// In the claims, `truth` has the day on which each date really fell.
pub spec fn Link.is_true(self, truth: [Int], dates: [List<Reading>]) -> Bool {
  @is_among(truth.size)
    and @is_among(dates.size)
    and @allows(truth[@earlier], truth[@later])
    and (any reading in dates[@earlier] { may_be_on(reading, truth[@earlier]) })
    and any reading in dates[@later] { may_be_on(reading, truth[@later]) }
}

pub spec fn keeps_truth(truth: [Int], before: [List<Reading>], after: [List<Reading>]) -> Bool {
  every at in 0..min(truth.size, min(before.size, after.size)) {
    every reading in before[at] {
      if may_be_on(reading, truth[at]) { after[at].has(reading) }
    }
  }
}

pub spec fn only_removes(before: [List<Reading>], after: [List<Reading>]) -> Bool {
  after.size == before.size and every at in 0..after.size {
    every reading in after[at] { before[at].has(reading) }
  }
}

// `link` is the position of the link that the reading didn't fit.
pub data Removal { date: Size, reading: Reading, link: Size }

// Says that each reading from `before` is still there, or else is among the removals.
spec fn accounts_for(before: [List<Reading>], after: [List<Reading>], removals: [Removal]) -> Bool {
  after.size == before.size and every at in 0..after.size {
    every reading in before[at] {
      after[at].has(reading)
        or any removal in removals { removal.date == at and removal.reading == reading }
    }
  }
}

// `dates` has each date's readings. This returns what was removed, in order. If the links
// contradict each other, every date that's joined to the contradiction is left with no readings.
pub fn narrow(edit dates: List<List<Reading>>, links: [Link]) -> List<Removal> {
  require every link in links { link.is_among(dates.size) }

  claim only_removes(old dates, dates) and accounts_for(old dates, dates, result)
  claim every link in links { link.is_met(dates) }

  // Evidence that's true never rules out a true reading.
  claim every truth: [Int] {
    if every link in links { link.is_true(truth, old dates) } {
      keeps_truth(truth, old dates, dates)
    }
  }

  var removals = List<Removal>()
  loop {
    invariant only_removes(old dates, dates) and accounts_for(old dates, dates, removals)
    invariant every truth: [Int] {
      if every link in links { link.is_true(truth, old dates) } {
        keeps_truth(truth, old dates, dates)
      }
    }

    var changed = false
    for at, link in links {
      invariant only_removes(old dates, dates) and accounts_for(old dates, dates, removals)
      invariant if not changed {
        every done in links[..at] { done.is_met(dates) }
      }

      invariant every truth: [Int] {
        if every each_link in links { each_link.is_true(truth, old dates) } {
          keeps_truth(truth, old dates, dates)
        }
      }

      if prune(edit dates, link.earlier, link, at, edit removals) { changed = true }
      if prune(edit dates, link.later, link, at, edit removals) { changed = true }
    }

    if not changed { return removals }
  }
}

// Removes the readings of one end of a link that don't fit the other, and says if there were any.
fn prune(
  edit dates: List<List<Reading>>,
  date: Size,
  link: Link,
  position: Size,
  edit removals: List<Removal>,
) -> Bool {
  proved require link.is_among(dates.size) and (date == link.earlier or date == link.later)

  claim only_removes(old dates, dates) and accounts_for(old dates, dates, removals)
  claim every removal in old removals { removals.has(removal) }
  claim if not result { dates == old dates }
  claim if not result {
    every reading in dates[date] { link.supports(date, reading, dates[link.other_end(date)]) }
  }

  claim every truth: [Int] {
    if link.is_true(truth, old dates) { keeps_truth(truth, old dates, dates) }
  }

  others = dates[link.other_end(date)]
  if dates[date].all(reading => link.supports(date, reading, others)) { return false }
  for at, reading in dates[date] {
    invariant every done in dates[date][..at] {
      link.supports(date, done, others)
        or any removal in removals { removal.date == date and removal.reading == done }
    }

    if not link.supports(date, reading, others) {
      removals.push(Removal { date, reading, link: position })
    }
  }

  dates[date] = dates[date].filter(reading => link.supports(date, reading, others))
  true
}
