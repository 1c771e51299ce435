// Applies links to entries, and sets aside the entries about which the links disagree.
import ./entry { Cause, Doubt, Entry, RuledOut }
import ./narrowing { Link, Removal }
import ./readings { Reading }

pub spec fn is_obeyed(link: Link, entries: [Entry]) -> Bool {
  if entries[link.earlier].verdict() is :settled(a)
      and entries[link.later].verdict() is :settled(b) {
    link.allows(a, b)
  }
}

spec fn is_usable(link: Link, entries: [Entry]) -> Bool {
  entries[link.earlier].fault is none and entries[link.later].fault is none
}

pub spec fn remaining(entries: [Entry]) -> [List<Reading>] { entries.map(entry => entry.remaining) }

pub fn weigh(edit entries: List<Entry>, links: [Link]) {
  require every link in links { link.is_among(entries.size) }

  claim entries.size == (old entries).size
  claim every at, entry in entries { entry.narrows((old entries)[at]) }

  // Two settled dates never contradict a link between them.
  claim every link in links { is_obeyed(link, entries) }

  // Evidence that's true never rules out a true reading. What's said of a faulty entry may be
  // false.
  claim every truth: [Int] {
    if every link in links {
      not is_usable(link, old entries) or link.is_true(truth, remaining(old entries))
    } {
      narrowing.keeps_truth(truth, remaining(old entries), remaining(entries))
    }
  }

  usable =
    links.filter(link => entries[link.earlier].fault is none and entries[link.later].fault is none)
  var dates = entries.map(entry => entry.remaining)
  removals = narrowing.narrow(edit dates, usable)
  blamed = contradictions(entries, usable, removals)
  var ruled_out = List.filled(entries.size, List<RuledOut>())
  for at, removal in removals {
    invariant every done in removals[..at] {
      done.date < ruled_out.size and any out in ruled_out[done.date] { out.reading == done.reading }
    }

    cause = Cause.link(usable[removal.link].reason)
    ruled_out[removal.date].push(RuledOut { reading: removal.reading, cause })
  }

  // Where there's a contradiction, nobody knows which of the evidence is wrong. So nothing that was
  // ruled out there counts, and the clerk sees those readings too.
  for at in 0..entries.size {
    invariant every done in 0..at {
      if entries[done].fault is none {
        entries[done].remaining == dates[done] and (old entries)[done].fault is none
      }
    }

    invariant every rest in at..entries.size { entries[rest] == (old entries)[rest] }

    if blamed[at] is some(position) {
      entries[at].set_aside(doubt_about(at, usable[position]))
    } else {
      entries[at].keep_only(dates[at], ruled_out[at])
    }
  }
}

// For each entry that lost all its readings, finds the link at which the contradiction first
// showed.
fn contradictions(entries: [Entry], links: [Link], removals: [Removal]) -> List<Size?> {
  var left = entries.map(entry => entry.remaining.size)
  var blamed = List<Size?>.filled(entries.size, none)
  for removal in removals {
    left[removal.date] -= 1
    if left[removal.date] == 0 {
      blamed[removal.date] = blamed[links[removal.link].other_end(removal.date)] else removal.link
    }
  }

  blamed
}

fn doubt_about(at: Size, broken: Link) -> Doubt {
  if at == broken.earlier or at == broken.later {
    :contradicts(broken.reason)
  } else {
    :held_up(broken.reason)
  }
}
