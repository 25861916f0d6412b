// Bounds when each record was made, and finds the scanners whose clocks may be wrong.
part proofs/clocks

import ./journal { Journal }
import ./record { Record, Scanner, Window }
import ./rules { follows, has_no_voids, rank }

// Unlike a Window's, these ends may cross, which shows that some clock was wrong.
pub data Bounds { earliest: Int, latest: Int }

const any_time = Bounds { earliest: 0, latest: Int.max_value() }

// Two positions in a list, whose items are known to have happened in this order.
pub data Link { earlier: Size, later: Size }

// The scanners whose times have to be ignored.
pub fn suspects(records: [Record], links: [Link]) -> List<Scanner> {
  proved require has_no_voids(records) and are_links_of(links, records)

  // If every clock could be right, none is ignored.
  claim every times: List<Int> {
    if rules.could_be_times(times, records, []) { result.is_empty() }
  }

  // The times that are left never contradict each other.
  claim any ordering: List<Record> { rules.is_allowed(ordering, records, result) }

  stated = stated_bounds(records, [])
  narrow = narrowed(stated, links)
  found = contradicted(records, stated, narrow)

  // Each record's earliest time fits all the windows that aren't ignored.
  spec soonest = narrow.map(bounds => bounds.earliest)
  proof rises_along_seen(soonest, links, records, records.size)
  proof has_ordering(soonest, links, records, found)
  found
}

// An ordinary record that's dated before one that it had seen.
pub data Contradiction { record: Record, seen: Record }

// The one with the most minutes between its two times. Ties go by record order.
pub fn worst_contradiction(records: [Record], links: [Link]) -> Contradiction? {
  proved require has_no_voids(records) and are_links_of(links, records)

  narrow = narrowed(stated_bounds(records, []), links)
  keys = List.filled_by(records.size, at => {
    (records[at].entry().window.latest - narrow[at].earliest, records[at].stamp.id())
  })

  record = records[try keys.find_min_by(key => key)]
  dated_later = records.filter(other => {
    record.stamp.had_seen(other.stamp)
      and record.entry().window.latest < other.entry().window.earliest
  })

  seen = try dated_later.min_by(other => (-other.entry().window.earliest, other.stamp.id()))
  Contradiction { record, seen }
}

fn stated_bounds(records: [Record], ignored: [Scanner]) -> List<Bounds> {
  proved require has_no_voids(records)

  records.map(record => {
    Window { earliest, latest } = record.entry().window
    if ignored.has(record.stamp.scanner) { any_time } else { Bounds { earliest, latest } }
  })
}

pub fn known_bounds(records: [Record], links: [Link], ignored: [Scanner]) -> List<Bounds> {
  proved require has_no_voids(records) and are_links_of(links, records)
  claim result.size == records.size
  claim every ordering: List<Record> {
    if rules.keeps_order(ordering, records, ignored) {
      every a, first in records {
        every b, second in records {
          if result[a].latest < result[b].earliest {
            rank(first.stamp, ordering) < rank(second.stamp, ordering)
          }
        }
      }
    }
  }

  claim every a, first in records {
    every b, second in records {
      if rules.is_known_before(first, second, records, ignored) {
        follows(second, first) or result[a].latest < result[b].earliest
      }
    }
  }

  stated = stated_bounds(records, ignored)
  narrow = narrowed(stated, links)
  proof rises_along_seen(narrow.map(bounds => bounds.earliest), links, records, records.size)
  proof rises_along_seen(narrow.map(bounds => bounds.latest), links, records, records.size)
  prove every ordering: List<Record> {
    if rules.keeps_order(ordering, records, ignored) {
      could_rank(records.map(record => rank(record.stamp, ordering)), narrow, links)
    }
  }

  narrow
}

// Links come in order of their later ends, so that one pass carries a bound along a whole chain.
spec fn are_in_order(links: [Link], size: Int) -> Bool {
  every at, link in links {
    link.earlier < link.later < size and every before in 0..at { links[before].later <= link.later }
  }
}

// Whether the record at `later` is linked to each one that it follows, or to another that does.
spec fn is_linked(later: Int, links: [Link], records: [Record]) -> Bool {
  0 <= later < records.size and every earlier, record in records {
    if follows(records[later], record) {
      any link in links {
        link.later == later
          and link.earlier < later
          and (link.earlier == earlier or follows(records[link.earlier], record))
      }
    }
  }
}

// Whether the links say just what each ordinary record had seen.
pub spec fn are_links_of(links: [Link], records: [Record]) -> Bool {
  are_in_order(links, records.size)
    and (every link in links { follows(records[link.later], records[link.earlier]) })
    and (every later in 0..records.size { is_linked(later, links, records) })
    and every later, record in records {
      every earlier in 0..later { records[earlier].stamp != record.stamp }
    }
}

pub fn seen_links(journal: Journal) -> List<Link> {
  claim are_links_of(result, journal.records)

  var links = List<Link>()
  for later in 0..journal.records.size {
    // Adding this record's links leaves the earlier records linked.
    invariant every done in 0..later { is_linked(done, links, journal.records) }

    if journal.records[later].is_late() { continue }
    links.append(journal.last_seen_by(later).map(earlier => Link { earlier, later }))
  }

  links
}

fn Bounds.is_apart_from(self, other: Bounds) -> Bool {
  @latest < other.earliest or other.latest < @earliest
}

// The scanners with a record that's dated before one it follows, or after one that follows it.
fn contradicted(records: [Record], stated: [Bounds], narrow: [Bounds]) -> List<Scanner> {
  require records.size == stated.size == narrow.size
  claim every at, record in records {
    if stated[at].is_apart_from(narrow[at]) { result.has(record.stamp.scanner) }
  }

  claim result.is_empty() or any at in 0..records.size { stated[at].is_apart_from(narrow[at]) }

  var found = Set<Scanner>()
  for at, record in records {
    invariant every done in 0..at {
      if stated[done].is_apart_from(narrow[done]) { found.has(records[done].stamp.scanner) }
    }

    if stated[at].is_apart_from(narrow[at]) { found.add(record.stamp.scanner) }
  }

  found.keys().sorted()
}

spec fn rises_along(values: [Int], links: [Link]) -> Bool {
  every link in links {
    link.earlier < values.size
      and link.later < values.size
      and values[link.earlier] <= values[link.later]
  }
}

// Whether these could be the records' true times.
spec fn could_be(times: [Int], bounds: [Bounds], links: [Link]) -> Bool {
  times.size == bounds.size
    and every at, time in times { bounds[at].earliest <= time <= bounds[at].latest }
    and rises_along(times, links)
}

// Whether the records could have happened in the order of these ranks.
spec fn could_rank(ranks: [Int], bounds: [Bounds], links: [Link]) -> Bool {
  ranks.size == bounds.size
    and every a, first in bounds {
      every b, second in bounds { ranks[a] < ranks[b] or first.latest >= second.earliest }
    }
    and every link in links {
      link.earlier < ranks.size
        and link.later < ranks.size
        and ranks[link.earlier] < ranks[link.later]
    }
}

// A record is no earlier than those it follows, and no later than those that follow it.
fn narrowed(bounds: [Bounds], links: [Link]) -> List<Bounds> {
  proved require are_in_order(links, bounds.size)

  // Narrowing never rules out the true times.
  claim every times: List<Int> {
    if could_be(times, bounds, links) { could_be(times, result, links) }
  }

  // Nor does it rule out the true order.
  claim every ranks: List<Int> {
    if could_rank(ranks, bounds, links) { could_rank(ranks, result, links) }
  }

  // Each bound only narrows, and is carried as far as the links go.
  claim result.size == bounds.size and every at, wide in bounds {
    wide.earliest <= result[at].earliest and result[at].latest <= wide.latest
  }

  claim rises_along(result.map(narrow => narrow.earliest), links)
  claim rises_along(result.map(narrow => narrow.latest), links)

  var narrow = copy bounds
  for at, link in links {
    invariant every done in 0..at {
      narrow[links[done].earlier].earliest <= narrow[links[done].later].earliest
    }

    narrow[link.later].earliest = max(narrow[link.later].earliest, narrow[link.earlier].earliest)
  }

  for at, link in reverse links {
    invariant every done in at..links.size {
      narrow[links[done].earlier].latest <= narrow[links[done].later].latest
    }

    narrow[link.earlier].latest = min(narrow[link.earlier].latest, narrow[link.later].latest)
  }

  narrow
}
