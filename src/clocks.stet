// Bounds when each record was made, and finds the scanners whose clocks may be wrong.
import ./journal { Journal }
import ./record { Record, Scanner, Window }
import ./rules { rank, saw }

// Unlike a Window's, these ends may cross, which shows that some clock was wrong.
pub data Bounds { earliest: Int, latest: Int }

const any_time = Bounds { earliest: 0, latest: Int.max_value() }

// Two positions in a list, whose items are known to have happened in this order.
pub data Link { earlier: Size, later: Size }

pub fn suspects(records: [Record], links: [Link]) -> List<Scanner> {
  found = contradicted(stated_bounds(records, []), links)
  Set.of(found.map(at => records[at].stamp.scanner)).keys().sorted()
}

fn stated_bounds(records: [Record], ignored: [Scanner]) -> List<Bounds> {
  records.map(record => {
    Window { earliest, latest } = record.entry.window
    if ignored.has(record.stamp.scanner) { any_time } else { Bounds { earliest, latest } }
  })
}

pub fn known_bounds(records: [Record], links: [Link], ignored: [Scanner]) -> List<Bounds> {
  proved require are_seen(links, records)
  claim result.size == records.size
  claim every ordering: List<Record> {
    if rules.is_allowed(ordering, records, ignored) {
      every a, first in records {
        every b, second in records {
          if result[a].latest < result[b].earliest {
            rank(first.stamp, ordering) < rank(second.stamp, ordering)
          }
        }
      }
    }
  }

  stated = stated_bounds(records, ignored)
  narrow = narrowed(stated, links)
  prove every ordering: List<Record> {
    if rules.is_allowed(ordering, records, ignored) {
      could_rank(records.map(record => rank(record.stamp, ordering)), narrow, links)
    }
  } by {
    prove could_rank(records.map(record => rank(record.stamp, ordering)), stated, links)
  }

  narrow
}

spec fn are_seen(links: [Link], records: [Record]) -> Bool {
  every link in links {
    link.earlier < link.later < records.size
      and saw(records[link.later].stamp, records[link.earlier].stamp)
  }
}

// These come in order of their later ends, so that one pass carries a bound along a whole chain.
pub fn seen_links(journal: Journal) -> List<Link> {
  claim are_seen(result, journal.records)

  var links = List<Link>()
  for later in 0..journal.records.size {
    for earlier in journal.last_seen_by(later) { links.push(Link { earlier, later }) }
  }

  links
}

// The positions of the records that are dated before one they had seen, or after one that saw them.
fn contradicted(bounds: [Bounds], links: [Link]) -> List<Size> {
  var found = List<Size>()
  for at, narrow in narrowed(bounds, links) {
    if bounds[at].latest < narrow.earliest or narrow.latest < bounds[at].earliest { found.push(at) }
  }

  found
}

// Whether these could be the records' true times.
spec fn could_be(times: [Int], bounds: [Bounds], links: [Link]) -> Bool {
  times.size == bounds.size
    and every at, time in times { bounds[at].earliest <= time <= bounds[at].latest }
    and every link in links {
      link.earlier < times.size
        and link.later < times.size
        and times[link.earlier] <= times[link.later]
    }
}

// Whether the records could have happened in the order of these ranks.
spec fn could_rank(ranks: [Int], bounds: [Bounds], links: [Link]) -> Bool {
  ranks.size == bounds.size
    and every a, first in bounds {
      every b, second in bounds { ranks[a] < ranks[b] or first.latest >= second.earliest }
    }
    and every link in links {
      link.earlier < ranks.size
        and link.later < ranks.size
        and ranks[link.earlier] < ranks[link.later]
    }
}

// A record is no earlier than those it had seen, and no later than those that saw it.
fn narrowed(bounds: [Bounds], links: [Link]) -> List<Bounds> {
  // Narrowing never rules out the true times.
  claim every times: List<Int> {
    if could_be(times, bounds, links) { could_be(times, result, links) }
  }

  // Nor does it rule out the true order.
  claim every ranks: List<Int> {
    if could_rank(ranks, bounds, links) { could_rank(ranks, result, links) }
  }

  var narrow = copy bounds
  for link in links {
    narrow[link.later].earliest = max(narrow[link.later].earliest, narrow[link.earlier].earliest)
  }

  for link in reverse links {
    narrow[link.earlier].latest = min(narrow[link.earlier].latest, narrow[link.later].latest)
  }

  narrow
}
