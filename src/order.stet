// Works out what's known about the order of records, from their times and what they had seen.
import ./journal { Journal }
import ./record { Boxes, Kind, Place, Record, Scanner, Stamp, Window }

// Unlike a Window's, these ends may cross, which shows that some clock was wrong.
pub data Bounds { earliest: Int, latest: Int }

const any_time = Bounds { earliest: 0, latest: Int.max_value() }

// Two positions in a list, whose items are known to have happened in this order.
pub data Link { earlier: Size, later: Size }

// A record of one place. Its bounds are its window, narrowed by the records of every place.
pub data Event { stamp: Stamp, kind: Kind, boxes: Boxes, window: Window, bounds: Bounds }

// Bounds that share even one minute say nothing about the order.
pub fn Event.precedes(self, other: Event) -> Bool {
  other.stamp.had_seen(@stamp) or @bounds.latest < other.bounds.earliest
}

pub fn Event.is_count(self) -> Bool { @kind is :count }

// What the event adds to the stock.
pub fn Event.change(self) -> Int {
  match @kind {
    :count => 0
    :receive => Int(@boxes)
    :withdraw => -Int(@boxes)
  }
}

pub data Timeline {
  // Each list is in an allowed order, which doesn't depend on the order that its records arrived.
  events: Map<Place, List<Event>>,
  // The scanners whose times were ignored.
  suspect_clocks: List<Scanner>,
}

pub fn Timeline.of(journal: Journal) -> Timeline {
  links = seen_links(journal)
  var bounds = journal.records.map(record => {
    Bounds { earliest: record.entry.window.earliest, latest: record.entry.window.latest }
  })

  suspects = Set.of(contradicted(bounds, links).map(at => journal.records[at].stamp.scanner))
  for at, record in journal.records {
    if suspects.has(record.stamp.scanner) { bounds[at] = any_time }
  }

  var events = Map<Place, List<Event>>()
  for at, narrow in narrowed(bounds, links) {
    Record { stamp, entry } = journal.records[at]
    event = Event {
      stamp,
      kind: entry.kind,
      boxes: entry.boxes,
      window: entry.window,
      bounds: narrow,
    }

    events.get_or_insert(entry.place, []).push(event)
  }

  // An event that follows another can't begin sooner. If they begin together, it has seen more.
  for _, edit list in events {
    list.sort_by(event => (event.bounds.earliest, event.stamp.seen.sum(), event.stamp.scanner))
  }

  Timeline { events, suspect_clocks: suspects.keys().sorted() }
}

// These come in order of their later ends, so that one pass carries a bound along a whole chain.
fn seen_links(journal: Journal) -> List<Link> {
  var links = List<Link>()
  for later in 0..journal.records.size {
    for earlier in journal.last_seen_by(later) { links.push(Link { earlier, later }) }
  }

  links
}

// The positions of the records that are dated before one they had seen, or after one that saw them.
fn contradicted(bounds: [Bounds], links: [Link]) -> List<Size> {
  var found = List<Size>()
  for at, narrow in narrowed(bounds, links) {
    if bounds[at].latest < narrow.earliest or narrow.latest < bounds[at].earliest { found.push(at) }
  }

  found
}

// Whether these could be the records' true times.
spec fn could_be(times: [Int], bounds: [Bounds], links: [Link]) -> Bool {
  times.size == bounds.size
    and every at, time in times { bounds[at].earliest <= time <= bounds[at].latest }
    and every link in links {
      link.earlier < times.size
        and link.later < times.size
        and times[link.earlier] <= times[link.later]
    }
}

// A record is no earlier than those it had seen, and no later than those that saw it.
fn narrowed(bounds: [Bounds], links: [Link]) -> List<Bounds> {
  // Narrowing never rules out the true times.
  claim every times: List<Int> {
    if could_be(times, bounds, links) { could_be(times, result, links) }
  }

  var narrow = copy bounds
  for link in links {
    narrow[link.later].earliest = max(narrow[link.later].earliest, narrow[link.earlier].earliest)
  }

  for link in reverse links {
    narrow[link.earlier].latest = min(narrow[link.earlier].latest, narrow[link.later].latest)
  }

  narrow
}
