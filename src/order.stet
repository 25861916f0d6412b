// Works out what's known about the order of records, from their times and what they had seen.
import ./journal { Journal }
import ./record { Boxes, Entry, Kind, Place, Record, Scanner, Stamp, Window }
import ./rules { rank, saw }

// Unlike a Window's, these ends may cross, which shows that some clock was wrong.
pub data Bounds { earliest: Int, latest: Int }

const any_time = Bounds { earliest: 0, latest: Int.max_value() }

// Two positions in a list, whose items are known to have happened in this order.
pub data Link { earlier: Size, later: Size }

// A record of one place. Its bounds are its window, narrowed by the records of every place.
pub data Event { stamp: Stamp, kind: Kind, boxes: Boxes, window: Window, bounds: Bounds }

// Bounds that share even one minute say nothing about the order.
pub fn Event.precedes(self, other: Event) -> Bool {
  other.stamp.had_seen(@stamp) or @bounds.latest < other.bounds.earliest
}

pub fn Event.is_count(self) -> Bool { @kind is :count }

// What the event adds to the stock.
pub fn Event.change(self) -> Int {
  match @kind {
    :count => 0
    :receive => Int(@boxes)
    :withdraw => -Int(@boxes)
  }
}

pub data Timeline {
  // Each list is in an allowed order, which doesn't depend on the order that its records arrived.
  events: Map<Place, List<Event>>,
  // The scanners whose times were ignored.
  suspect_clocks: List<Scanner>,
}

pub spec fn Event.record(self, place: Place) -> Record {
  Record { stamp: @stamp, entry: Entry { kind: @kind, place, boxes: @boxes, window: @window } }
}

// Whether the events are the place's records, each once.
pub spec fn are_all_of(events: [Event], place: Place, records: [Record]) -> Bool {
  is_permutation(events.map(event => event.record(place)), rules.made_at(place, records))
}

// Whether the ordering has each event before all those that it's said to precede.
pub spec fn agrees_with(ordering: [Record], events: [Event]) -> Bool {
  every first in events {
    every second in events {
      if first.precedes(second) { rank(first.stamp, ordering) < rank(second.stamp, ordering) }
    }
  }
}

pub fn Timeline.of(journal: Journal) -> Timeline {
  // No record is left out, repeated or put in another place.
  claim every record in journal.records { result.events.has(record.entry.place) }
  claim every place, events in result.events { are_all_of(events, place, journal.records) }

  // No order is made up.
  claim every ordering: List<Record> {
    if rules.is_allowed(ordering, journal.records, result.suspect_clocks) {
      every _, events in result.events { agrees_with(ordering, events) }
    }
  }

  links = seen_links(journal)
  suspect_clocks = suspects(journal.records, links)
  bounds = known_bounds(journal.records, links, suspect_clocks)
  var events = by_place(journal.records, bounds)
  for place, edit list in events {
    invariant every other, own in events { are_all_of(own, other, journal.records) }

    spec arrived = list
    put_in_order(edit list)
    proof permutation_map(list, arrived, event => event.record(place))
    prove are_all_of(list, place, journal.records)
  }

  Timeline { events, suspect_clocks }
}

fn suspects(records: [Record], links: [Link]) -> List<Scanner> {
  found = contradicted(stated_bounds(records, []), links)
  Set.of(found.map(at => records[at].stamp.scanner)).keys().sorted()
}

fn stated_bounds(records: [Record], ignored: [Scanner]) -> List<Bounds> {
  records.map(record => {
    Window { earliest, latest } = record.entry.window
    if ignored.has(record.stamp.scanner) { any_time } else { Bounds { earliest, latest } }
  })
}

fn known_bounds(records: [Record], links: [Link], ignored: [Scanner]) -> List<Bounds> {
  proved require are_seen(links, records)
  claim result.size == records.size
  claim every ordering: List<Record> {
    if rules.is_allowed(ordering, records, ignored) {
      every a, first in records {
        every b, second in records {
          if result[a].latest < result[b].earliest {
            rank(first.stamp, ordering) < rank(second.stamp, ordering)
          }
        }
      }
    }
  }

  stated = stated_bounds(records, ignored)
  narrow = narrowed(stated, links)
  prove every ordering: List<Record> {
    if rules.is_allowed(ordering, records, ignored) {
      could_rank(records.map(record => rank(record.stamp, ordering)), narrow, links)
    }
  } by {
    prove could_rank(records.map(record => rank(record.stamp, ordering)), stated, links)
  }

  narrow
}

fn Event.of(record: Record, bounds: Bounds) -> Event {
  Record { stamp, entry } = record
  Event { stamp, kind: entry.kind, boxes: entry.boxes, window: entry.window, bounds }
}

spec fn is_made_from(event: Event, records: [Record], bounds: [Bounds]) -> Bool {
  any at, record in records {
    event.stamp == record.stamp and bounds.get(at) == event.bounds
  }
}

fn by_place(records: [Record], bounds: [Bounds]) -> Map<Place, List<Event>> {
  require bounds.size == records.size
  claim every record in records { result.has(record.entry.place) }
  claim every place, events in result { are_all_of(events, place, records) }
  claim every _, events in result {
    every event in events { is_made_from(event, records, bounds) }
  }

  var events = Map<Place, List<Event>>()
  for at, record in records {
    invariant every done in records[..at] { events.has(done.entry.place) }
    invariant every place, list in events {
      list.map(event => event.record(place))
        == records[..at].filter(done => done.entry.place == place)
    }

    invariant every _, list in events {
      every event in list { is_made_from(event, records, bounds) }
    }

    events.get_or_insert(record.entry.place, []).push(Event.of(record, bounds[at]))
  }

  events
}

// An event that follows another can't begin sooner. If they begin together, it has seen more.
fn put_in_order(edit events: List<Event>) {
  claim is_permutation(events, old events)

  events.sort_by(event => (event.bounds.earliest, event.stamp.seen.sum(), event.stamp.scanner))
}

spec fn are_seen(links: [Link], records: [Record]) -> Bool {
  every link in links {
    link.earlier < link.later < records.size
      and saw(records[link.later].stamp, records[link.earlier].stamp)
  }
}

// These come in order of their later ends, so that one pass carries a bound along a whole chain.
fn seen_links(journal: Journal) -> List<Link> {
  claim are_seen(result, journal.records)

  var links = List<Link>()
  for later in 0..journal.records.size {
    for earlier in journal.last_seen_by(later) { links.push(Link { earlier, later }) }
  }

  links
}

// The positions of the records that are dated before one they had seen, or after one that saw them.
fn contradicted(bounds: [Bounds], links: [Link]) -> List<Size> {
  var found = List<Size>()
  for at, narrow in narrowed(bounds, links) {
    if bounds[at].latest < narrow.earliest or narrow.latest < bounds[at].earliest { found.push(at) }
  }

  found
}

// Whether these could be the records' true times.
spec fn could_be(times: [Int], bounds: [Bounds], links: [Link]) -> Bool {
  times.size == bounds.size
    and every at, time in times { bounds[at].earliest <= time <= bounds[at].latest }
    and every link in links {
      link.earlier < times.size
        and link.later < times.size
        and times[link.earlier] <= times[link.later]
    }
}

// Whether the records could have happened in the order of these ranks.
spec fn could_rank(ranks: [Int], bounds: [Bounds], links: [Link]) -> Bool {
  ranks.size == bounds.size
    and every a, first in bounds {
      every b, second in bounds { ranks[a] < ranks[b] or first.latest >= second.earliest }
    }
    and every link in links {
      link.earlier < ranks.size
        and link.later < ranks.size
        and ranks[link.earlier] < ranks[link.later]
    }
}

// A record is no earlier than those it had seen, and no later than those that saw it.
fn narrowed(bounds: [Bounds], links: [Link]) -> List<Bounds> {
  // Narrowing never rules out the true times.
  claim every times: List<Int> {
    if could_be(times, bounds, links) { could_be(times, result, links) }
  }

  // Nor does it rule out the true order.
  claim every ranks: List<Int> {
    if could_rank(ranks, bounds, links) { could_rank(ranks, result, links) }
  }

  var narrow = copy bounds
  for link in links {
    narrow[link.later].earliest = max(narrow[link.later].earliest, narrow[link.earlier].earliest)
  }

  for link in reverse links {
    narrow[link.earlier].latest = min(narrow[link.earlier].latest, narrow[link.later].latest)
  }

  narrow
}
