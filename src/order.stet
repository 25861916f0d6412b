// Works out what's known about the order of records, from their times and what they had seen.
import ./clocks { Bounds, Contradiction }
import ./journal { Journal }
import ./record { Boxes, Entry, Kind, Place, Record, Scanner, Stamp, Window }
import ./rules { has_no_voids, rank }

// A record of one place. Its bounds are its window, narrowed by the records of every place.
pub data Event {
  stamp: Stamp,
  kind: Kind,
  boxes: Boxes,
  window: Window,
  is_late: Bool,
  bounds: Bounds,
}

// Bounds that share even one minute say nothing about the order. Nor does what a late event had
// seen.
pub fn Event.precedes(self, other: Event) -> Bool {
  (not other.is_late and other.stamp.had_seen(@stamp)) or @bounds.latest < other.bounds.earliest
}

pub fn Event.is_count(self) -> Bool { @kind is :count }

// What the event adds to the stock.
pub fn Event.change(self) -> Int {
  match @kind {
    :count => 0
    :receive => Int(@boxes)
    :withdraw => -Int(@boxes)
  }
}

pub data Timeline {
  // Each list is in an allowed order, which doesn't depend on the order that its records arrived.
  events: Map<Place, List<Event>>,
  // The scanners whose times were ignored.
  suspect_clocks: List<Scanner>,
  worst_contradiction: Contradiction?,
  // Each scanner's newest events on any shelf. Whatever precedes one of its events precedes one of
  // these.
  newest: List<List<Event>>,
}

pub spec fn Event.record(self, place: Place) -> Record {
  entry = Entry { kind: @kind, place, boxes: @boxes, window: @window, is_late: @is_late }
  Record { stamp: @stamp, content: :entry(entry) }
}

// Whether the events are the place's records, each once.
pub spec fn are_all_of(events: [Event], place: Place, records: [Record]) -> Bool {
  is_permutation(events.map(event => event.record(place)), rules.made_at(place, records))
}

// Whether the ordering has each event before all those that it's said to precede.
pub spec fn agrees_with(ordering: [Record], events: [Event]) -> Bool {
  every first in events {
    every second in events {
      if first.precedes(second) { rank(first.stamp, ordering) < rank(second.stamp, ordering) }
    }
  }
}

// Whether each event is said to precede all those that it's known to.
pub spec fn show_known_order(
  events: [Event],
  place: Place,
  records: [Record],
  ignored: [Scanner],
) -> Bool {
  every first in events {
    every second in events {
      if rules.is_known_before(first.record(place), second.record(place), records, ignored) {
        first.precedes(second)
      }
    }
  }
}

// Whether each event that's in a scanner's slot is among that scanner's records.
pub spec fn are_by_scanner(slots: [List<Event>], records: [Record]) -> Bool {
  every scanner, slot in slots {
    every event in slot {
      event.stamp.scanner == scanner and any record in records { record.stamp == event.stamp }
    }
  }
}

// The same as `agrees_with`, from the events to those in the slots, which may be of other places.
pub spec fn agrees_across(ordering: [Record], events: [Event], slots: [List<Event>]) -> Bool {
  every first in events {
    every slot in slots {
      every second in slot {
        if first.precedes(second) { rank(first.stamp, ordering) < rank(second.stamp, ordering) }
      }
    }
  }
}

pub fn Timeline.of(journal: Journal) -> Timeline {
  proved require has_no_voids(journal.records)

  // No record is left out, repeated or put in another place.
  claim every record in journal.records { result.events.has(record.entry().place) }
  claim every place, events in result.events { are_all_of(events, place, journal.records) }

  // Times are only ignored if some are wrong, and the rest allow some ordering.
  claim every times: List<Int> {
    if rules.could_be_times(times, journal.records, []) { result.suspect_clocks.is_empty() }
  }

  claim any ordering: List<Record> {
    rules.is_allowed(ordering, journal.records, result.suspect_clocks)
  }

  // No order is made up.
  claim every ordering: List<Record> {
    if rules.keeps_order(ordering, journal.records, result.suspect_clocks) {
      every _, events in result.events { agrees_with(ordering, events) }
    }
  }

  // None is missed.
  claim every place, events in result.events {
    show_known_order(events, place, journal.records, result.suspect_clocks)
  }

  // Nothing is made up about the scanners' newest events either.
  claim result.newest.size == journal.fleet.scanners
  claim are_by_scanner(result.newest, journal.records)
  claim every ordering: List<Record> {
    if rules.keeps_order(ordering, journal.records, result.suspect_clocks) {
      every _, events in result.events { agrees_across(ordering, events, result.newest) }
    }
  }

  links = clocks.seen_links(journal)
  suspect_clocks = clocks.suspects(journal.records, links)
  worst_contradiction = if suspect_clocks.is_empty() {
    none
  } else {
    clocks.worst_contradiction(journal.records, links)
  }

  bounds = clocks.known_bounds(journal.records, links, suspect_clocks)
  var events = by_place(journal.records, bounds)
  for place, edit list in events {
    spec arrived = list
    put_in_order(edit list)
    proof permutation_map(list, arrived, event => event.record(place))
  }

  newest = newest_by_scanner(journal, bounds)
  Timeline { events, suspect_clocks, worst_contradiction, newest }
}

fn newest_by_scanner(journal: Journal, bounds: [Bounds]) -> List<List<Event>> {
  proved require has_no_voids(journal.records)
  claim result.size == journal.fleet.scanners
  claim every scanner, slot in result {
    every event in slot {
      event.stamp.scanner == scanner and is_made_from(event, journal.records, bounds)
    }
  }

  var newest = List.filled(journal.fleet.scanners, List<Event>())
  for own in journal.positions {
    for event in newest_of(own, journal.records, bounds) { newest[event.stamp.scanner].push(event) }
  }

  newest
}

// `own` are the positions of one device's records. Its last ordinary one follows all that any of
// them had seen, but a late one may be dated after that.
fn newest_of(own: [Size], records: [Record], bounds: [Bounds]) -> List<Event> {
  proved require has_no_voids(records)
  claim every event in result {
    is_made_from(event, records, bounds) and any at in own { records.get(at)?.stamp == event.stamp }
  }

  last_ordinary = own.find_last_where(at => not records[at].is_late())
  last_dated = own.find_max_by(at => bounds[at].earliest)
  [last_ordinary, last_dated].filter_map(index => {
    at = own[try index]
    Event.of(records[at], bounds[at])
  })
}

fn Event.of(record: Record, bounds: Bounds) -> Event {
  proved require not rules.is_void(record)

  Entry { kind, boxes, window, is_late, .. } = record.entry()
  Event { stamp: record.stamp, kind, boxes, window, is_late, bounds }
}

spec fn is_made_from(event: Event, records: [Record], bounds: [Bounds]) -> Bool {
  any at, record in records {
    event.stamp == record.stamp
      and event.is_late == rules.is_late(record)
      and bounds.get(at) == event.bounds
  }
}

fn by_place(records: [Record], bounds: [Bounds]) -> Map<Place, List<Event>> {
  require bounds.size == records.size
  proved require has_no_voids(records)
  claim every record in records { result.has(record.entry().place) }
  claim every place, events in result { are_all_of(events, place, records) }
  claim every _, events in result {
    every event in events { is_made_from(event, records, bounds) }
  }

  var events = Map<Place, List<Event>>()
  for at, record in records {
    invariant every done in records[..at] { events.has(done.entry().place) }
    invariant every place, list in events {
      list.map(event => event.record(place))
        == records[..at].filter(done => rules.is_at(done, place))
    }

    invariant every _, list in events {
      every event in list { is_made_from(event, records, bounds) }
    }

    events.get_or_insert(record.entry().place, []).push(Event.of(record, bounds[at]))
  }

  events
}

// An event that follows another can't begin sooner. If they begin together, it has seen more.
fn put_in_order(edit events: List<Event>) {
  claim is_permutation(events, old events)

  events.sort_by(
    event => (
      event.bounds.earliest,
      event.stamp.seen.sum(),
      event.stamp.scanner,
      event.stamp.serial,
    )
  )
}
