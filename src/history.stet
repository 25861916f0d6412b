// The events of one place, and the orderings of them that are allowed.
import ./clocks { Link }
import ./order { Event }
import ./record { Record }
import ./rules { rank }

pub type History {
  pub readonly events: List<Event>,       // in one of the allowed orders
  pub readonly chains: List<List<Size>>,  // the events' positions, in runs whose order is known
  pub readonly links: List<Link>,         // enough of the known order to imply the rest
}
  claim every link in @links { is_known(link, @events) }

pub spec fn is_known(link: Link, events: [Event]) -> Bool {
  link.earlier < events.size
    and link.later < events.size
    and events[link.earlier].precedes(events[link.later])
}

// An ordering gives each event a rank. It's allowed if it goes against nothing that's known.
pub spec fn is_allowed(ranks: [Int], events: [Event]) -> Bool {
  ranks.size == events.size and every a in 0..events.size {
    every b in 0..events.size { ranks[a] < ranks[b] or not events[a].precedes(events[b]) }
  }
}

// The events' ranks in an ordering of all the records.
pub spec fn ranks_in(ordering: [Record], events: [Event]) -> [Int] {
  events.map(event => rank(event.stamp, ordering))
}

// The events have to be in an allowed order, as a Timeline's are.
pub fn History.of(events: [Event]) -> History {
  claim result.events == events

  chains = chains_of(events, _ => true)
  var links = List<Link>()
  for later, event in events {
    for chain in chains {
      if last_before(event, chain, events) is some(earlier) { links.push(Link { earlier, later }) }
    }
  }

  History { events, chains, links }
}

// Whether these are positions of one scanner's events, each known to precede the next.
spec fn is_chain(chain: [Size], events: [Event]) -> Bool {
  is_chain_by(chain, events, precedes_on_scanner)
}

// Whether these are rising positions of events, each of which leads to the next.
spec fn is_chain_by(chain: [Size], events: [Event], leads_to: fn(Event, Event) -> Bool) -> Bool {
  (every at in chain { at < events.size }) and every b, later in chain {
    (b == 0 or leads_to(events[chain[b - 1]], events[later]))
      and every a in 0..b { chain[a] < later }
  }
}

fn precedes_on_scanner(first: Event, second: Event) -> Bool {
  first.stamp.scanner == second.stamp.scanner and first.precedes(second)
}

// The positions of the chosen events, in a list for each scanner that has any. A scanner gets
// several lists if late records leave the order of its own events in doubt.
pub fn chains_of(events: [Event], is_chosen: fn(Event) -> Bool) -> List<List<Size>> {
  claim every chain in result { is_chain(chain, events) }
  claim every at, event in events {
    if is_chosen(event) {
      any chain in result { chain.has(at) }
    }
  }

  chains_by(events, is_chosen, precedes_on_scanner)
}

// Adds each chosen event's position to the first chain whose last event leads to it, or to a new
// one.
pub fn chains_by(
  events: [Event],
  is_chosen: fn(Event) -> Bool,
  leads_to: fn(Event, Event) -> Bool,
) -> List<List<Size>> {
  claim every chain in result { is_chain_by(chain, events, leads_to) }
  claim every at, event in events {
    if is_chosen(event) {
      any chain in result { chain.has(at) }
    }
  }

  var chains = List<List<Size>>()
  for at, event in events {
    invariant every chain in chains {
      chain.size > 0 and is_chain_by(chain, events, leads_to) and every done in chain { done < at }
    }

    // No chosen event has been left out so far.
    invariant every done in 0..at {
      if is_chosen(events[done]) {
        any chain in chains { chain.has(done) }
      }
    }

    if not is_chosen(event) { continue }
    match chains.find_where(chain => leads_to(events[chain[chain.size - 1]], event)) {
      some(own) => chains[own].push(at)
      none => chains.push([at])
    }
  }

  chains
}

fn last_before(event: Event, chain: [Size], events: [Event]) -> Size? {
  claim if result is some(at) { at < events.size and events[at].precedes(event) }

  chain.get(chain.partition_point(at => events[at].precedes(event)) - 1)
}

// Whether the ordering has every other event on the same side of this one as the list does.
pub spec fn divides(position: Int, ordering: [Record], events: [Event]) -> Bool {
  every at in 0..events.size { is_as_listed(at, position, ordering, events) }
}

spec fn is_as_listed(a: Int, b: Int, ordering: [Record], events: [Event]) -> Bool {
  0 <= a < events.size
    and 0 <= b < events.size
    and (a >= b or rank(events[a].stamp, ordering) < rank(events[b].stamp, ordering))
    and (b >= a or rank(events[b].stamp, ordering) < rank(events[a].stamp, ordering))
}

proof fn chain_is_in_order(size: Int, chain: [Size], ordering: [Record], events: [Event]) {
  require 0 <= size <= chain.size, is_chain(chain, events), order.agrees_with(ordering, events)
  claim every b in 0..size {
    every a in 0..b {
      rank(events[chain[a]].stamp, ordering) < rank(events[chain[b]].stamp, ordering)
    }
  }

  if size > 0 { chain_is_in_order(size - 1, chain, ordering, events) }
}

// Whether the order is known between the event at `position` and every other event in these chains.
pub fn is_settled(position: Size, chains: [List<Size>], events: [Event]) -> Bool {
  proved require position < events.size and every chain in chains { is_chain(chain, events) }
  claim every ordering: List<Record> {
    if result and order.agrees_with(ordering, events) {
      every chain in chains {
        every at in chain { is_as_listed(at, position, ordering, events) }
      }
    }
  }

  prove every ordering: List<Record> {
    every chain in chains {
      if order.agrees_with(ordering, events) {
        every a in chain {
          every b in chain { is_as_listed(a, b, ordering, events) }
        }
      }
    }
  } by {
    chain_is_in_order(chain.size, chain, ordering, events)
  }

  for chain in chains {
    before = chain.get(chain.partition_point(at => at < position) - 1)
    after = chain.get(chain.partition_point(at => at <= position))
    if before is some(at) and not events[at].precedes(events[position]) { return false }
    if after is some(at) and not events[position].precedes(events[at]) { return false }
  }

  true
}
