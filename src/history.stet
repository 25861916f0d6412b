// The events of one place, and the orderings of them that are allowed.
import ./order { Event, Link }

pub type History {
  pub readonly events: List<Event>,       // in one of the allowed orders
  pub readonly chains: List<List<Size>>,  // the positions of each scanner's events
  pub readonly links: List<Link>,         // enough of the known order to imply the rest
}
  claim every link in @links { is_known(link, @events) }

pub spec fn is_known(link: Link, events: [Event]) -> Bool {
  link.earlier < events.size
    and link.later < events.size
    and events[link.earlier].precedes(events[link.later])
}

// An ordering gives each event a rank. It's allowed if it goes against nothing that's known.
pub spec fn is_allowed(ranks: [Int], events: [Event]) -> Bool {
  ranks.size == events.size and every a in 0..events.size {
    every b in 0..events.size { ranks[a] < ranks[b] or not events[a].precedes(events[b]) }
  }
}

// The events have to be in an allowed order, as a Timeline's are.
pub fn History.of(events: [Event]) -> History {
  claim result.events == events

  chains = chains_of(events, _ => true)
  var links = List<Link>()
  for later, event in events {
    for chain in chains {
      if last_before(event, chain, events) is some(earlier) { links.push(Link { earlier, later }) }
    }
  }

  History { events, chains, links }
}

// The positions of the chosen events, in a list for each scanner that has any.
pub fn chains_of(events: [Event], is_chosen: fn(Event) -> Bool) -> List<List<Size>> {
  var chains = Map<Size, List<Size>>()
  for at, event in events {
    if is_chosen(event) { chains.get_or_insert(event.stamp.scanner, []).push(at) }
  }

  chains.values()
}

fn last_before(event: Event, chain: [Size], events: [Event]) -> Size? {
  claim if result is some(at) { at < events.size and events[at].precedes(event) }

  chain.get(chain.partition_point(at => events[at].precedes(event)) - 1)
}

// Whether the order is known between the event at `position` and every other event in these chains.
pub fn is_settled(position: Size, chains: [List<Size>], events: [Event]) -> Bool {
  for chain in chains {
    before = chain.get(chain.partition_point(at => at < position) - 1)
    after = chain.get(chain.partition_point(at => at <= position))
    if before is some(at) and not events[at].precedes(events[position]) { return false }
    if after is some(at) and not events[position].precedes(events[at]) { return false }
  }

  true
}
