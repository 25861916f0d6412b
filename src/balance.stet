// How much stock a history leaves, over all of its allowed orderings.
import ./history { History, is_allowed, ranks_in }
import ./order { Event }
import ./record { Record }
import ./rules
import ./selection { Choice, Item, Need, Span }

// What the movements that come after a rank add to the stock, in one ordering.
pub spec fn net_after(rank: Int, ranks: [Int], events: [Event]) -> Int {
  last = events.last() else return 0
  at = events.size - 1
  is_after = ranks.get(at) is some(own) and own > rank
  net_after(rank, ranks, events[..at]) + if is_after { last.change() } else { 0 }
}

pub spec fn is_last_count(last: Int, ranks: [Int], events: [Event]) -> Bool {
  is_allowed(ranks, events)
    and 0 <= last < events.size
    and events[last].is_count()
    and every at, event in events { ranks[at] <= ranks[last] or not event.is_count() }
}

// Whether this is a count that no other is known to follow.
pub spec fn may_be_baseline(count: Event, events: [Event]) -> Bool {
  count.is_count() and every event in events { not (event.is_count() and count.precedes(event)) }
}

// Whether to pick an event as one that comes after a count.
fn choice_after(event: Event, count: Event) -> Choice {
  if event.precedes(count) { :no } else if count.precedes(event) { :yes } else { :open }
}

// Whether every allowed ordering's last count, with the movements after it, gives a number in
// range.
pub spec fn covers(range: Span?, events: [Event]) -> Bool {
  every ranks: List<Int> {
    every last, count in events {
      if is_last_count(last, ranks, events) {
        range is some(span)
          and span.low <= count.boxes + net_after(ranks[last], ranks, events) <= span.high
      }
    }
  }
}

// Whether neither end applies a movement on top of a count that it's known to precede.
pub spec fn is_within_limits(range: Span, events: [Event]) -> Bool {
  (any count in events {
    may_be_baseline(count, events) and range.low >= floor(count, events)
  })
    and (any count in events {
      may_be_baseline(count, events) and range.high <= ceiling(count, events)
    })
}

// The stock now, or none if the place was never counted.
pub fn quantity(history: History) -> Span? {
  claim covers(result, history.events)
  claim if result is some(span) { is_within_limits(span, history.events) }

  candidates = baselines(history.events)
  spans = candidates.map(count => quantity_from(count, candidates, history))
  lowest = try spans.min_by(span => span.low)
  highest = try spans.max_by(span => span.high)
  Span { low: lowest.low, high: highest.high }
}

// These two leave out every movement that's known to precede the count, and apply every one that's
// known to follow it.
pub spec fn floor(count: Event, events: [Event]) -> Int {
  count.boxes + events.sum(event => least_on_top(event, count))
}

pub spec fn ceiling(count: Event, events: [Event]) -> Int {
  count.boxes + events.sum(event => most_on_top(event, count))
}

pub spec fn least_on_top(event: Event, count: Event) -> Int {
  if event.precedes(count) { return 0 }
  if count.precedes(event) { event.change() } else { min(event.change(), 0) }
}

pub spec fn most_on_top(event: Event, count: Event) -> Int {
  if event.precedes(count) { return 0 }
  if count.precedes(event) { event.change() } else { max(event.change(), 0) }
}

// The counts that may be the last.
fn baselines(events: [Event]) -> List<Event> {
  claim every count in result { events.has(count) and may_be_baseline(count, events) }
  claim every count in events { result.has(count) or not may_be_baseline(count, events) }

  // Searching from the end finds a later count at once.
  counts = events.filter(event => event.is_count())
  counts.filter(count => counts.find_last_where(other => count.precedes(other)) is none)
}

// The stock in the orderings where `count` comes after the other counts.
fn quantity_from(count: Event, others: [Event], history: History) -> Span {
  proved require every other in others { other.is_count() and history.events.has(other) }
  claim every ranks: List<Int> {
    every last, event in history.events {
      if event == count and is_last_count(last, ranks, history.events) {
        result.low <= count.boxes + net_after(ranks[last], ranks, history.events) <= result.high
      }
    }
  }

  claim floor(count, history.events) <= result.low
  claim result.high <= ceiling(count, history.events)

  items = history.events.map(event => Item {
    weight: event.change(),
    choice: choice_after_last(event, count, others),
  })

  needs = later_too(history, 0)
  net = selection.span(items, needs)
  prove every ranks: List<Int> {
    every last, event in history.events {
      if event == count and is_last_count(last, ranks, history.events) {
        net.low <= net_after(ranks[last], ranks, history.events) <= net.high
      }
    }
  } by {
    prove selection.is_selection(picked_after(ranks[last], ranks), items, needs)
    total_is_net(items, 1, ranks[last], ranks, history.events)
  }

  Span { low: count.boxes + net.low, high: count.boxes + net.high }
}

// What precedes any count precedes the last one.
fn choice_after_last(event: Event, last: Event, others: [Event]) -> Choice {
  known = choice_after(event, last)
  if known is :open and others.any(other => event.precedes(other)) { :no } else { known }
}

// What the count at `to` found, less what the one at `from` and the movements between them leave,
// in one ordering.
pub spec fn excess(from: Int, to: Int, ranks: [Int], events: [Event]) -> Int {
  if ranks.size != events.size or not (0 <= from < events.size and 0 <= to < events.size) {
    return 0
  }

  moved = net_after(ranks[from], ranks, events) - net_after(ranks[to], ranks, events)
  events[to].boxes - (events[from].boxes + moved)
}

// The same, over all the allowed orderings.
pub fn excess_span(from: Size, to: Size, history: History) -> Span {
  require from < history.events.size, to < history.events.size
  require history.events[from].precedes(history.events[to])
  claim every ranks: List<Int> {
    if is_allowed(ranks, history.events) {
      result.low <= excess(from, to, ranks, history.events) <= result.high
    }
  }

  // Each event has two items: whether it follows the first count, and whether it follows the
  // second.
  events = history.events
  items = items_after(events[from], -1, events) + items_after(events[to], 1, events)
  first_too = List.filled_by(events.size, at => Need { from: events.size + at, to: at })
  needs = later_too(history, 0) + later_too(history, events.size) + first_too
  net = selection.span(items, needs)
  counted = Int(events[to].boxes) - Int(events[from].boxes)
  prove every ranks: List<Int> {
    if is_allowed(ranks, events) {
      net.low <= excess(from, to, ranks, events) - counted <= net.high
    }
  } by {
    first = items[..events.size]
    second = items[events.size..]
    after_first = picked_after(ranks[from], ranks)
    after_second = picked_after(ranks[to], ranks)
    prove selection.is_selection(after_first + after_second, items, needs)
    selection.total_of_joined(after_first, first, after_second, second)
    total_is_net(first, -1, ranks[from], ranks, events)
    total_is_net(second, 1, ranks[to], ranks, events)
  }

  Span { low: counted + net.low, high: counted + net.high }
}

fn items_after(count: Event, sign: Int, events: [Event]) -> List<Item> {
  events.map(event => Item { weight: sign * event.change(), choice: choice_after(event, count) })
}

// If an event comes after a count, so do those that follow it. Their items begin at `first_item`.
fn later_too(history: History, first_item: Size) -> List<Need> {
  history.links.map(link => Need { from: first_item + link.earlier, to: first_item + link.later })
}

// An ordering picks the events that come after a rank.
spec fn picked_after(rank: Int, ranks: [Int]) -> [Bool] { ranks.map(own => own > rank) }

proof fn total_is_net(items: [Item], sign: Int, rank: Int, ranks: [Int], events: [Event]) {
  require items.size == events.size, sign == 1 or sign == -1
  require every at, item in items { item.weight == sign * events[at].change() }
  claim selection.total(picked_after(rank, ranks), items) == sign * net_after(rank, ranks, events)

  rest = items.size - 1
  if rest >= 0 {
    total_is_net(items[..rest], sign, rank, ranks, events[..rest])
  }
}

// What the movements between two ranks add to the stock, in an ordering of all the records.
pub spec fn net_between(start: Int, end: Int, ordering: [Record], events: [Event]) -> Int {
  events.sum(event => if start < rules.rank(event.stamp, ordering) <= end {
    event.change()
  } else {
    0
  })
}

pub proof fn net_is_between(start: Int, end: Int, ordering: [Record], events: [Event]) {
  require start <= end

  spec ranks = ranks_in(ordering, events)
  claim net_after(start, ranks, events) - net_after(end, ranks, events)
    == net_between(start, end, ordering, events)
}
