// Lists what a place's movements leave unexplained.
part proofs/differences

import ./balance
import ./explanation
import ./gaps { Gap, Gaps }
import ./history { History }
import ./order { Event, agrees_with }
import ./record { Record, Scanner }
import ./rules { rank }
import ./selection { Span }
import ./survey { Side }

pub type Finding =
  | gap(Side, Span)  // every ordering is off on this side, by this many boxes
  | mismatch         // no ordering fits all the counts, but neither side is certain
  | undecided        // there were too many orderings to try

// `counts` are those that the finding is about, in an allowed order.
pub data Difference {
  finding: Finding,
  counts: List<Event>,
  allows_for_gaps: Bool = false,  // whether there are gaps among them, which aren't its cause
  awaited: List<Scanner> = [],    // in a scanner's own report, who could still explain it
} where counts.size >= 2

pub spec fn Difference.start(self, ordering: [Record]) -> Int { rank(@counts[0].stamp, ordering) }
pub spec fn Difference.end(self, ordering: [Record]) -> Int { rank(@counts[1].stamp, ordering) }

// Whether a gap is between two of these counts, and the ordering is off by what it says.
pub spec fn Difference.holds_in(self, ordering: [Record], events: [Event]) -> Bool {
  :gap(side, boxes) = @finding else return true
  moved = balance.net_between(@start(ordering), @end(ordering), ordering, events)
  excess = @counts[1].boxes - (@counts[0].boxes + moved)
  @counts.size == 2
    and (every count in @counts { count.is_count() and events.has(count) })
    and @start(ordering) < @end(ordering)
    and 0 < boxes.low <= (if side is :shortage { -excess } else { excess }) <= boxes.high
}

// Whether these are gaps on the same side, and each starts before the other ends.
pub spec fn Difference.overlaps(self, other: Difference, ordering: [Record]) -> Bool {
  @finding is :gap(side, _)
    and other.finding is :gap(other_side, _)
    and side == other_side
    and @start(ordering) < other.end(ordering)
    and other.start(ordering) < @end(ordering)
}

pub spec fn are_apart(found: [Difference], ordering: [Record]) -> Bool {
  every a, first in found {
    every b, second in found { a == b or not first.overlaps(second, ordering) }
  }
}

pub spec fn are_real(found: [Difference], ordering: [Record], events: [Event]) -> Bool {
  are_apart(found, ordering) and every difference in found { difference.holds_in(ordering, events) }
}

// How long to search a stretch of this many events for an ordering that fits its counts.
fn max_steps(events: Size) -> Int { 100_000 + 20 * events }

pub fn find(events: [Event]) -> List<Difference> {
  claim every ordering: List<Record> {
    if agrees_with(ordering, events) { are_real(result, ordering, events) }
  }

  chains = history.chains_of(events, _ => true)
  var found = List<Difference>(), start = 0

  // Nothing can move across a settled count, so the stretches on its two sides are independent.
  for at, event in events {
    invariant 0 <= start <= at
    invariant every ordering: List<Record> {
      if agrees_with(ordering, events) {
        are_found_by(start, found, ordering, events)
          and (start == 0 or history.divides(start, ordering, events))
      }
    }

    if event.is_count() and history.is_settled(at, chains, events) {
      more = in_stretch(events[start..=at])
      prove every ordering: List<Record> {
        if agrees_with(ordering, events) { history.divides(at, ordering, events) }
      }

      prove every ordering: List<Record> {
        if agrees_with(ordering, events) { are_found_by(at, found + more, ordering, events) }
      } by {
        one_more_stretch(found, more, start, at + 1, ordering, events)
      }

      found.append(more)
      start = at
    }
  }

  rest = in_stretch(events[start..])
  prove every ordering: List<Record> {
    if agrees_with(ordering, events) { are_real(found + rest, ordering, events) }
  } by {
    one_more_stretch(found, rest, start, events.size, ordering, events)
  }

  found + rest
}

fn in_stretch(events: [Event]) -> List<Difference> {
  claim every ordering: List<Record> {
    if agrees_with(ordering, events) { are_real(result, ordering, events) }
  }

  counts = events.filter(event => event.is_count())
  if counts.size < 2 { return [] }

  certain = gaps_in(events)
  outcome = explanation.search(events, max_steps(events.size), counts_within(certain, events))
  finding: Finding = match outcome {
    :explained => return certain
    :impossible => :mismatch
    :gave_up => :undecided
  }

  certain + [Difference { finding, counts, allows_for_gaps: not certain.is_empty() }]
}

// The positions of the counts that may be off because of these gaps, since they may have come after
// the start of one, and no later than its end.
fn counts_within(certain: [Difference], events: [Event]) -> Set<Size> {
  var found = Set<Size>()
  for gap in certain {
    (from, to) = (gap.counts[0], gap.counts[1])
    for at, event in events {
      if event.is_count() and not (event.precedes(from) or event == from or to.precedes(event)) {
        found.add(at)
      }
    }
  }

  found
}

fn gaps_in(events: [Event]) -> List<Difference> {
  claim every ordering: List<Record> {
    if agrees_with(ordering, events) { are_real(result, ordering, events) }
  }

  found = gaps.find(History.of(events))
  placed = gaps_on(:shortage, found, events) + gaps_on(:surplus, found, events)
  placed.sorted_by(gap => gap.end).map(gap => gap.difference)
}

// `end` is the position of the gap's second count.
data Placed { end: Size, difference: Difference }

fn gaps_on(side: Side, found: Gaps, events: [Event]) -> List<Placed> {
  proved require every gap in found.on(side) { gaps.is_certain(gap, side, events) }
  proved require gaps.are_apart(found.on(side), events)
  claim every gap in result { gap.difference.finding is :gap(own, _) and own == side }
  claim every ordering: List<Record> {
    if agrees_with(ordering, events) {
      are_real(result.map(gap => gap.difference), ordering, events)
    }
  }

  placed = found.on(side).map(gap => {
    counts: List<Event> = [events[gap.from], events[gap.to]]
    Placed { end: gap.to, difference: Difference { finding: :gap(side, gap.boxes), counts } }
  })

  prove every ordering: List<Record> {
    if agrees_with(ordering, events) {
      are_real(placed.map(gap => gap.difference), ordering, events)
    }
  } by {
    gaps_are_real(placed.map(gap => gap.difference), found.on(side), side, ordering, events)
  }

  placed
}
