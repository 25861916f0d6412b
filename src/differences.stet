// Lists what a place's movements leave unexplained.
import ./explanation
import ./gaps { Side }
import ./history { History }
import ./order { Event }
import ./selection { Span }

pub type Finding =
  | gap(Side, Span)  // every ordering is off on this side, by this many boxes
  | mismatch         // no ordering fits all the counts, but neither side is certain
  | undecided        // there were too many orderings to try

// `counts` are those that the finding is about, in an allowed order.
pub data Difference { finding: Finding, counts: List<Event> } where counts.size >= 2

// How long to search a stretch of this many events for an ordering that fits its counts.
fn max_steps(events: Size) -> Int { 100_000 + 20 * events }

pub fn find(events: [Event]) -> List<Difference> {
  chains = history.chains_of(events, _ => true)
  var found = List<Difference>(), start = 0

  // Nothing can move across a settled count, so the stretches on its two sides are independent.
  for at, event in events {
    if event.is_count() and history.is_settled(at, chains, events) {
      found.append(in_stretch(events[start..=at]))
      start = at
    }
  }

  found + in_stretch(events[start..])
}

fn in_stretch(events: [Event]) -> List<Difference> {
  counts = events.filter(event => event.is_count())
  if counts.size < 2 { return [] }

  certain = gaps_in(events)
  if not certain.is_empty() { return certain }
  match explanation.search(events, max_steps(events.size)) {
    :explained => []
    :impossible => [Difference { finding: :mismatch, counts }]
    :gave_up => [Difference { finding: :undecided, counts }]
  }
}

fn gaps_in(events: [Event]) -> List<Difference> {
  stretch = History.of(events)
  found = Side.all.flat_map(side => gaps.find(side, stretch).map(gap => (side, gap)))
  found.sorted_by(((_, gap)) => gap.to).map(((side, gap)) => {
    Difference { finding: :gap(side, gap.boxes), counts: [events[gap.from], events[gap.to]] }
  })
}
