// Bounds the gap between two counts, so that few pairs need the whole history gone through.
//
// In one ordering, the gap is how many boxes the second count is off by, on the survey's side. Only
// the least gap of any allowed ordering is certain. That takes a maximum flow, so cheaper numbers
// bound it:
//
//     lower_bound <= least_gap <= upper_bound <= listed_gap
//                    least_gap <= sliding_gap <= listed_gap
//
// A count's level is its gap from an imagined count of zero before everything else. So the gap of
// two counts is the second's level less the first's. The leeway of a level or a gap is how far
// other orderings can take it from what it is in the listed order, and Doubts works that out.
//
// The clash of two counts is least_gap - lower_bound. There's one only if some movement is around
// both, and would have to be before the first count and yet after the second. It never grows as the
// counts move apart, since an earlier count can be at its highest with no more movements before it,
// and a later one at its lowest with no more after it. So comparing one pair limits the clash of
// every pair that encloses it, which brings their upper bounds down.
import ./doubts { Doubts }
import ./history { History }
import ./order { Event }
import ./selection { Span }

pub type Side = shortage | surplus

pub fn boxes_off(side: Side, excess: Span) -> Span {
  match side {
    :shortage => Span { low: -excess.high, high: -excess.low }
    :surplus => excess
  }
}

// Counts are given by their positions in the history, and `from` has to precede `to`.
pub type Survey {
  pub readonly side: Side,
  pub readonly history: read History,
  doubts: Doubts,
  chain_of: List<Size>,      // the history's chain that each event is in
  levels: List<Int>,         // in the listed order
  level_spans: List<Span?>,  // over all orderings, for those that have been needed so far

  // For each chain, the most that each count can clash with those still to come.
  clash_limits: Map<Size, List<Int?>> = Map(),
}

pub fn Survey.of(side: Side, history: History) -> Survey {
  Survey.with_doubts(side, history, Doubts.of(history.events))
}

// A new survey of the same history, which keeps the maximum flows that this one has found.
pub fn Survey.turned_to(take self, side: Side) -> Survey {
  Survey.with_doubts(side, @history, @doubts)
}

fn Survey.with_doubts(side: Side, history: History, take doubts: Doubts) -> Survey {
  events = history.events
  var chain_of = List.filled(events.size, Size(0))
  for chain, positions in history.chains {
    for at in positions { chain_of[at] = chain }
  }

  level_spans = List<Span?>.filled(events.size, none)
  Survey { side, history, doubts, chain_of, levels: listed_levels(side, events), level_spans }
}

// The gap in the listed order, which is an allowed one.
pub fn Survey.listed_gap(self, from: Size, to: Size) -> Int { @levels[to] - @levels[from] }

// The gap with the first count at its highest level and the second at its lowest, though it may be
// that no one ordering does both.
pub fn Survey.lower_bound(edit self, from: Size, to: Size) -> Int {
  @level_span(to).low - @level_span(from).high
}

// The best that's known so far. `to` can't be listed before any count that's been compared.
pub fn Survey.upper_bound(edit self, from: Size, to: Size) -> Int {
  lower = @lower_bound(from, to)
  if not @doubts.may_share(from, to) { return lower }
  limit = @clash_limit(from, to) else return @listed_gap(from, to)
  min(lower + limit, @listed_gap(from, to))
}

// Brings the upper bound down until it's the least gap, or no more than `to_beat`.
pub fn Survey.compare(edit self, from: Size, to: Size, to_beat: Int) {
  if not @doubts.may_share(from, to) { return }

  sliding = @sliding_gap(from, to)
  gap = if sliding <= to_beat { sliding } else { @least_gap(from, to) }
  clash = gap - @lower_bound(from, to)
  events = @history.events
  edit limits = @clash_limits.get_or_insert(@chain_of[to], [])
  limits.grow_to(from + 1, none)
  for at, event in events[..=from] {
    if at == from or event.precedes(events[from]) { limits[at] = min(limits[at] else clash, clash) }
  }
}

fn Survey.clash_limit(self, from: Size, to: Size) -> Int? {
  limits = try @clash_limits.get(@chain_of[to])
  try limits.get(from)
}

// The least gap of the orderings that move only the two counts. It takes no maximum flow.
fn Survey.sliding_gap(self, from: Size, to: Size) -> Int {
  @listed_gap(from, to) + boxes_off(@side, @doubts.sliding_leeway(from, to)).low
}

fn Survey.least_gap(edit self, from: Size, to: Size) -> Int {
  if not @doubts.may_share(from, to) { return @lower_bound(from, to) }
  @listed_gap(from, to) + boxes_off(@side, @doubts.excess_leeway(from, to)).low
}

// A count's lowest and highest level. A movement that isn't applied on top of it came before it.
fn Survey.level_span(edit self, count: Size) -> Span {
  if @level_spans[count] is some(known) { return known }

  span = boxes_off(@side, @doubts.stock_leeway(count)).plus(@levels[count])
  @level_spans[count] = span
  span
}

fn listed_levels(side: Side, events: [Event]) -> List<Int> {
  var levels = List<Int>(), moved = 0
  for event in events {
    moved += event.change()
    levels.push(match side {
      :shortage => moved - event.boxes
      :surplus => event.boxes - moved
    })
  }

  levels
}
