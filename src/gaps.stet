// Finds pairs of counts between which stock went missing, or turned up, in every allowed ordering.
import ./balance
import ./doubts { Doubts }
import ./history { History, is_allowed }
import ./order { Event }
import ./selection { Span }

pub type Side = shortage | surplus

// `from` and `to` are the positions of the two counts.
pub data Gap { from: Size, to: Size, boxes: Span }

// Whether every allowed ordering is off between the two counts, by a number that's in `boxes`.
pub spec fn is_certain(gap: Gap, side: Side, events: [Event]) -> Bool {
  gap.from < events.size
    and events[gap.from].is_count()
    and gap.to < events.size
    and events[gap.to].is_count()
    and events[gap.from].precedes(events[gap.to])
    and gap.boxes.low > 0
    and every ranks: List<Int> {
      if is_allowed(ranks, events) {
        excess = balance.excess(gap.from, gap.to, ranks, events)
        gap.boxes.low <= (if side is :shortage { -excess } else { excess }) <= gap.boxes.high
      }
    }
}

spec fn is_never_after(a: Size, b: Size, events: [Event]) -> Bool {
  a < events.size and b < events.size and every ranks: List<Int> {
    if is_allowed(ranks, events) { ranks[a] <= ranks[b] }
  }
}

// Whether each gap has ended before the next begins, so that no two are about the same boxes.
pub spec fn are_apart(gaps: [Gap], events: [Event]) -> Bool {
  every at in 1..gaps.size { is_never_after(gaps[at - 1].to, gaps[at].from, events) }
}

// The gaps that show the most boxes to be off by the time of the count at `end`.
data Trail { end: Size, gaps: List<Gap> = [], boxes: Int = 0 }

spec fn is_sound(trail: Trail, side: Side, events: [Event]) -> Bool {
  trail.end < events.size
    and events[trail.end].is_count()
    and are_apart(trail.gaps, events)
    and every gap in trail.gaps {
      is_certain(gap, side, events) and is_never_after(gap.to, trail.end, events)
    }
}

// Any two counts may be compared, and not only neighbors, since one withdrawal could otherwise
// excuse a drop at each of several counts. `doubts` are those of the history's events.
pub fn find(side: Side, history: History, edit doubts: Doubts) -> List<Gap> {
  claim every gap in result { is_certain(gap, side, history.events) }
  claim are_apart(result, history.events)

  var survey = Survey.of(side, history)
  var trails = List<Trail>()
  for at, event in history.events {
    if event.is_count() {
      trails.push(best_trail(at, trails, edit survey, edit doubts, side, history))
    }
  }

  best = trails.max_by(trail => trail.boxes) else return []
  best.gaps
}

// Either carries an earlier trail on as it is, or adds a gap to one.
fn best_trail(
  end: Size,
  trails: [Trail],
  edit survey: Survey,
  edit doubts: Doubts,
  side: Side,
  history: History,
) -> Trail {
  proved require end < history.events.size and history.events[end].is_count()
  proved require every trail in trails { is_sound(trail, side, history.events) }
  claim is_sound(result, side, history.events)

  events = history.events
  var best = Trail { end }
  for trail in trails {
    if trail.boxes > best.boxes and events[trail.end].precedes(events[end]) {
      best = Trail { ..trail, end }
    }
  }

  start = survey.best_start(end, best.boxes, trails, events, edit doubts) else return best
  gap = gap_between(trails[start].end, end, side, history) else panic("the survey found this gap")
  Trail { end, gaps: trails[start].gaps + [gap], boxes: trails[start].boxes + gap.boxes.low }
}

fn gap_between(from: Size, to: Size, side: Side, history: History) -> Gap? {
  proved require from < history.events.size and history.events[from].is_count()
  proved require to < history.events.size and history.events[to].is_count()
  proved require history.events[from].precedes(history.events[to])
  claim if result is some(gap) {
    gap.from == from and gap.to == to and is_certain(gap, side, history.events)
  }

  boxes = boxes_off(side, balance.excess_span(from, to, history))
  if boxes.low > 0 { Gap { from, to, boxes } } else { none }
}

fn boxes_off(side: Side, excess: Span) -> Span {
  match side {
    :shortage => Span { low: -excess.high, high: -excess.low }
    :surplus => excess
  }
}

// Chooses which counts to compare, without going through the whole history for each pair.
data Survey {
  side: Side,
  levels: List<Int>,
  level_spans: List<Span?>,  // those that have been needed so far
  chain_of: List<Size>,      // the history's chain that each event is in

  // For each chain, the most that each count can clash with those still to come. See `compare`.
  clash_limits: Map<Size, List<Int?>> = Map(),
}

fn Survey.of(side: Side, history: History) -> Survey {
  events = history.events
  var chain_of = List.filled(events.size, Size(0))
  for chain, positions in history.chains {
    for at in positions { chain_of[at] = chain }
  }

  level_spans = List<Span?>.filled(events.size, none)
  Survey { side, levels: listed_levels(side, events), level_spans, chain_of }
}

// The trail that shows the most boxes once a gap up to `end` is added, if that's more than
// `to_beat`. In a tie it's the latest, whose gap says most about when the boxes went. Each call's
// `end` has to be listed after the last one's.
fn Survey.best_start(
  edit self,
  end: Size,
  to_beat: Int,
  trails: [Trail],
  events: [Event],
  edit doubts: Doubts,
) -> Size? {
  claim if result is some(at) {
    at < trails.size and events[trails[at].end].precedes(events[end])
  }

  starts = @possible_starts(end, to_beat, trails, events, edit doubts)

  // Comparing is costly, so the most promising start goes first. It's the best if it stays ahead.
  var compared = Set<Size>()
  loop {
    hopes = starts.map(at => trails[at].boxes + @possible_gap(trails[at].end, end, edit doubts))
    best = try hopes.find_max_by(boxes => boxes)
    if hopes[best] <= to_beat { return none }
    if compared.has(best) { return starts[best] }
    trail = trails[starts[best]]
    @compare(trail.end, end, to_beat - trail.boxes, events, edit doubts)
    compared.add(best)
  }
}

// The trails that can't be ruled out without comparing any counts, latest first.
fn Survey.possible_starts(
  edit self,
  end: Size,
  to_beat: Int,
  trails: [Trail],
  events: [Event],
  edit doubts: Doubts,
) -> List<Size> {
  claim every at in result {
    at < trails.size and events[trails[at].end].precedes(events[end])
  }

  var starts = List<Size>(), assured = to_beat
  for at, trail in reverse trails {
    could_be_better = trail.boxes + @listed_gap(trail.end, end) > assured
    if not could_be_better or not events[trail.end].precedes(events[end]) { continue }
    if trail.boxes + @possible_gap(trail.end, end, edit doubts) <= assured { continue }
    starts.push(at)
    assured = max(assured, trail.boxes + @free_gap(trail.end, end, edit doubts))
  }

  starts
}

// Lowers the possible gap of two counts until it's exact, or no more than `to_beat`. That lowers it
// for the pairs that enclose them too.
//
// Their clash is how far their least gap is above the free one, which may need a movement to be
// both before the first count and after the second. It never grows as they move apart, since an
// earlier count can be at its highest with no more movements before it, and a later one at its
// lowest with no more after it.
fn Survey.compare(
  edit self,
  from: Size,
  to: Size,
  to_beat: Int,
  events: [Event],
  edit doubts: Doubts,
) {
  if not doubts.may_share(from, to) { return }

  quick = @quick_gap(from, to, doubts)
  gap = if quick <= to_beat { quick } else { @least_gap(from, to, edit doubts) }
  clash = gap - @free_gap(from, to, edit doubts)
  edit limits = @clash_limits.get_or_insert(@chain_of[to], [])
  limits.grow_to(from + 1, none)
  for at, event in events[..=from] {
    if at == from or event.precedes(events[from]) { limits[at] = min(limits[at] else clash, clash) }
  }
}

// The listed order is allowed, so no more can be certain than it shows.
fn Survey.listed_gap(self, from: Size, to: Size) -> Int { @levels[to] - @levels[from] }

// Some allowed ordering has no larger a gap than this.
fn Survey.possible_gap(edit self, from: Size, to: Size, edit doubts: Doubts) -> Int {
  free = @free_gap(from, to, edit doubts)
  if not doubts.may_share(from, to) { return free }
  limit = @clash_limit(from, to) else return @listed_gap(from, to)
  min(free + limit, @listed_gap(from, to))
}

fn Survey.clash_limit(self, from: Size, to: Size) -> Int? {
  limits = try @clash_limits.get(@chain_of[to])
  try limits.get(from)
}

// The gap with the second count at its lowest, and the first at its highest. No ordering has less.
fn Survey.free_gap(edit self, from: Size, to: Size, edit doubts: Doubts) -> Int {
  @level_span(to, edit doubts).low - @level_span(from, edit doubts).high
}

// Some allowed ordering has this gap. It's often close to the least, and takes no maximum flow.
fn Survey.quick_gap(self, from: Size, to: Size, doubts: Doubts) -> Int {
  @listed_gap(from, to) + boxes_off(@side, doubts.sliding_leeway(from, to)).low
}

// Only the movements around the two counts can make a gap smaller than it is in the listed order.
fn Survey.least_gap(edit self, from: Size, to: Size, edit doubts: Doubts) -> Int {
  // If no movement is around both, one count can be at its highest while the other is at its
  // lowest.
  if not doubts.may_share(from, to) { return @free_gap(from, to, edit doubts) }
  @listed_gap(from, to) + boxes_off(@side, doubts.excess_leeway(from, to)).low
}

// A count's lowest and highest level. A movement that isn't applied on top of it came before it.
fn Survey.level_span(edit self, count: Size, edit doubts: Doubts) -> Span {
  if @level_spans[count] is some(known) { return known }

  leeway = boxes_off(@side, doubts.stock_leeway(count))
  span = Span { low: @levels[count] + leeway.low, high: @levels[count] + leeway.high }
  @level_spans[count] = span
  span
}

// Two counts' levels differ by the gap between them, if the events happened in the listed order.
fn listed_levels(side: Side, events: [Event]) -> List<Int> {
  var levels = List<Int>(), moved = 0
  for event in events {
    moved += event.change()
    levels.push(match side {
      :shortage => moved - event.boxes
      :surplus => event.boxes - moved
    })
  }

  levels
}
