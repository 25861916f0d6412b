// Finds pairs of counts between which stock went missing, or turned up, in every allowed ordering.
import ./balance
import ./doubts { Doubts }
import ./history { History, is_allowed }
import ./order { Event }
import ./selection { Span }

pub type Side = shortage | surplus

// `from` and `to` are the positions of the two counts.
pub data Gap { from: Size, to: Size, boxes: Span }

// Whether every allowed ordering is off between the two counts, by a number that's in `boxes`.
pub spec fn is_certain(gap: Gap, side: Side, events: [Event]) -> Bool {
  gap.from < events.size
    and events[gap.from].is_count()
    and gap.to < events.size
    and events[gap.to].is_count()
    and events[gap.from].precedes(events[gap.to])
    and gap.boxes.low > 0
    and every ranks: List<Int> {
      if is_allowed(ranks, events) {
        excess = balance.excess(gap.from, gap.to, ranks, events)
        gap.boxes.low <= (if side is :shortage { -excess } else { excess }) <= gap.boxes.high
      }
    }
}

spec fn is_never_after(a: Size, b: Size, events: [Event]) -> Bool {
  a < events.size and b < events.size and every ranks: List<Int> {
    if is_allowed(ranks, events) { ranks[a] <= ranks[b] }
  }
}

// Whether each gap has ended before the next begins, so that no two are about the same boxes.
pub spec fn are_apart(gaps: [Gap], events: [Event]) -> Bool {
  every at in 1..gaps.size { is_never_after(gaps[at - 1].to, gaps[at].from, events) }
}

// The gaps that show the most boxes to be off by the time of the count at `end`.
data Trail { end: Size, gaps: List<Gap> = [], boxes: Int = 0 }

spec fn is_sound(trail: Trail, side: Side, events: [Event]) -> Bool {
  trail.end < events.size
    and events[trail.end].is_count()
    and are_apart(trail.gaps, events)
    and every gap in trail.gaps {
      is_certain(gap, side, events) and is_never_after(gap.to, trail.end, events)
    }
}

// Any two counts may be compared, and not only neighbors, since one withdrawal could otherwise
// excuse a drop at each of several counts. `doubts` are those of the history's events.
pub fn find(side: Side, history: History, edit doubts: Doubts) -> List<Gap> {
  claim every gap in result { is_certain(gap, side, history.events) }
  claim are_apart(result, history.events)

  var survey = Survey.of(side, history.events)
  var trails = List<Trail>()
  for at, event in history.events {
    if event.is_count() {
      trails.push(best_trail(at, trails, edit survey, edit doubts, side, history))
    }
  }

  best = trails.max_by(trail => trail.boxes) else return []
  best.gaps
}

// Either carries an earlier trail on as it is, or adds a gap to one.
fn best_trail(
  end: Size,
  trails: [Trail],
  edit survey: Survey,
  edit doubts: Doubts,
  side: Side,
  history: History,
) -> Trail {
  proved require end < history.events.size and history.events[end].is_count()
  proved require every trail in trails { is_sound(trail, side, history.events) }
  claim is_sound(result, side, history.events)

  events = history.events
  var best = Trail { end }
  for trail in trails {
    if trail.boxes > best.boxes and events[trail.end].precedes(events[end]) {
      best = Trail { ..trail, end }
    }
  }

  start = survey.best_start(end, best.boxes, trails, events, edit doubts) else return best
  gap = gap_between(trails[start].end, end, side, history) else panic("the survey found this gap")
  Trail { end, gaps: trails[start].gaps + [gap], boxes: trails[start].boxes + gap.boxes.low }
}

fn gap_between(from: Size, to: Size, side: Side, history: History) -> Gap? {
  proved require from < history.events.size and history.events[from].is_count()
  proved require to < history.events.size and history.events[to].is_count()
  proved require history.events[from].precedes(history.events[to])
  claim if result is some(gap) {
    gap.from == from and gap.to == to and is_certain(gap, side, history.events)
  }

  boxes = boxes_off(side, balance.excess_span(from, to, history))
  if boxes.low > 0 { Gap { from, to, boxes } } else { none }
}

fn boxes_off(side: Side, excess: Span) -> Span {
  match side {
    :shortage => Span { low: -excess.high, high: -excess.low }
    :surplus => excess
  }
}

// Chooses which counts to compare, without going through the whole history for each pair.
data Survey {
  side: Side,
  levels: List<Int>,
  level_spans: List<Span?>,  // those that have been needed so far
}

fn Survey.of(side: Side, events: [Event]) -> Survey {
  level_spans = List<Span?>.filled(events.size, none)
  Survey { side, levels: listed_levels(side, events), level_spans }
}

// The trail that shows the most boxes once a gap up to `end` is added, if that's more than
// `to_beat`. In a tie it's the latest, whose gap says most about when the boxes went.
fn Survey.best_start(
  edit self,
  end: Size,
  to_beat: Int,
  trails: [Trail],
  events: [Event],
  edit doubts: Doubts,
) -> Size? {
  claim if result is some(at) {
    at < trails.size and events[trails[at].end].precedes(events[end])
  }

  var start: Size? = none, most = to_beat
  for at, trail in reverse trails {
    // The listed order is allowed, so no more can be certain than it shows.
    could_be_better = trail.boxes + @levels[end] - @levels[trail.end] > most
    if not could_be_better or not events[trail.end].precedes(events[end]) { continue }
    if trail.boxes + @possible_gap(trail.end, end, events, edit doubts) <= most { continue }
    boxes = trail.boxes + @least_gap(trail.end, end, edit doubts)
    if boxes > most {
      start = at
      most = boxes
    }
  }

  start
}

// Some allowed ordering has no larger a gap than this. It has the second count at its lowest, and
// the first at its highest, but for the movements that are around both.
fn Survey.possible_gap(
  edit self,
  from: Size,
  to: Size,
  events: [Event],
  edit doubts: Doubts,
) -> Int {
  gap = @free_gap(from, to, edit doubts)
  if not doubts.may_share(from, to) { return gap }
  sign = if @side is :shortage { 1 } else { -1 }
  gap + doubts.around(from).sum(at => {
    if events[at].precedes(events[to]) { 0 } else { max(sign * events[at].change(), 0) }
  })
}

// The gap with the second count at its lowest, and the first at its highest. No ordering has less.
fn Survey.free_gap(edit self, from: Size, to: Size, edit doubts: Doubts) -> Int {
  @level_span(to, edit doubts).low - @level_span(from, edit doubts).high
}

// Only the movements around the two counts can make a gap smaller than it is in the listed order.
fn Survey.least_gap(edit self, from: Size, to: Size, edit doubts: Doubts) -> Int {
  // If no movement is around both, one count can be at its highest while the other is at its
  // lowest.
  if not doubts.may_share(from, to) { return @free_gap(from, to, edit doubts) }
  @levels[to] - @levels[from] + boxes_off(@side, doubts.excess_leeway(from, to)).low
}

// A count's lowest and highest level. A movement that isn't applied on top of it came before it.
fn Survey.level_span(edit self, count: Size, edit doubts: Doubts) -> Span {
  if @level_spans[count] is some(known) { return known }

  leeway = boxes_off(@side, doubts.stock_leeway(count))
  span = Span { low: @levels[count] + leeway.low, high: @levels[count] + leeway.high }
  @level_spans[count] = span
  span
}

// Two counts' levels differ by the gap between them, if the events happened in the listed order.
fn listed_levels(side: Side, events: [Event]) -> List<Int> {
  var levels = List<Int>(), moved = 0
  for event in events {
    moved += event.change()
    levels.push(match side {
      :shortage => moved - event.boxes
      :surplus => event.boxes - moved
    })
  }

  levels
}
