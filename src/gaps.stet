// Finds pairs of counts between which stock went missing, or turned up, in every allowed ordering.
import ./balance
import ./history { History, is_allowed }
import ./order { Event }
import ./selection { Span }
import ./survey { Side, Survey, boxes_off }

// `from` and `to` are the positions of the two counts.
pub data Gap { from: Size, to: Size, boxes: Span }

// Whether every allowed ordering is off between the two counts, by a number that's in `boxes`.
pub spec fn is_certain(gap: Gap, side: Side, events: [Event]) -> Bool {
  gap.from < events.size
    and events[gap.from].is_count()
    and gap.to < events.size
    and events[gap.to].is_count()
    and events[gap.from].precedes(events[gap.to])
    and gap.boxes.low > 0
    and every ranks: List<Int> {
      if is_allowed(ranks, events) {
        excess = balance.excess(gap.from, gap.to, ranks, events)
        gap.boxes.low <= (if side is :shortage { -excess } else { excess }) <= gap.boxes.high
      }
    }
}

spec fn is_never_after(a: Size, b: Size, events: [Event]) -> Bool {
  a < events.size and b < events.size and every ranks: List<Int> {
    if is_allowed(ranks, events) { ranks[a] <= ranks[b] }
  }
}

// Whether each gap has ended before the next begins, so that no two are about the same boxes.
pub spec fn are_apart(gaps: [Gap], events: [Event]) -> Bool {
  every at in 1..gaps.size { is_never_after(gaps[at - 1].to, gaps[at].from, events) }
}

// The gaps that show the most boxes to be off by the time of the count at `end`.
data Trail { end: Size, gaps: List<Gap> = [], boxes: Int = 0 }

spec fn is_sound(trail: Trail, side: Side, events: [Event]) -> Bool {
  trail.end < events.size
    and events[trail.end].is_count()
    and are_apart(trail.gaps, events)
    and every gap in trail.gaps {
      is_certain(gap, side, events) and is_never_after(gap.to, trail.end, events)
    }
}

pub data Gaps { shortages: List<Gap>, surpluses: List<Gap> }

pub fn Gaps.on(self, side: Side) -> [Gap] {
  match side {
    :shortage => @shortages
    :surplus => @surpluses
  }
}

pub fn find(history: History) -> Gaps {
  claim every gap in result.shortages { is_certain(gap, :shortage, history.events) }
  claim every gap in result.surpluses { is_certain(gap, :surplus, history.events) }
  claim are_apart(result.shortages, history.events) and are_apart(result.surpluses, history.events)

  var survey = Survey.of(:shortage, history)
  shortages = find_by(edit survey)
  survey = survey.turned_to(:surplus)
  Gaps { shortages, surpluses: find_by(edit survey) }
}

// Any two counts may be compared, and not only neighbors, since one withdrawal could otherwise
// excuse a drop at each of several counts.
fn find_by(edit survey: Survey) -> List<Gap> {
  claim every gap in result { is_certain(gap, survey.side, survey.history.events) }
  claim are_apart(result, survey.history.events)

  var trails = List<Trail>()
  for at in 0..survey.history.events.size {
    if survey.history.events[at].is_count() { trails.push(best_trail(at, trails, edit survey)) }
  }

  best = trails.max_by(trail => trail.boxes) else return []
  best.gaps
}

// Either carries an earlier trail on as it is, or adds a gap to one.
fn best_trail(end: Size, trails: [Trail], edit survey: Survey) -> Trail {
  proved require end < survey.history.events.size and survey.history.events[end].is_count()
  proved require every trail in trails { is_sound(trail, survey.side, survey.history.events) }
  claim is_sound(result, survey.side, survey.history.events)

  events = survey.history.events
  var best = Trail { end }
  for trail in trails {
    if trail.boxes > best.boxes and events[trail.end].precedes(events[end]) {
      best = Trail { ..trail, end }
    }
  }

  at = best_start(end, best.boxes, trails, edit survey) else return best
  start = trails[at]
  gap = gap_between(start.end, end, survey.side, survey.history)
    else panic("the survey found this gap")
  Trail { end, gaps: start.gaps + [gap], boxes: start.boxes + gap.boxes.low }
}

fn gap_between(from: Size, to: Size, side: Side, history: History) -> Gap? {
  proved require from < history.events.size and history.events[from].is_count()
  proved require to < history.events.size and history.events[to].is_count()
  proved require history.events[from].precedes(history.events[to])
  claim if result is some(gap) {
    gap.from == from and gap.to == to and is_certain(gap, side, history.events)
  }

  boxes = boxes_off(side, balance.excess_span(from, to, history))
  if boxes.low > 0 { Gap { from, to, boxes } } else { none }
}

// The trail that shows the most boxes once a gap up to `end` is added, if that's more than
// `to_beat`. In a tie it's the latest, whose gap says most about when the boxes went. Each call's
// `end` has to be listed after the last one's.
fn best_start(end: Size, to_beat: Int, trails: [Trail], edit survey: Survey) -> Size? {
  claim if result is some(at) {
    at < trails.size and survey.history.events[trails[at].end].precedes(survey.history.events[end])
  }

  starts = possible_starts(end, to_beat, trails, edit survey)

  // Comparing is costly, so the most promising start goes first. It's the best if it stays ahead.
  var compared = Set<Size>()
  loop {
    hopes = starts.map(at => trails[at].boxes + survey.upper_bound(trails[at].end, end))
    best = try hopes.find_max_by(boxes => boxes)
    if hopes[best] <= to_beat { return none }
    if compared.has(best) { return starts[best] }
    trail = trails[starts[best]]
    survey.compare(trail.end, end, to_beat - trail.boxes)
    compared.add(best)
  }
}

// The trails that can't be ruled out without comparing any counts, latest first.
fn possible_starts(end: Size, to_beat: Int, trails: [Trail], edit survey: Survey) -> List<Size> {
  claim every at in result {
    at < trails.size and survey.history.events[trails[at].end].precedes(survey.history.events[end])
  }

  events = survey.history.events
  var starts = List<Size>(), assured = to_beat
  for at, trail in reverse trails {
    could_be_better = trail.boxes + survey.listed_gap(trail.end, end) > assured
    if not could_be_better or not events[trail.end].precedes(events[end]) { continue }
    if trail.boxes + survey.upper_bound(trail.end, end) <= assured { continue }
    starts.push(at)
    assured = max(assured, trail.boxes + survey.lower_bound(trail.end, end))
  }

  starts
}
