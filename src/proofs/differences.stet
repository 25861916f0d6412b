// Why a gap that's found in one stretch of a history is a gap in the whole of it.
part of differences

// Whether the ordering has the events of start..end after all those before them in the list, and
// before all those after.
spec fn is_stretch(start: Int, end: Int, ordering: [Record], events: [Event]) -> Bool {
  0 <= start <= end <= events.size and every inner in start..end {
    (every at in 0..start {
      rank(events[at].stamp, ordering) < rank(events[inner].stamp, ordering)
    })
      and every at in end..events.size {
        rank(events[inner].stamp, ordering) < rank(events[at].stamp, ordering)
      }
  }
}

proof fn holds_beyond(
  difference: Difference,
  start: Int,
  end: Int,
  ordering: [Record],
  events: [Event],
) {
  require is_stretch(start, end, ordering, events)
  require difference.holds_in(ordering, events[start..end])
  claim difference.holds_in(ordering, events)

  if difference.finding is :gap(_, _) {
    (from, to) = (difference.start(ordering), difference.end(ordering))

    // No movement outside the stretch falls between two of its counts.
    prove balance.net_between(from, to, ordering, events[..start]) == 0
      and balance.net_between(from, to, ordering, events[end..]) == 0
  }
}

// Whether these gaps are real and apart, and are all over by the event at `start`.
spec fn are_found_by(start: Int, found: [Difference], ordering: [Record], events: [Event]) -> Bool {
  are_real(found, ordering, events) and every difference in found {
    if difference.finding is :gap(_, _) {
      every at in max(start, 0)..events.size {
        difference.end(ordering) <= rank(events[at].stamp, ordering)
      }
    }
  }
}

proof fn one_more_stretch(
  found: [Difference],
  more: [Difference],
  start: Int,
  end: Int,
  ordering: [Record],
  events: [Event],
) {
  require is_stretch(start, end, ordering, events)
  require are_found_by(start, found, ordering, events), are_real(more, ordering, events[start..end])
  claim are_real(found + more, ordering, events)

  prove every difference in more { difference.holds_in(ordering, events) } by {
    holds_beyond(difference, start, end, ordering, events)
  }

  prove every first in found {
    every second in more {
      not first.overlaps(second, ordering) and not second.overlaps(first, ordering)
    }
  }
}

proof fn gaps_are_real(
  listed: [Difference],
  found: [Gap],
  side: Side,
  ordering: [Record],
  events: [Event],
) {
  require events.size <= 1 << 48, ordering.size <= 1 << 48, agrees_with(ordering, events)
  require gaps.are_apart(found, events), every gap in found { gaps.is_certain(gap, side, events) }
  require listed.size == found.size and every at, gap in found {
    listed[at].finding == :gap(side, gap.boxes)
      and listed[at].counts == [events[gap.from], events[gap.to]]
  }

  claim are_real(listed, ordering, events)

  ranks = history.ranks_in(ordering, events)
  prove history.is_allowed(ranks, events)
  prove every at, gap in found { listed[at].holds_in(ordering, events) } by {
    balance.net_is_between(ranks[gap.from], ranks[gap.to], ordering, events)
  }

  prove every at in 1..found.size { ranks[found[at - 1].to] <= ranks[found[at].from] }
  prove every b in 0..found.size {
    every a in 0..b { ranks[found[a].to] <= ranks[found[b].from] }
  }
}
