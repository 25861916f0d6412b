// What one scanner's records say: quantities, unexplained differences and shelves to recount.
part proofs/report

import ./awaiting { Reporter }
import ./balance
import ./clocks { Contradiction }
import ./corrections { Correction }
import ./differences { Difference }
import ./history { History, ranks_in }
import ./journal { Journal }
import ./order { Event, Timeline }
import ./record { Place, Record, Scanner }
import ./recounts { Reason }
import ./rules
import ./selection { Span }

pub data Lot {
  place: Place,
  quantity: Span?,
  net_movement: Int,
  differences: List<Difference>,
  recount: Reason?,
}

pub data Report {
  lots: List<Lot>,
  corrections: List<Correction> = [],
  suspect_clocks: List<Scanner>,
  worst_contradiction: Contradiction? = none,
  newest: List<List<Event>>,  // the last that was heard from each scanner
}

// Whether a shortage or a surplus names two of the place's counts, and the ordering is off between
// them by at least one box, and by a number in the range.
spec fn is_true(
  difference: Difference,
  place: Place,
  ordering: [Record],
  records: [Record],
) -> Bool {
  :gap(side, boxes) = difference.finding else return true
  own = rules.made_at(place, records)
  (first, second) = (difference.counts[0].record(place), difference.counts[1].record(place))
  excess = rules.excess(first, second, ordering, own)
  difference.counts.size == 2
    and (every count in [first, second] { rules.is_count(count) and own.has(count) })
    and rules.rank(first.stamp, ordering) < rules.rank(second.stamp, ordering)
    and 0 < boxes.low <= (if side is :shortage { -excess } else { excess }) <= boxes.high
}

spec fn Lot.holds_in(self, ordering: [Record], records: [Record]) -> Bool {
  rules.covers(@quantity, ordering, rules.made_at(@place, records))
    and (every difference in @differences { is_true(difference, @place, ordering, records) })
    and differences.are_apart(@differences, ordering)
}

spec fn Lot.is_within_limits(self, records: [Record], ignored: [Scanner]) -> Bool {
  range = @quantity else return true
  rules.is_within_limits(range, @place, records, ignored)
}

// Whether the range has no second number, and none below zero.
spec fn Lot.is_certain(self) -> Bool {
  @quantity is some(span) and span.high <= span.low and span.low >= 0
}

// Whether each difference has the lot marked for a recount, unless somebody has really looked
// again.
spec fn Lot.drops_no_recount(self, events: [Event]) -> Bool {
  @recount is not none or every difference in @differences {
    any event in events {
      event.is_count() and every count in difference.counts {
        count.precedes(event) and not rules.is_repeat(event.record(@place), count.record(@place))
      }
    }
  }
}

// Whether each shortage or surplus that awaits nobody is true of these records.
spec fn Report.is_final(self, reporter: Reporter, ordering: [Record], records: [Record]) -> Bool {
  every lot in @lots {
    every difference in lot.differences {
      if reporter.awaited(difference.counts, lot.place, @newest, @suspect_clocks).is_empty() {
        is_true(difference, lot.place, ordering, records)
      }
    }
  }
}

pub fn Report.of(journal: Journal) -> Report {
  // No late or voided record is missing from the corrections.
  claim every record in journal.records {
    corrections.is_disclosed(record, result.corrections, journal.records)
  }

  // All the rest is the report on just the records that stand, so a voided one has no effect on it.
  claim any left: Journal {
    corrections.is_left_of(left, journal)
      and result == Report { ..Report.of_standing(left), corrections: result.corrections }
  }

  // A journal with nothing to correct needn't be copied or searched.
  if journal.records.all(record => record.is_ordinary()) { return Report.of_standing(journal) }

  report = Report.of_standing(corrections.without_voided(journal))
  Report { ..report, corrections: corrections.list(journal.records) }
}

// All of a report but its corrections, from just the records that no void has canceled.
fn Report.of_standing(journal: Journal) -> Report {
  proved require rules.has_no_voids(journal.records)

  // Each place that has a record is listed, and only once.
  claim every record in journal.records {
    any lot in result.lots { rules.is_at(record, lot.place) }
  }

  claim every a, first in result.lots {
    every b, second in result.lots { a == b or first.place != second.place }
  }

  // Its net movement, which is all that's shown if it was never counted, has each record once.
  claim every lot in result.lots {
    lot.net_movement == rules.made_at(lot.place, journal.records).sum(rules.change)
  }

  // A lot is worth recounting unless its stock is one number, which isn't below zero.
  claim every lot in result.lots { lot.recount is not none or lot.is_certain() }

  // A movement that's known to precede a count is never applied on top of it.
  claim every lot in result.lots { lot.is_within_limits(journal.records, result.suspect_clocks) }

  // If every clock could be right, none is ignored.
  claim every times: List<Int> {
    if rules.could_be_times(times, journal.records, []) { result.suspect_clocks.is_empty() }
  }

  // Some ordering is always allowed, so a wrong clock can't make the next claim an empty one.
  claim any ordering: List<Record> {
    rules.is_allowed(ordering, journal.records, result.suspect_clocks)
  }

  // In every ordering that these records allow, each quantity covers the stock that they leave,
  // each shortage and surplus is really there, and no two are about the same boxes.
  claim every ordering: List<Record> {
    if rules.keeps_order(ordering, journal.records, result.suspect_clocks) {
      every lot in result.lots { lot.holds_in(ordering, journal.records) }
    }
  }

  // If all clocks are right, no records that the reporter could be lacking can explain away a
  // shortage or a surplus that awaits nobody.
  claim every reporter: Reporter {
    every lacking: List<Record> {
      every ordering: List<Record> {
        if rules.could_lack(reporter, lacking, journal.records, journal.fleet.scanners)
            and rules.is_allowed(ordering, journal.records + lacking, []) {
          result.is_final(reporter, ordering, journal.records + lacking)
        }
      }
    }
  } by {
    keeps_order_of_part(ordering, journal.records, lacking, result.suspect_clocks)
    awaiting_nobody_is_final(result, reporter, ordering, journal.records, lacking)
  }

  timeline = Timeline.of(journal)
  var lots = timeline.events.map((place, events) => Lot.of(place, events))
  prove lots.map(lot => lot.place) == timeline.events.keys()
  prove every lot in lots { lot.recount is not none or lot.is_certain() }
  prove every ordering: List<Record> {
    every lot in lots {
      if rules.keeps_order(ordering, journal.records, timeline.suspect_clocks) {
        lot.holds_in(ordering, journal.records)
      }
    }
  } by {
    quantity_covers(lot, ordering, timeline.events[lot.place], journal.records)
    differences_are_true(lot, ordering, timeline.events[lot.place], journal.records)
  }

  prove every lot in lots {
    lot.is_within_limits(journal.records, timeline.suspect_clocks)
  } by {
    quantity_is_limited(lot, timeline.events[lot.place], journal.records, timeline.suspect_clocks)
  }

  prove every lot in lots {
    lot.net_movement == rules.made_at(lot.place, journal.records).sum(rules.change)
  } by {
    same_movement(timeline.events[lot.place], lot.place, journal.records)
  }

  prove every ordering: List<Record> {
    every lot in lots {
      if rules.keeps_order(ordering, journal.records, timeline.suspect_clocks) {
        lot.agrees_across(ordering, timeline.newest)
      }
    }
  } by {
    gaps_agree_across(lot, ordering, timeline.events[lot.place], timeline.newest)
  }

  lots.sort_by(lot => (lot.place.shelf[..], lot.place.lot[..]))
  Report {
    lots,
    suspect_clocks: timeline.suspect_clocks,
    worst_contradiction: timeline.worst_contradiction,
    newest: timeline.newest,
  }
}

fn Lot.of(place: Place, events: [Event]) -> Lot {
  claim result.place == place and balance.covers(result.quantity, events)
  claim result.net_movement == events.sum(event => event.change())
  claim result.recount is not none or result.is_certain()
  claim result.drops_no_recount(events)
  claim if result.quantity is some(range) { balance.is_within_limits(range, events) }
  claim every ordering: List<Record> {
    if order.agrees_with(ordering, events) {
      differences.are_real(result.differences, ordering, events)
    }
  }

  quantity = balance.quantity(History.of(events))
  found = differences.find(events)
  Lot {
    place,
    quantity,
    net_movement: events.sum(event => event.change()),
    differences: found,
    recount: recounts.most_pressing(quantity, found, events),
  }
}

// Whether the two differ in nothing but whom their differences await.
spec fn Lot.differs_just_in_awaited(self, other: Lot) -> Bool {
  self == Lot { ..other, differences: @differences }
    and @differences.size == other.differences.size
    and every at, difference in @differences {
      difference == Difference { ..other.differences[at], awaited: difference.awaited }
    }
}

// The same report as one scanner's own, which may lack records, so that each difference says whom
// it awaits.
pub fn Report.made_by(take self, reporter: Reporter) -> Report {
  claim every lot in result.lots {
    every difference in lot.differences {
      difference.awaited
        == reporter.awaited(difference.counts, lot.place, result.newest, result.suspect_clocks)
    }
  }

  // Nothing else changes.
  claim result == Report { ..old self, lots: result.lots }
  claim result.lots.size == old @lots.size
    and every at, lot in old @lots { result.lots[at].differs_just_in_awaited(lot) }

  for edit lot in @lots {
    for edit difference in lot.differences {
      difference.awaited = reporter.awaited(difference.counts, lot.place, @newest, @suspect_clocks)
    }
  }

  self
}
