// Carries what's proved of a place's events over to the records that they were made from.
part of report

proof fn same_members(events: [Event], place: Place, records: [Record]) {
  require order.are_all_of(events, place, records)
  claim every event in events { rules.made_at(place, records).has(event.record(place)) }
  claim every record in rules.made_at(place, records) {
    any event in events { event.record(place) == record }
  }
}

proof fn net_is_sum(rank: Int, ordering: [Record], events: [Event], place: Place) {
  claim balance.net_after(rank, ranks_in(ordering, events), events)
    == rules.net_after(rank, ordering, events.map(event => event.record(place)))
}

proof fn same_net(rank: Int, ordering: [Record], events: [Event], place: Place, records: [Record]) {
  require order.are_all_of(events, place, records)
  claim balance.net_after(rank, ranks_in(ordering, events), events)
    == rules.net_after(rank, ordering, rules.made_at(place, records))

  net_is_sum(rank, ordering, events, place)
}

proof fn same_movement(events: [Event], place: Place, records: [Record]) {
  require order.are_all_of(events, place, records)
  claim events.sum(event => event.change()) == rules.made_at(place, records).sum(rules.change)

  permutation_sum(
    events.map(event => event.record(place)),
    rules.made_at(place, records),
    rules.change,
  )
}

proof fn quantity_covers(lot: Lot, ordering: List<Record>, events: [Event], records: [Record]) {
  require order.are_all_of(events, lot.place, records), order.agrees_with(ordering, events)
  require events.size <= 1 << 48, ordering.size <= 1 << 48
  require balance.covers(lot.quantity, events)
  claim rules.covers(lot.quantity, ordering, rules.made_at(lot.place, records))

  ranks = ranks_in(ordering, events)
  own = rules.made_at(lot.place, records)
  same_members(events, lot.place, records)
  prove every last, count in events {
    if rules.is_last_count(count.record(lot.place), ordering, own) {
      lot.quantity is some(span)
        and span.low <= rules.stock_from(count.record(lot.place), ordering, own) <= span.high
    }
  } by {
    prove balance.is_last_count(last, ranks, events)
    same_net(ranks[last], ordering, events, lot.place, records)
  }
}

proof fn differences_are_true(lot: Lot, ordering: [Record], events: [Event], records: [Record]) {
  require order.are_all_of(events, lot.place, records)
  require differences.are_real(lot.differences, ordering, events)
  claim every found in lot.differences { is_true(found, lot.place, ordering, records) }

  same_members(events, lot.place, records)
  prove every found in lot.differences {
    if found.finding is :gap(_, _) { is_true(found, lot.place, ordering, records) }
  } by {
    balance.net_is_between(found.start(ordering), found.end(ordering), ordering, events)
    same_net(found.start(ordering), ordering, events, lot.place, records)
  }
}

proof fn quantity_is_limited(lot: Lot, events: [Event], records: [Record], ignored: [Scanner]) {
  require order.are_all_of(events, lot.place, records),
    order.show_known_order(events, lot.place, records, ignored)
  require any ordering: List<Record> { order.agrees_with(ordering, events) }
  require if lot.quantity is some(range) { balance.is_within_limits(range, events) }
  claim lot.is_within_limits(records, ignored)

  same_members(events, lot.place, records)

  // Since some ordering is allowed, nothing that's known to follow a count also precedes it.
  prove every first in events {
    every second in events { not (first.precedes(second) and second.precedes(first)) }
  }

  prove every count in events {
    if balance.may_be_baseline(count, events) {
      record = count.record(lot.place)
      rules.may_be_baseline(record, lot.place, records, ignored)
        and balance.floor(count, events) >= rules.limit(record, lot.place, :low, records, ignored)
        and balance.ceiling(count, events)
          <= rules.limit(record, lot.place, :high, records, ignored)
    }
  } by {
    limits_are_no_wider(count, events, lot.place, records, ignored)
  }
}

proof fn limits_are_no_wider(
  count: Event,
  events: [Event],
  place: Place,
  records: [Record],
  ignored: [Scanner],
) {
  require order.are_all_of(events, place, records),
    order.show_known_order(events, place, records, ignored)
  require events.has(count),
    every event in events { not (event.precedes(count) and count.precedes(event)) }
  claim balance.floor(count, events)
    >= rules.limit(count.record(place), place, :low, records, ignored)
  claim balance.ceiling(count, events)
    <= rules.limit(count.record(place), place, :high, records, ignored)

  baseline = count.record(place)
  sum_le(
    events,
    event => rules.on_top(event.record(place), baseline, :low, records, ignored),
    event => balance.least_on_top(event, count),
  )
  sum_le(
    events,
    event => balance.most_on_top(event, count),
    event => rules.on_top(event.record(place), baseline, :high, records, ignored),
  )
  made = events.map(event => event.record(place))
  own = rules.made_at(place, records)
  permutation_sum(made, own, record => rules.on_top(record, baseline, :low, records, ignored))
  permutation_sum(made, own, record => rules.on_top(record, baseline, :high, records, ignored))
}

// Whether the ordering has each gap over before those of the newest events that are said to follow
// it.
spec fn Lot.agrees_across(self, ordering: [Record], newest: [List<Event>]) -> Bool {
  every difference in @differences {
    if difference.finding is :gap(_, _) { order.agrees_across(ordering, difference.counts, newest) }
  }
}

proof fn gaps_agree_across(lot: Lot, ordering: [Record], events: [Event], newest: [List<Event>]) {
  require differences.are_real(lot.differences, ordering, events)
  require order.agrees_across(ordering, events, newest)
  claim lot.agrees_across(ordering, newest)
}

proof fn keeps_order_of_part(
  ordering: [Record],
  held: [Record],
  lacking: [Record],
  ignored: [Scanner],
) {
  require rules.keeps_order(ordering, held + lacking, [])
  claim rules.keeps_order(ordering, held, ignored)
}

// A record that's in turn comes after those of its scanner's that are held, and one of those is no
// earlier than the count.
proof fn comes_later(
  record: Record,
  count: Event,
  newest: [List<Event>],
  ordering: [Record],
  held: [Record],
  lacking: [Record],
) {
  require any other in held { other.stamp == count.stamp }
  require order.are_by_scanner(newest, held), record.stamp.scanner < newest.size
  require rules.keeps_order(ordering, held + lacking, [])
  require lacking.has(record), not rules.is_late(record), rules.is_in_turn(record, held)
  require record.stamp.scanner == count.stamp.scanner or any event in newest[record.stamp.scanner] {
    rules.rank(count.stamp, ordering) < rules.rank(event.stamp, ordering)
  }

  claim rules.rank(count.stamp, ordering) < rules.rank(record.stamp, ordering)
}

// Whether the record moves none of the place's boxes between the gap's two counts.
spec fn is_outside(record: Record, gap: Difference, place: Place, ordering: [Record]) -> Bool {
  not rules.is_at(record, place)
    or rules.is_count(record)
    or rules.rank(record.stamp, ordering) < gap.start(ordering)
    or gap.end(ordering) < rules.rank(record.stamp, ordering)
}

proof fn stays_true(
  gap: Difference,
  place: Place,
  ordering: [Record],
  held: [Record],
  lacking: [Record],
) {
  require gap.finding is :gap(_, _), is_true(gap, place, ordering, held)
  require every record in lacking { is_outside(record, gap, place, ordering) }
  claim is_true(gap, place, ordering, held + lacking)

  own = rules.made_at(place, lacking)
  prove rules.net_after(gap.start(ordering), ordering, own)
    == rules.net_after(gap.end(ordering), ordering, own)
}

proof fn unawaited_is_outside(
  record: Record,
  gap: Difference,
  place: Place,
  report: Report,
  reporter: Reporter,
  ordering: [Record],
  held: [Record],
  lacking: [Record],
) {
  require lacking.has(record), rules.could_lack(reporter, lacking, held, report.newest.size)
  require rules.keeps_order(ordering, held + lacking, [])
  require gap.finding is :gap(_, _), is_true(gap, place, ordering, held)
  require order.are_by_scanner(report.newest, held),
    order.agrees_across(ordering, gap.counts, report.newest)
  require reporter.awaited(gap.counts, place, report.newest, report.suspect_clocks).is_empty()
  claim is_outside(record, gap, place, ordering)

  (first, second) = (gap.counts[0], gap.counts[1])
  prove held.has(first.record(place)) and held.has(second.record(place))
  maker = record.stamp.scanner
  if rules.is_in_turn(record, held)
      and awaiting.is_heard_since(second, maker, report.newest[maker]) {
    comes_later(record, second, report.newest, ordering, held, lacking)
  } else if rules.is_at(record, place) and not rules.is_count(record) {
    prove rules.is_dated_before(record, first.record(place), [])
      or rules.is_dated_before(second.record(place), record, [])
  }
}

proof fn awaiting_nobody_is_final(
  report: Report,
  reporter: Reporter,
  ordering: [Record],
  held: [Record],
  lacking: [Record],
) {
  require rules.could_lack(reporter, lacking, held, report.newest.size)
  require rules.keeps_order(ordering, held + lacking, [])
  require order.are_by_scanner(report.newest, held)
  require every lot in report.lots {
    lot.holds_in(ordering, held) and lot.agrees_across(ordering, report.newest)
  }

  claim report.is_final(reporter, ordering, held + lacking)

  prove every lot in report.lots {
    every gap in lot.differences {
      if gap.finding is :gap(_, _)
          and reporter.awaited(gap.counts, lot.place, report.newest, report.suspect_clocks)
            .is_empty() {
        is_true(gap, lot.place, ordering, held + lacking)
      }
    }
  } by {
    prove every record in lacking { is_outside(record, gap, lot.place, ordering) } by {
      unawaited_is_outside(record, gap, lot.place, report, reporter, ordering, held, lacking)
    }

    stays_true(gap, lot.place, ordering, held, lacking)
  }
}
