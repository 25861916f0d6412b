// The terms that SPEC.md's rules are stated in, for the claims on a report. They speak only of
// records, and call none of the code that they judge.
import ./awaiting { Reporter }
import ./record { Place, Record, Scanner, Stamp }
import ./selection { Span }

pub spec fn is_void(record: Record) -> Bool { record.content is :void(_) }

pub spec fn has_no_voids(records: [Record]) -> Bool {
  every record in records { not is_void(record) }
}

pub spec fn is_late(record: Record) -> Bool { record.content is :entry(entry) and entry.is_late }

pub spec fn is_count(record: Record) -> Bool {
  record.content is :entry(entry) and entry.kind is :count
}

pub spec fn is_at(record: Record, place: Place) -> Bool {
  record.content is :entry(entry) and entry.place == place
}

spec fn boxes(record: Record) -> Int {
  if record.content is :entry(entry) { entry.boxes } else { 0 }
}

pub spec fn saw(later: Stamp, earlier: Stamp) -> Bool {
  earlier.serial < later.seen.size and earlier.seen[earlier.serial] < later.seen[earlier.serial]
}

// What a late record had seen says nothing about its order.
pub spec fn follows(later: Record, earlier: Record) -> Bool {
  not is_late(later) and saw(later.stamp, earlier.stamp)
}

// `ignored` are the scanners whose times count for nothing.
pub spec fn is_dated_before(first: Record, second: Record, ignored: [Scanner]) -> Bool {
  not ignored.has(first.stamp.scanner)
    and not ignored.has(second.stamp.scanner)
    and first.content is :entry(earlier)
    and second.content is :entry(later)
    and earlier.window.latest < later.window.earliest
}

// Either the second follows the first, or a pair of dates on any shelves lies between them.
pub spec fn is_known_before(
  first: Record,
  second: Record,
  records: [Record],
  ignored: [Scanner],
) -> Bool {
  follows(second, first) or any earlier in records {
    (earlier.stamp == first.stamp or follows(earlier, first)) and any later in records {
      is_dated_before(earlier, later, ignored)
        and (second.stamp == later.stamp or follows(second, later))
    }
  }
}

// Whether the records could have been made at these times.
pub spec fn could_be_times(times: [Int], records: [Record], ignored: [Scanner]) -> Bool {
  times.size == records.size and every at, record in records {
    record.content is :entry(entry)
      and (ignored.has(record.stamp.scanner)
        or entry.window.earliest <= times[at] <= entry.window.latest)
      and every earlier, other in records {
        if follows(record, other) { times[earlier] <= times[at] }
      }
  }
}

// An ordering lists the records in the order that they may have happened.
pub spec fn rank(stamp: Stamp, ordering: [Record]) -> Int {
  claim 0 <= result <= ordering.size

  ordering.find_where(record => record.stamp == stamp) else ordering.size
}

pub spec fn is_allowed(ordering: [Record], records: [Record], ignored: [Scanner]) -> Bool {
  is_permutation(ordering, records) and keeps_order(ordering, records, ignored)
}

// Each record has to come after all that it follows, and all that's dated before it, on any shelf.
// The ordering may have other records too.
pub spec fn keeps_order(ordering: [Record], records: [Record], ignored: [Scanner]) -> Bool {
  every first in records {
    every second in records {
      if follows(second, first) or is_dated_before(first, second, ignored) {
        rank(first.stamp, ordering) < rank(second.stamp, ordering)
      }
    }
  }
}

pub spec fn is_ordinary_movement(record: Record) -> Bool {
  record.content is :entry(entry) and not entry.is_late and entry.kind is :receive | :withdraw
}

// Whether these are ordinary records that the reporter could be lacking. It may lack any count, and
// any movement that's overdue. Apart from those, it holds all of its own records, and a scanner's
// records arrive in order.
pub spec fn could_lack(
  reporter: Reporter,
  lacking: [Record],
  held: [Record],
  scanners: Size,
) -> Bool {
  every record in lacking {
    not is_void(record)
      and not is_late(record)
      and record.stamp.scanner < scanners
      and (is_count(record)
        or reporter.was_told_of(record, held)
        or (record.stamp.scanner != reporter.scanner and is_in_turn(record, held)))
  }
}

// Whether the record had seen each of its scanner's that's held.
pub spec fn is_in_turn(record: Record, held: [Record]) -> Bool {
  every other in held {
    other.stamp.scanner != record.stamp.scanner or saw(record.stamp, other.stamp)
  }
}

pub spec fn cancels(void: Record, record: Record) -> Bool {
  void.content is :void(id)
    and id.scanner == record.stamp.scanner
    and id.serial == record.stamp.serial
    and id.number == record.stamp.seen[record.stamp.serial] + 1
}

pub spec fn is_voided(record: Record, held: [Record]) -> Bool {
  any void in held { cancels(void, record) }
}

pub spec fn stands(record: Record, held: [Record]) -> Bool {
  not is_void(record) and not is_voided(record, held)
}

// Whether one count could be just the other, entered again.
pub spec fn is_repeat(count: Record, other: Record) -> Bool {
  count.stamp.scanner == other.stamp.scanner
    and count.content is :entry(again)
    and other.content is :entry(first)
    and again.boxes == first.boxes
    and again.window == first.window
}

// Whether the two lists differ just in how their records are numbered.
pub spec fn are_alike(records: [Record], others: [Record]) -> Bool {
  records.size == others.size and every a, record in records {
    record.content == others[a].content
      and record.stamp.scanner == others[a].stamp.scanner
      and record.stamp.serial == others[a].stamp.serial
      and every b, seen in records {
        saw(record.stamp, seen.stamp) == saw(others[a].stamp, others[b].stamp)
      }
  }
}

// The functions below take these as `own`.
pub spec fn made_at(place: Place, records: [Record]) -> [Record] {
  records.filter(record => is_at(record, place))
}

pub spec fn change(record: Record) -> Int {
  :entry(entry) = record.content else return 0
  match entry.kind {
    :count => 0
    :receive => entry.boxes
    :withdraw => 0 - entry.boxes
  }
}

// What the movements that come after a rank add to the stock.
pub spec fn net_after(start: Int, ordering: [Record], own: [Record]) -> Int {
  own.sum(record => if rank(record.stamp, ordering) > start { change(record) } else { 0 })
}

// The stock at the end, going by this count and the movements after it.
pub spec fn stock_from(count: Record, ordering: [Record], own: [Record]) -> Int {
  boxes(count) + net_after(rank(count.stamp, ordering), ordering, own)
}

pub spec fn is_last_count(count: Record, ordering: [Record], own: [Record]) -> Bool {
  is_count(count) and every other in own {
    not is_count(other) or rank(other.stamp, ordering) <= rank(count.stamp, ordering)
  }
}

// Whether the quantity includes the stock that this ordering leaves.
pub spec fn covers(quantity: Span?, ordering: [Record], own: [Record]) -> Bool {
  every count in own {
    if is_last_count(count, ordering, own) {
      quantity is some(span) and span.low <= stock_from(count, ordering, own) <= span.high
    }
  }
}

// What the second count found, less what the first and the movements between them leave.
pub spec fn excess(first: Record, second: Record, ordering: [Record], own: [Record]) -> Int {
  (start, end) = (rank(first.stamp, ordering), rank(second.stamp, ordering))
  moved = net_after(start, ordering, own) - net_after(end, ordering, own)
  boxes(second) - (boxes(first) + moved)
}

// Whether this is a count that no other of its place is known to follow.
pub spec fn may_be_baseline(
  count: Record,
  place: Place,
  records: [Record],
  ignored: [Scanner],
) -> Bool {
  is_count(count) and every other in made_at(place, records) {
    not (is_count(other) and is_known_before(count, other, records, ignored))
  }
}

pub type End = low | high

// What a movement may add on top of a count, at one end of a range.
pub spec fn on_top(
  movement: Record,
  count: Record,
  end: End,
  records: [Record],
  ignored: [Scanner],
) -> Int {
  if is_known_before(movement, count, records, ignored) { return 0 }
  if is_known_before(count, movement, records, ignored) { return change(movement) }
  if end is :low { min(change(movement), 0) } else { max(change(movement), 0) }
}

pub spec fn limit(
  count: Record,
  place: Place,
  end: End,
  records: [Record],
  ignored: [Scanner],
) -> Int {
  own = made_at(place, records)
  boxes(count) + own.sum(movement => on_top(movement, count, end, records, ignored))
}

// Whether each end of the range is within the limit of a count that may be the last.
pub spec fn is_within_limits(
  range: Span,
  place: Place,
  records: [Record],
  ignored: [Scanner],
) -> Bool {
  baselines =
    made_at(place, records).filter(count => may_be_baseline(count, place, records, ignored))
  (any count in baselines { range.low >= limit(count, place, :low, records, ignored) })
    and (any count in baselines { range.high <= limit(count, place, :high, records, ignored) })
}
