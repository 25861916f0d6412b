// A slow model, written from the spec, that tries every ordering. It calls none of the program.
import ./record { Boxes, Entry, Place, Record, Scanner, Stamp, Window }

fn entry_of(record: Record) -> read Entry {
  :entry(entry) = record.content else panic("the model is only given records that stand")
  entry
}

// Every order in which the records could have happened, with just one place's records kept.
pub fn orderings(records: [Record], place: Place) -> List<List<Record>> {
  all = orderings_from(0, records, suspect_clocks(records))
  all.map(ordering => ordering.filter(record => entry_of(record).place == place))
}

fn orderings_from(now: Int, left: [Record], suspects: [Scanner]) -> List<List<Record>> {
  if left.is_empty() { return [[]] }
  if left.any(record => is_timed(record, suspects) and entry_of(record).window.latest < now) {
    return []
  }

  var found = List<List<Record>>()
  for next in left {
    if left.any(other => is_after(next, other)) { continue }
    others = left.filter(other => other != next)
    then = if is_timed(next, suspects) { max(now, entry_of(next).window.earliest) } else { now }
    for rest in orderings_from(then, others, suspects) { found.push([next] + rest) }
  }

  found
}

// Whether the record is an ordinary one that had seen the other.
fn is_after(record: Record, other: Record) -> Bool {
  if entry_of(record).is_late { return false }
  other.stamp.seen[other.stamp.serial] < record.stamp.seen[other.stamp.serial]
}

fn is_timed(record: Record, suspects: [Scanner]) -> Bool { not suspects.has(record.stamp.scanner) }

// Both scanners, wherever an ordinary record is dated before one that it had seen.
pub fn suspect_clocks(records: [Record]) -> List<Scanner> {
  var suspects = Set<Scanner>()
  for record in records {
    for other in records {
      if is_after(record, other)
          and entry_of(record).window.latest < entry_of(other).window.earliest {
        suspects.extend([record.stamp.scanner, other.stamp.scanner])
      }
    }
  }

  suspects.keys().sorted()
}

// The record and the one it had seen with the most minutes from the first's end to the other's
// start.
pub fn worst_contradiction(records: [Record]) -> (Record, Record)? {
  var worst: (Record, Record)? = none, most = 0
  for record in in_record_order(records) {
    for other in in_record_order(records) {
      minutes = entry_of(other).window.earliest - entry_of(record).window.latest
      if is_after(record, other) and minutes > most {
        worst = (record, other)
        most = minutes
      }
    }
  }

  worst
}

// A journal has each device's records as they were entered, and the sort is stable.
fn in_record_order(records: [Record]) -> List<Record> {
  records.sorted_by(record => (record.stamp.scanner, record.stamp.serial))
}

// The stock on the books after these records, in this order.
pub fn stock_after(ordering: [Record]) -> Int? {
  var stock: Int? = none
  for record in ordering {
    boxes = Int(entry_of(record).boxes)
    stock = match entry_of(record).kind {
      :count => boxes
      :receive => stock.map(had => had + boxes)
      :withdraw => stock.map(had => had - boxes)
    }
  }

  stock
}

// How many more boxes the count `to` found than the count `from` and the movements since leave.
pub fn excess_in(ordering: [Record], from: Stamp, to: Stamp) -> Int {
  first = position(ordering, from)
  last = position(ordering, to)
  movements = ordering[first..last].filter(record => entry_of(record).kind is not :count)
  expected = stock_after([ordering[first]] + movements) else panic("`from` is a count")
  Int(entry_of(ordering[last]).boxes) - expected
}

pub fn position(ordering: [Record], stamp: Stamp) -> Int {
  ordering.find_where(record => record.stamp == stamp) else panic("every record is in an ordering")
}

// The counts, other than the first, that don't find just what the books say.
pub fn counts_that_differ(ordering: [Record]) -> List<Stamp> {
  var found = List<Stamp>()
  for at, record in ordering {
    books = stock_after(ordering[..at]) else continue
    if entry_of(record).kind is :count and books != entry_of(record).boxes {
      found.push(record.stamp)
    }
  }

  found
}

pub fn explains_every_count(ordering: [Record]) -> Bool { counts_that_differ(ordering).is_empty() }

// The most boxes that a series of gaps, each over before the next, can show to be off by this
// count. `sign` is 1 for surpluses and -1 for shortages.
pub fn most_off_by(count: Stamp, sign: Int, orderings: [List<Record>]) -> Int {
  var most = 0
  for earlier in orderings[0].filter(record => entry_of(record).kind is :count) {
    from = earlier.stamp
    if orderings.any(ordering => position(ordering, from) >= position(ordering, count)) { continue }
    certain = orderings.map(ordering => sign * excess_in(ordering, from, count)).min()
      else panic("some ordering is always allowed")
    most = max(most, most_off_by(from, sign, orderings) + max(certain, 0))
  }

  most
}

// Each scanner but the reporter that hasn't been heard from since all of these counts.
pub fn awaited(
  counts: [Stamp],
  reporter: Scanner,
  scanners: Size,
  records: [Record],
) -> List<Scanner> {
  all = orderings_from(0, records, suspect_clocks(records))
  var found = List<Scanner>()
  for scanner in 0..scanners {
    own = records.filter(record => record.stamp.scanner == scanner)
    is_heard = counts.all(count => own.any(record => {
      all.all(ordering => position(ordering, count) <= position(ordering, record.stamp))
    }))

    if scanner != reporter and not is_heard { found.push(scanner) }
  }

  found
}

// Whether some count follows all of these in every ordering, and isn't one of them entered again.
pub fn is_recounted(counts: [Stamp], orderings: [List<Record>]) -> Bool {
  made = orderings[0].filter(record => counts.has(record.stamp)).map(values_of)
  orderings[0].any(record => {
    entry_of(record).kind is :count
      and not made.has(values_of(record))
      and orderings.all(ordering => {
        counts.all(count => position(ordering, count) < position(ordering, record.stamp))
      })
  })
}

fn values_of(count: Record) -> (Scanner, Boxes, Window) {
  (count.stamp.scanner, entry_of(count).boxes, entry_of(count).window)
}
