// The records that one scanner holds. A record is only added after all that its maker had seen, so
// one number for each scanner says exactly what a journal holds.
import ./record { Entry, Id, Record, Scanner, Stamp }
import ./rules { follows, saw }

pub type Journal {
  pub readonly records: List<Record>,        // in the order that they were added
  pub readonly positions: List<List<Size>>,  // where each scanner's records are in `records`
}
  claim is_index_of(@positions, @records)
  claim every scanner, own in @positions { own.size == made_by(scanner, @records) }

  // No record is here twice, and no two have the same scanner and number.
  claim every later, record in @records {
    every earlier in 0..later {
      @records[earlier].stamp.scanner != record.stamp.scanner
        or @records[earlier].stamp.number() != record.stamp.number()
    }
  }

  // All that a record had seen is here, and comes before it.
  claim every at, record in @records { has_all_seen(record.stamp, at, @positions) }

// Whether `positions` has just each scanner's records, in order, as they're numbered.
spec fn is_index_of(positions: [List<Size>], records: [Record]) -> Bool {
  (every at, record in records {
    record.stamp.seen.size == positions.size
      and positions[record.stamp.scanner].get(record.stamp.number() - 1) == at
  })
    and every scanner, own in positions {
      every index, at in own {
        at < records.size
          and records[at].stamp.scanner == scanner
          and records[at].stamp.number() == index + 1
          and every before in 0..index { own[before] < at }
      }
    }
}

spec fn has_all_seen(stamp: Stamp, before: Int, positions: [List<Size>]) -> Bool {
  stamp.seen.size == positions.size and every scanner, seen in stamp.seen {
    seen == 0 or (seen <= positions[scanner].size and positions[scanner][seen - 1] < before)
  }
}

spec fn made_by(scanner: Int, records: [Record]) -> Int {
  records.count(record => record.stamp.scanner == scanner)
}

pub fn Journal.new(scanners: Size) -> Journal {
  claim result.records.is_empty() and result.positions.size == scanners

  Journal { records: [], positions: List.filled(scanners, List<Size>()) }
}

// How many of each scanner's records are here.
pub fn Journal.held(self) -> List<Size> { @positions.map(own => own.size) }

// Whether the record is its scanner's next one, and all that it had seen is here.
fn Journal.is_ready_for(self, stamp: Stamp) -> Bool {
  claim result
    == (stamp.seen.size == @positions.size
      and stamp.number() == made_by(stamp.scanner, @records) + 1
      and every scanner, seen in stamp.seen { seen <= made_by(scanner, @records) })

  stamp.seen.size == @positions.size
    and stamp.seen[stamp.scanner] == @positions[stamp.scanner].size
    and every scanner, seen in stamp.seen { seen <= @positions[scanner].size }
}

// Ignores a record that's here already, or that has come too early and will have to be sent again.
pub fn Journal.merge(edit self, record: Record) {
  claim @records
    == if old @is_ready_for(record.stamp) { old @records + [record] } else { old @records }

  if not @is_ready_for(record.stamp) { return }
  @positions[record.stamp.scanner].push(@records.size)
  @records.push(record)
}

// Adds a new record, which has seen everything that's here.
pub fn Journal.enter(edit self, scanner: Scanner, entry: Entry, voids: Id? = none) {
  claim @records
    == old @records + [Record { stamp: Stamp { scanner, seen: old @held() }, entry, voids }]
  claim every earlier in old @records { saw(@records[@records.size - 1].stamp, earlier.stamp) }

  @merge(Record { stamp: Stamp { scanner, seen: @held() }, entry, voids })
}

// Keeps just the first `size` records.
pub fn Journal.truncate(edit self, size: Size) {
  require size <= @records.size
  claim @records == (old @records)[..size]

  while @records.size > size {
    last = @records.remove(@records.size - 1)
    _ = @positions[last.stamp.scanner].pop()
  }
}

// The positions of some records that the one at `position` had seen. Any other that it had seen was
// also seen by an ordinary one of these.
pub fn Journal.last_seen_by(self, position: Size) -> List<Size> {
  require position < @records.size
  claim every at in result {
    at < position and saw(@records[position].stamp, @records[at].stamp)
  }

  claim every earlier, record in @records {
    if saw(@records[position].stamp, record.stamp) {
      any at in result { at == earlier or follows(@records[at], record) }
    }
  }

  stamp = @records[position].stamp
  made_before = @positions[stamp.scanner][..stamp.seen[stamp.scanner]]
  previous = made_before.last_where(at => not @records[at].entry.is_late)
  var found = List<Size>()
  for scanner, seen in stamp.seen {
    invariant if previous is some(at) and stamp.scanner < scanner { found.has(at) }
    invariant every earlier, record in @records {
      if record.stamp.scanner < scanner and saw(stamp, record.stamp) {
        (previous is some(own) and follows(@records[own], record))
          or any at in found { at == earlier or follows(@records[at], record) }
      }
    }

    // Without this, a long run of late records would be listed for each record that had seen it.
    known = if previous is some(at) { min(@records[at].stamp.seen[scanner], seen) } else { 0 }
    news = @positions[scanner][known..seen]
    start = news.find_last_where(at => not @records[at].entry.is_late) else 0
    found.extend(news[start..])
  }

  found
}

// The positions of the first `limit` records that another journal lacks, in an order it can merge.
pub fn Journal.missing_from(self, held: [Size], limit: Size) -> List<Size> {
  var found = List<Size>()
  for scanner, own in @positions {
    if held[scanner] < own.size { found.extend(own[held[scanner]..].first_items(limit)) }
  }

  found.sort()
  found.truncate(limit)
  found
}
