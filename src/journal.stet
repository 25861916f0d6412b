// The records that one scanner holds. A record is only added after all that its maker had seen, so
// one number for each scanner says exactly what a journal holds.
import ./record { Entry, Record, Scanner, Stamp }

pub type Journal {
  pub readonly records: List<Record>,  // in the order that they were added
  positions: List<List<Size>>,         // where each scanner's records are in `records`
}

pub fn Journal.new(scanners: Size) -> Journal {
  claim result.records.is_empty()

  Journal { records: [], positions: List.filled(scanners, List<Size>()) }
}

// How many of each scanner's records are here.
pub fn Journal.held(self) -> List<Size> { @positions.map(own => own.size) }

// Whether the record is its scanner's next one, and all that it had seen is here.
fn Journal.is_ready_for(self, stamp: Stamp) -> Bool {
  stamp.seen.size == @positions.size
    and stamp.seen[stamp.scanner] == @positions[stamp.scanner].size
    and every scanner, seen in stamp.seen { seen <= @positions[scanner].size }
}

// Ignores a record that's here already, or that has come too early and will have to be sent again.
pub fn Journal.merge(edit self, record: Record) {
  claim @records
    == if old @is_ready_for(record.stamp) { old @records + [record] } else { old @records }

  if not @is_ready_for(record.stamp) { return }
  @positions[record.stamp.scanner].push(@records.size)
  @records.push(record)
}

// Adds a new record, which has seen everything that's here.
pub fn Journal.enter(edit self, scanner: Scanner, entry: Entry) {
  claim @records == old @records + [Record { stamp: Stamp { scanner, seen: old @held() }, entry }]

  @merge(Record { stamp: Stamp { scanner, seen: @held() }, entry })
}

// Keeps just the first `size` records.
pub fn Journal.truncate(edit self, size: Size) {
  require size <= @records.size
  claim @records == (old @records)[..size]

  while @records.size > size {
    last = @records.remove(@records.size - 1)
    _ = @positions[last.stamp.scanner].pop()
  }
}

// The positions of the newest record of each scanner that the record at `position` had seen.
pub fn Journal.last_seen_by(self, position: Size) -> List<Size> {
  var found = List<Size>()
  for scanner, seen in @records[position].stamp.seen {
    if seen > 0 { found.push(@positions[scanner][seen - 1]) }
  }

  found
}

// The positions of the first `limit` records that another journal lacks, in an order it can merge.
pub fn Journal.missing_from(self, held: [Size], limit: Size) -> List<Size> {
  var found = List<Size>()
  for scanner, own in @positions {
    if held[scanner] < own.size { found.extend(own[held[scanner]..].first_items(limit)) }
  }

  found.sort()
  found.truncate(limit)
  found
}
