// The records that one scanner holds. A record is only added after all that its maker had seen, so
// one number for each device says exactly what a journal holds.
import ./fleet { Fleet }
import ./record { Content, Id, Record, Serial, Stamp }
import ./rules { follows, saw }

pub type Journal {
  pub readonly fleet: Fleet,
  pub readonly records: List<Record>,        // in the order that they were added
  pub readonly positions: List<List<Size>>,  // where each device's records are in `records`
  first_voids: Map<Id, Size> = Map(),        // where each voided record's first void is
}
  claim is_index_of(@positions, @records)
  claim every serial, own in @positions { own.size == made_by(serial, @records) }
  claim are_first_voids_of(@first_voids, @records)

  // Each record bears the name of the device that made it.
  claim @positions.size == @fleet.scanners + @fleet.spares.size
  claim every record in @records {
    record.stamp.scanner == @fleet.scanner_of(record.stamp.serial)
  }

  // No record is here twice, and no two have the same device and number.
  claim every later, record in @records {
    every earlier in 0..later {
      @records[earlier].stamp.serial != record.stamp.serial
        or @records[earlier].stamp.number() != record.stamp.number()
    }
  }

  // All that a record had seen is here, and comes before it.
  claim every at, record in @records { has_all_seen(record.stamp, at, @positions) }

// Whether `positions` has just each device's records, in order, as they're numbered.
spec fn is_index_of(positions: [List<Size>], records: [Record]) -> Bool {
  (every at, record in records {
    record.stamp.seen.size == positions.size
      and positions[record.stamp.serial].get(record.stamp.number() - 1) == at
  })
    and every serial, own in positions {
      every index, at in own {
        at < records.size
          and records[at].stamp.serial == serial
          and records[at].stamp.number() == index + 1
          and every before in 0..index { own[before] < at }
      }
    }
}

spec fn are_first_voids_of(first_voids: Map<Id, Size>, records: [Record]) -> Bool {
  (every id, at in first_voids { at < records.size and records[at].content == :void(id) })
    and every at, record in records {
      if record.content is :void(id) { first_voids.get(id) is some(first) and first <= at }
    }
}

spec fn has_all_seen(stamp: Stamp, before: Int, positions: [List<Size>]) -> Bool {
  stamp.seen.size == positions.size and every serial, seen in stamp.seen {
    seen == 0 or (seen <= positions[serial].size and positions[serial][seen - 1] < before)
  }
}

spec fn made_by(serial: Int, records: [Record]) -> Int {
  records.count(record => record.stamp.serial == serial)
}

pub fn Journal.new(fleet: Fleet) -> Journal {
  claim result.records.is_empty() and result.fleet == fleet

  Journal { fleet, records: [], positions: List.filled(fleet.size(), List<Size>()) }
}

// How many of each device's records are here.
pub fn Journal.held(self) -> List<Size> { @positions.map(own => own.size) }

// Whether the record is an entry, and no void that's here cancels it.
pub fn Journal.stands(self, record: Record) -> Bool {
  claim result == rules.stands(record, @records)

  record.content is :entry(_) and not @first_voids.has(record.stamp.id())
}

// Whether the record is its device's next one, and all that it had seen is here.
fn Journal.is_ready_for(self, stamp: Stamp) -> Bool {
  claim result
    == (stamp.seen.size == @positions.size
      and stamp.scanner == @fleet.scanner_of(stamp.serial)
      and stamp.number() == made_by(stamp.serial, @records) + 1
      and every serial, seen in stamp.seen { seen <= made_by(serial, @records) })

  stamp.seen.size == @positions.size
    and stamp.scanner == @fleet.scanner_of(stamp.serial)
    and stamp.seen[stamp.serial] == @positions[stamp.serial].size
    and every serial, seen in stamp.seen { seen <= @positions[serial].size }
}

// Ignores a record that's here already, or that has come too early and will have to be sent again.
pub fn Journal.merge(edit self, record: Record) {
  claim @records
    == if old @is_ready_for(record.stamp) { old @records + [record] } else { old @records }

  if not @is_ready_for(record.stamp) { return }
  @positions[record.stamp.serial].push(@records.size)
  if record.content is :void(id) and not @first_voids.has(id) { @first_voids[id] = @records.size }
  @records.push(record)
}

// Adds a new record, which has seen everything that's here.
pub fn Journal.enter(edit self, serial: Serial, take content: Content) {
  spec next = Stamp { scanner: old @fleet.scanner_of(serial), serial, seen: old @held() }
  claim @records == old @records + [Record { stamp: next, content }]
  claim every earlier in old @records { saw(@records[@records.size - 1].stamp, earlier.stamp) }

  stamp = Stamp { scanner: @fleet.scanner_of(serial), serial, seen: @held() }
  @merge(Record { stamp, content })
}

// Keeps just the first `size` records.
pub fn Journal.truncate(edit self, size: Size) {
  require size <= @records.size
  claim @records == (old @records)[..size]

  while @records.size > size {
    last = @records.remove(@records.size - 1)
    _ = @positions[last.stamp.serial].pop()
    if last.content is :void(id) and @first_voids.get(id) == @records.size {
      _ = @first_voids.swap_remove(id)
    }
  }
}

// The positions of some records that the one at `position` had seen. Any other that it had seen was
// also seen by an ordinary one of these.
pub fn Journal.last_seen_by(self, position: Size) -> List<Size> {
  require position < @records.size
  claim every at in result {
    at < position and saw(@records[position].stamp, @records[at].stamp)
  }

  claim every earlier, record in @records {
    if saw(@records[position].stamp, record.stamp) {
      any at in result { at == earlier or follows(@records[at], record) }
    }
  }

  stamp = @records[position].stamp
  made_before = @positions[stamp.serial][..stamp.seen[stamp.serial]]
  previous = made_before.last_where(at => not @records[at].is_late())
  var found = List<Size>()
  for serial, seen in stamp.seen {
    invariant if previous is some(at) and stamp.serial < serial { found.has(at) }
    invariant every earlier, record in @records {
      if record.stamp.serial < serial and saw(stamp, record.stamp) {
        (previous is some(own) and follows(@records[own], record))
          or any at in found { at == earlier or follows(@records[at], record) }
      }
    }

    // Without this, a long run of late records would be listed for each record that had seen it.
    known = if previous is some(at) { min(@records[at].stamp.seen[serial], seen) } else { 0 }
    news = @positions[serial][known..seen]
    start = news.find_last_where(at => not @records[at].is_late()) else 0
    found.extend(news[start..])
  }

  found
}

// The positions of the first `limit` records that another journal lacks, in an order it can merge.
pub fn Journal.missing_from(self, held: [Size], limit: Size) -> List<Size> {
  var found = List<Size>()
  for serial, own in @positions {
    if held[serial] < own.size { found.extend(own[held[serial]..].first_items(limit)) }
  }

  found.sort()
  found.truncate(limit)
  found
}
