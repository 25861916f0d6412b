// What staff have put right by late records and voids, and which records that leaves standing.
part proofs/corrections

import ./journal { Journal }
import ./record { Content, Entry, Id, Record, Scanner, Stamp }
import ./rules { cancels, is_voided, stands }

// The record that a void cancels: the newest of the maker's with this entry that isn't voided yet.
pub fn to_void(maker: Scanner, entry: Entry, journal: Journal) -> Id? {
  // It never cancels a record that the void's line doesn't give, or one that no longer stands.
  claim if result is some(id) {
    id.scanner == maker and any record in journal.records {
      record.stamp.id() == id
        and record.content == :entry(entry)
        and stands(record, journal.records)
    }
  }

  // It never passes over a match that still stands.
  claim every record in journal.records {
    if record.stamp.scanner == maker
        and record.content == :entry(entry)
        and stands(record, journal.records) {
      result is some(id) and id >= record.stamp.id()
    }
  }

  wanted = Content.entry(entry)
  var newest: Id? = none, start = 0
  for at, record in reverse journal.records {
    // A newer match that stands is still ahead, and no further back than `start`.
    invariant every position, other in journal.records {
      if other.stamp.scanner == maker
          and other.content == :entry(entry)
          and stands(other, journal.records) {
        start <= position < at or (newest is some(id) and id >= other.stamp.id())
      }
    }

    if at < start { break }
    if record.content != wanted or record.stamp.scanner != maker { continue }
    if not journal.stands(record) or (newest is some(id) and id >= record.stamp.id()) { continue }
    newest = record.stamp.id()
    start = first_by_spares(record.stamp, journal)
  }

  newest
}

// Where the records of the spares that came after this one's device begin, or else the journal's
// end. They're newer than it is, even if they arrived first.
fn first_by_spares(stamp: Stamp, journal: Journal) -> Size {
  claim every at, record in journal.records {
    if record.stamp.scanner == stamp.scanner and record.stamp.serial > stamp.serial { result <= at }
  }

  var first = journal.records.size
  for serial, own in journal.positions {
    invariant every done in 0..serial {
      if done > stamp.serial and journal.fleet.scanner_of(done) == stamp.scanner {
        every at in journal.positions[done] { first <= at }
      }
    }

    is_later = serial > stamp.serial and journal.fleet.scanner_of(serial) == stamp.scanner
    if is_later and own.first() is some(at) { first = min(first, at) }
  }

  first
}

// `voiders` are in the order of the list of scanners.
pub data Correction { record: Record, voiders: List<Scanner> }

// Whether a late or voided record has a row, which names just the scanners that voided it.
pub spec fn is_disclosed(record: Record, rows: [Correction], records: [Record]) -> Bool {
  needs_row = record.content is :entry(entry) and (entry.is_late or is_voided(record, records))
  not needs_row or any row in rows {
    row.record == record and are_voiders_of(row.voiders, record, records)
  }
}

spec fn are_voiders_of(voiders: [Scanner], record: Record, records: [Record]) -> Bool {
  (every void in records { voiders.has(void.stamp.scanner) or not cancels(void, record) })
    and every voider in voiders {
      any void in records { void.stamp.scanner == voider and cancels(void, record) }
    }
}

// The late and the voided records, in record order.
pub fn list(records: [Record]) -> List<Correction> {
  claim every record in records { is_disclosed(record, result, records) }

  voided = voiders_by_id(records)
  var found = List<Correction>()
  for at, record in records {
    invariant every done in records[..at] { is_disclosed(done, found, records) }

    id = record.stamp.id()
    if record.content is :entry(entry) and (entry.is_late or voided.has(id)) {
      voiders = voided.get(id)?.sorted() else []
      found.push(Correction { record, voiders })
    }
  }

  found.sort_by(correction => correction.record.stamp.id())
  found
}

// A scanner is listed once, even if a spare voided the same record as the one that it replaced.
fn voiders_by_id(records: [Record]) -> Map<Id, List<Scanner>> {
  claim every void in records {
    if void.content is :void(id) { result.get(id) is some(own) and own.has(void.stamp.scanner) }
  }

  claim every id, own in result {
    own.size > 0 and every voider in own {
      any void in records { void.content == :void(id) and void.stamp.scanner == voider }
    }
  }

  var voiders = Map<Id, List<Scanner>>()
  for record in records {
    if record.content is :void(id) {
      voiders.get_or_insert(id, []).push_unique(record.stamp.scanner)
    }
  }

  voiders
}

// Whether `left` has just the records that stand, each having seen just the same ones of them.
pub spec fn is_left_of(left: Journal, journal: Journal) -> Bool {
  rules.are_alike(left.records, journal.records.filter(record => stands(record, journal.records)))
}

// The journal that there would be if no void, and no record that one cancels, had been made. The
// rest are numbered afresh, since how many records each had seen breaks ties in a report.
pub fn without_voided(journal: Journal) -> Journal {
  claim is_left_of(result, journal)

  var left = Journal(journal.fleet)

  // How many of a device's first n records are left, for each n so far.
  var kept = List.filled(journal.positions.size, List.filled(1, Size(0)))
  for at, record in journal.records {
    invariant covers_first(at, kept, journal)
    invariant ends_with_held(kept, left)
    invariant is_renumbered(
      left.records,
      journal.records[..at].filter(done => stands(done, journal.records)),
      kept,
    )

    maker = record.stamp.serial
    if journal.stands(record) {
      seen = List.filled_by(kept.size, serial => kept[serial][record.stamp.seen[serial]])
      left.merge(Record {
        stamp: Stamp { scanner: record.stamp.scanner, serial: maker, seen },
        content: record.content,
      })
    }

    kept[maker].push(left.positions[maker].size)
  }

  proof renumbered_are_alike(
    left.records,
    journal.records.filter(done => stands(done, journal.records)),
    kept,
  )
  left
}
