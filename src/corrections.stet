// What staff have put right by late records and voids, and which records that leaves standing.
import ./journal { Journal }
import ./record { Entry, Id, Record, Scanner, Stamp }

// The record that a void cancels: the newest of the maker's with this entry that isn't voided yet.
pub fn to_void(maker: Scanner, entry: Entry, journal: Journal) -> Id? {
  // A void comes after the record that it cancels, and has the same entry.
  var voided = Set<Id>()
  for record in reverse journal.records {
    if record.entry != entry { continue }
    if record.voids is some(id) {
      voided.add(id)
    } else if record.stamp.scanner == maker and not voided.has(record.stamp.id()) {
      return record.stamp.id()
    }
  }

  none
}

// `voiders` are in the order of the list of scanners.
pub data Correction { record: Record, voiders: List<Scanner> }

// The late and the voided records, in record order.
pub fn list(records: [Record]) -> List<Correction> {
  voided = voiders_by_id(records)
  var found = List<Correction>()
  for record in records {
    id = record.stamp.id()
    if record.voids is none and (record.entry.is_late or voided.has(id)) {
      found.push(Correction { record, voiders: voided.get(id)?.sorted() else [] })
    }
  }

  found.sort_by(correction => correction.record.stamp.id())
  found
}

pub fn Correction.text(self, names: [Text]) -> Text {
  if @voiders.is_empty() { return @record.line(names) }
  "{@record.line(names)} (voided by {@voiders.map(scanner => names[scanner]).join(", ")})"
}

fn voiders_by_id(records: [Record]) -> Map<Id, List<Scanner>> {
  var voiders = Map<Id, List<Scanner>>()
  for record in records {
    if record.voids is some(id) { voiders.get_or_insert(id, []).push(record.stamp.scanner) }
  }

  voiders
}

// The journal that there would be if no void, and no record that one cancels, had been made. The
// rest are numbered afresh, since how many records each had seen breaks ties in a report.
pub fn without_voided(journal: Journal) -> Journal {
  voided = voiders_by_id(journal.records)
  var left = Journal(journal.positions.size)

  // How many of a scanner's first n records are left, for each n so far.
  var kept = List.filled(journal.positions.size, List.filled(1, Size(0)))
  for record in journal.records {
    maker = record.stamp.scanner
    if record.voids is none and not voided.has(record.stamp.id()) {
      seen = List.filled_by(kept.size, scanner => kept[scanner][record.stamp.seen[scanner]])
      left.merge(Record { stamp: Stamp { scanner: maker, seen }, entry: record.entry })
    }

    kept[maker].push(left.positions[maker].size)
  }

  left
}
