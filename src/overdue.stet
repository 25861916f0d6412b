// The records of replaced scanners that a reporter lacks. One device's records arrive in order, but
// a spare's and the old scanner's needn't, so hearing from one doesn't rule out the other's.
import ./journal { Journal }
import ./order { Event }
import ./record { Place, Record, Scanner }
import ./rules

// A record is in turn if it had seen all of its scanner's that the reporter holds.
pub data Lacked { record: Record, is_in_turn: Bool }

pub data Overdue { by_place: Map<Place, List<Lacked>> = Map() }

pub fn Overdue.at(self, place: Place) -> [Lacked] {
  if @by_place.get(place) is some(own) { own } else { [] }
}

pub spec fn Overdue.lists(self, record: Record, held: [Record]) -> Bool {
  any lacked in @at(record.entry.place) {
    lacked.record == record and (not lacked.is_in_turn or rules.is_in_turn(record, held))
  }
}

// `journal` is the reporter's, which lacks these records.
pub fn Overdue.of(records: [Record], journal: Journal) -> Overdue {
  claim every record in records { result.lists(record, journal.records) }

  var overdue = Overdue {}
  for at, record in records {
    invariant every done in records[..at] { overdue.lists(done, journal.records) }

    lacked = Lacked { record, is_in_turn: is_in_turn(record, journal) }
    overdue.by_place.get_or_insert(record.entry.place, []).push(lacked)
  }

  overdue
}

fn is_in_turn(record: Record, journal: Journal) -> Bool {
  require record.stamp.seen.size == journal.positions.size
  claim if result { rules.is_in_turn(record, journal.records) }

  every serial, own in journal.positions {
    journal.fleet.scanner_of(serial) != record.stamp.scanner
      or own.size <= record.stamp.seen[serial]
  }
}

// Whether it's an ordinary movement that isn't dated before all these counts, or after them all.
pub fn Lacked.may_explain(self, counts: [Event], ignored: [Scanner]) -> Bool {
  entry = @record.entry
  if @record.voids is not none or entry.is_late or entry.kind is :count { return false }
  ignored.has(@record.stamp.scanner)
    or counts.any(count => ignored.has(count.stamp.scanner))
    or (counts.any(count => count.window.earliest <= entry.window.latest)
      and counts.any(count => entry.window.earliest <= count.window.latest))
}
