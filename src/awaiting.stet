// Decides whom a row of a scanner's own report awaits: those whose records could still explain it.
//
// One device's records arrive in order, so a scanner is awaited until it's been heard from since
// the row's counts. But a spare's records and the old scanner's can arrive in either order. So the
// reporter is told which of those it lacks, and also awaits the maker of any that may explain the
// row. Those records are called overdue.
import ./journal { Journal }
import ./order { Event }
import ./record { Place, Record, Scanner }
import ./rules

// The scanner that makes a report.
pub data Reporter { scanner: Scanner, overdue: Map<Place, List<Overdue>> = Map() }

// A record is in turn if it had seen all of its scanner's that the reporter holds.
pub data Overdue { record: Record, is_in_turn: Bool }

pub fn Reporter.overdue_at(self, place: Place) -> [Overdue] {
  if @overdue.get(place) is some(own) { own } else { [] }
}

pub spec fn Reporter.was_told_of(self, record: Record, held: [Record]) -> Bool {
  any overdue in @overdue_at(record.entry.place) {
    overdue.record == record and (not overdue.is_in_turn or rules.is_in_turn(record, held))
  }
}

// The scanner holds the journal's records, and lacks the overdue ones.
pub fn Reporter.new(scanner: Scanner, journal: Journal, overdue: [Record]) -> Reporter {
  claim result.scanner == scanner
  claim every record in overdue { result.was_told_of(record, journal.records) }

  var reporter = Reporter { scanner }
  for at, record in overdue {
    invariant every done in overdue[..at] { reporter.was_told_of(done, journal.records) }

    one = Overdue { record, is_in_turn: is_in_turn(record, journal) }
    reporter.overdue.get_or_insert(record.entry.place, []).push(one)
  }

  reporter
}

fn is_in_turn(record: Record, journal: Journal) -> Bool {
  require record.stamp.seen.size == journal.positions.size
  claim if result { rules.is_in_turn(record, journal.records) }

  every serial, own in journal.positions {
    journal.fleet.scanner_of(serial) != record.stamp.scanner
      or own.size <= record.stamp.seen[serial]
  }
}

// The scanners that a row about these counts awaits. `newest` is the last that was heard from each
// scanner, and `ignored` are those whose times count for nothing.
pub fn Reporter.awaited(
  self,
  counts: [Event],
  place: Place,
  newest: [List<Event>],
  ignored: [Scanner],
) -> List<Scanner> {
  claim every scanner, latest in newest {
    result.has(scanner)
      or scanner == @scanner
      or every count in counts { is_heard_since(count, scanner, latest) }
  }

  claim every one in @overdue_at(place) {
    maker = one.record.stamp.scanner
    if maker < newest.size and one.may_explain(counts, ignored) {
      result.has(maker)
        or (one.is_in_turn
          and every count in counts { is_heard_since(count, maker, newest[maker]) })
    }
  }

  // Only a movement of its own can have the reporter awaited, or a scanner that's been heard from.
  claim every scanner in result {
    scanner < newest.size
      and ((scanner != @scanner
          and any count in counts { not is_heard_since(count, scanner, newest[scanner]) })
        or any one in @overdue_at(place) {
          one.record.stamp.scanner == scanner and rules.is_ordinary_movement(one.record)
        })
  }

  overdue = @overdue_at(place)
  var awaited = List<Scanner>()
  for scanner, latest in newest {
    is_heard = counts.all(count => is_heard_since(count, scanner, latest))
    has_overdue = overdue.any(one => {
      one.record.stamp.scanner == scanner
        and not (is_heard and one.is_in_turn)
        and one.may_explain(counts, ignored)
    })

    if has_overdue or (scanner != @scanner and not is_heard) { awaited.push(scanner) }
  }

  awaited
}

pub fn is_heard_since(count: Event, scanner: Scanner, newest: [Event]) -> Bool {
  count.stamp.scanner == scanner or newest.any(event => count.precedes(event))
}

// Whether it's an ordinary movement that isn't dated before all these counts, or after them all.
fn Overdue.may_explain(self, counts: [Event], ignored: [Scanner]) -> Bool {
  entry = @record.entry
  if @record.voids is not none or entry.is_late or entry.kind is :count { return false }
  ignored.has(@record.stamp.scanner)
    or counts.any(count => ignored.has(count.stamp.scanner))
    or (counts.any(count => count.window.earliest <= entry.window.latest)
      and counts.any(count => entry.window.earliest <= count.window.latest))
}
