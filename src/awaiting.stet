// Decides whom a row of a scanner's own report awaits: those whose records could still explain it.
//
// One device's records arrive in order, so a scanner is awaited until it's been heard from since
// the row's counts. But a spare's records and the old scanner's can arrive in either order. So the
// reporter is told which of those it lacks, and also awaits the maker of any movement among them
// that may explain the row. Those movements are called overdue.
import ./journal { Journal }
import ./order { Event }
import ./record { Place, Record, Scanner, Window }
import ./rules

// The scanner that makes a report.
pub data Reporter { scanner: Scanner, overdue: Map<Place, List<Overdue>> = Map() }

// An ordinary movement that the reporter lacks. It's in turn if it had seen all of its maker's
// records that the reporter holds, even voids and voided ones.
pub data Overdue { maker: Scanner, window: Window, is_in_turn: Bool }

pub fn Reporter.overdue_at(self, place: Place) -> [Overdue] {
  if @overdue.get(place) is some(own) { own } else { [] }
}

pub spec fn Reporter.was_told_of(self, record: Record, held: [Record]) -> Bool {
  :entry(entry) = record.content else return false
  any overdue in @overdue_at(entry.place) {
    overdue.maker == record.stamp.scanner
      and overdue.window == entry.window
      and (not overdue.is_in_turn or rules.is_in_turn(record, held))
  }
}

spec fn Reporter.has_only_movements_of(self, records: [Record]) -> Bool {
  every _, own in @overdue {
    every overdue in own {
      any record in records {
        record.stamp.scanner == overdue.maker and rules.is_ordinary_movement(record)
      }
    }
  }
}

// The scanner holds the journal's records, and has been told that it lacks the others.
pub fn Reporter.new(scanner: Scanner, journal: Journal, lacked: [Record]) -> Reporter {
  claim result.scanner == scanner

  // It keeps every ordinary movement, and nothing else.
  claim every record in lacked {
    if rules.is_ordinary_movement(record) { result.was_told_of(record, journal.records) }
  }

  claim result.has_only_movements_of(lacked)

  var reporter = Reporter { scanner }
  for at, record in lacked {
    invariant every done in lacked[..at] {
      if rules.is_ordinary_movement(done) { reporter.was_told_of(done, journal.records) }
    }

    :entry(entry) = record.content else continue
    if entry.is_late or entry.kind is :count { continue }
    reporter.overdue.get_or_insert(entry.place, []).push(Overdue {
      maker: record.stamp.scanner,
      window: entry.window,
      is_in_turn: is_in_turn(record, journal),
    })
  }

  reporter
}

fn is_in_turn(record: Record, journal: Journal) -> Bool {
  require record.stamp.seen.size == journal.positions.size
  claim if result { rules.is_in_turn(record, journal.records) }

  every serial, own in journal.positions {
    journal.fleet.scanner_of(serial) != record.stamp.scanner
      or own.size <= record.stamp.seen[serial]
  }
}

// The scanners that a row about these counts awaits. `newest` is the last that was heard from each
// scanner, and `ignored` are those whose times count for nothing.
pub fn Reporter.awaited(
  self,
  counts: [Event],
  place: Place,
  newest: [List<Event>],
  ignored: [Scanner],
) -> List<Scanner> {
  claim every scanner, latest in newest {
    result.has(scanner)
      or scanner == @scanner
      or every count in counts { is_heard_since(count, scanner, latest) }
  }

  claim every one in @overdue_at(place) {
    if one.maker < newest.size and one.may_explain(counts, ignored) {
      result.has(one.maker)
        or (one.is_in_turn
          and every count in counts { is_heard_since(count, one.maker, newest[one.maker]) })
    }
  }

  // Only a movement of its own can have the reporter awaited, or a scanner that's been heard from.
  claim every scanner in result {
    scanner < newest.size
      and ((scanner != @scanner
          and any count in counts { not is_heard_since(count, scanner, newest[scanner]) })
        or any one in @overdue_at(place) { one.maker == scanner })
  }

  overdue = @overdue_at(place)
  var awaited = List<Scanner>()
  for scanner, latest in newest {
    is_heard = counts.all(count => is_heard_since(count, scanner, latest))
    has_overdue = overdue.any(one => {
      one.maker == scanner
        and not (is_heard and one.is_in_turn)
        and one.may_explain(counts, ignored)
    })

    if has_overdue or (scanner != @scanner and not is_heard) { awaited.push(scanner) }
  }

  awaited
}

pub fn is_heard_since(count: Event, scanner: Scanner, newest: [Event]) -> Bool {
  count.stamp.scanner == scanner or newest.any(event => count.precedes(event))
}

// Whether it isn't dated before all these counts, or after them all.
fn Overdue.may_explain(self, counts: [Event], ignored: [Scanner]) -> Bool {
  ignored.has(@maker)
    or counts.any(count => ignored.has(count.stamp.scanner))
    or (counts.any(count => count.window.earliest <= @window.latest)
      and counts.any(count => @window.earliest <= count.window.latest))
}
