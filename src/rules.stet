// The terms that SPEC.md's rules are stated in, for the claims on a report. They speak only of
// records, and call none of the code that they judge.
import ./record { Record, Scanner, Stamp }

pub spec fn saw(later: Stamp, earlier: Stamp) -> Bool {
  earlier.scanner < later.seen.size and earlier.seen[earlier.scanner] < later.seen[earlier.scanner]
}

// `ignored` are the scanners whose times count for nothing.
pub spec fn is_dated_before(first: Record, second: Record, ignored: [Scanner]) -> Bool {
  not ignored.has(first.stamp.scanner)
    and not ignored.has(second.stamp.scanner)
    and first.entry.window.latest < second.entry.window.earliest
}

// An ordering lists the records in the order that they may have happened.
pub spec fn rank(stamp: Stamp, ordering: [Record]) -> Int {
  claim 0 <= result <= ordering.size

  ordering.find_where(record => record.stamp == stamp) else ordering.size
}

// Each record has to come after all that it had seen, and all that's dated before it, on any shelf.
pub spec fn is_allowed(ordering: [Record], records: [Record], ignored: [Scanner]) -> Bool {
  is_permutation(ordering, records) and every first in records {
    every second in records {
      if saw(second.stamp, first.stamp) or is_dated_before(first, second, ignored) {
        rank(first.stamp, ordering) < rank(second.stamp, ordering)
      }
    }
  }
}
