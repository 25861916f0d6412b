import ./fleet { Fleet }
import ./samples { receipt }

const pair = Fleet { scanners: 2 }

// Scanner 1 makes a record between two of scanner 0's, and each has seen those before it.
fn three_records() -> Journal {
  var journal = Journal(pair)
  journal.enter(0, receipt(1))
  journal.enter(1, receipt(2))
  journal.enter(0, receipt(3))
  journal
}

test "a record that arrives twice is kept once" {
  var journal = three_records()
  for record in three_records().records { journal.merge(record) }
  expect journal == three_records()
}

test "a record is refused until all that it had seen has arrived" {
  records = three_records().records
  var journal = Journal(pair)
  for record in reverse records { journal.merge(record) }
  expect journal.held() == [1, 0]
  journal.merge(records[2])
  expect journal.held() == [1, 0]
  for record in records { journal.merge(record) }
  expect journal.held() == [2, 1]
}

test "truncating forgets the newest records, which can then be merged again" {
  var journal = three_records()
  journal.truncate(1)
  expect journal.held() == [1, 0]
  for record in three_records().records { journal.merge(record) }
  expect journal == three_records()
}

test "a record stands again once truncating has forgotten each void of it" {
  var journal = three_records()
  record = copy journal.records[0]
  for serial in 0..2 { journal.enter(serial, :void(record.stamp.id())) }
  expect not journal.stands(journal.records[4])
  journal.truncate(4)
  expect not journal.stands(record)
  journal.truncate(3)
  expect journal.stands(record) and journal == three_records()
}

test "finds what another journal lacks, oldest first" {
  journal = three_records()
  expect journal.missing_from([0, 0], 2) == [0, 1]
  expect journal.missing_from([1, 0], 9) == [1, 2]
  expect journal.missing_from([2, 5], 9) == []
}

expect three_records().last_seen_by(0) == []
expect three_records().last_seen_by(2) == [0, 1]

test "a run of late records is listed just for a scanner's first record to have seen it" {
  var journal = Journal(pair)
  for is_late in [true, false, true, true] { journal.enter(0, receipt(1, is_late)) }
  for _ in 0..2 { journal.enter(1, receipt(2)) }
  expect journal.last_seen_by(4) == [1, 2, 3]
  expect journal.last_seen_by(5) == [4]
}
