import ./model
import ./printed { marks_in, report_on, rows_under, times_ignored }
import ./printing
import ./samples { Room, busy_rooms, elsewhere, names, random_rooms }

test "the order in which records arrive makes no difference" (seed: u32) {
  for room in random_rooms(seed, 3) {
    for serial in 1..room.journals.size {
      expect Report.of(room.merged(serial)) == Report.of(room.merged(0))
    }
  }
}

test "of contradictions that are as bad, the first in record order is shown" {
  var room = Room {}
  room.enter(2, :receive, 1, (50, 60))
  room.enter(1, :receive, 2, (50, 50))
  room.enter(1, :receive, 3, (50, 70))
  room.enter(1, :receive, 4, (10, 10))
  room.tell(2, 0)
  room.tell(1, 0)
  room.enter(0, :receive, 5, (5, 10))
  room.enter(0, :receive, 6, (0, 10))
  expect rows_under(times_ignored, report_on(room.merged(each(0..3))))
    == ["ann, bob, cy", "receive ann A1 amox 5 00:05..00:10 had seen receive bob A1 amox 2 00:50"]
}

fn own_report(scanner: Scanner, journal: Journal) -> Text {
  printing.text(Report.of(journal).made_by(Reporter { scanner }), names)
}

test "each row awaits the scanners that trying every ordering says it does" (seed: u32) {
  set_time_limit(120s)
  for room in random_rooms(seed, 2) + busy_rooms(seed, 2) {
    for reporter in 0..3 {
      for journal in [room.journals[reporter], room.merged(reporter)] {
        found = Report.of(journal).lots.flat_map(lot => lot.differences)
        expect marks_in(report_on(journal)).all(mark => mark == "")
        expect marks_in(own_report(reporter, journal)) == found.map(difference => {
          counts = difference.counts.map(count => count.stamp)
          awaited =
            model.awaited(counts, reporter, 3, journal.records).map(scanner => names[scanner])
          if awaited.is_empty() { "" } else { "(awaiting {awaited.join(", ")})" }
        })
      }
    }
  }
}

test "a scanner has to be heard from since the counts that a row doesn't name, too" {
  (heard_at, mark) = each((50, "(awaiting ann, cy)"), (51, "(awaiting ann)"))
  var room = Room {}
  room.enter(0, :count, 40, (0, 10))
  room.enter(1, :count, 38, (5, 50))
  room.enter(0, :count, 40, (20, 20))
  room.enter(2, :receive, 1, (heard_at, heard_at), elsewhere)
  expect marks_in(own_report(1, room.merged(1))) == [mark]
}

test "a late record shows that its scanner was heard from only by its time" {
  (moved_at, mark) = each((20, "(awaiting bob, cy)"), (21, "(awaiting cy)"))
  var room = Room {}
  room.enter(1, :receive, 1, (0, 0), elsewhere)
  room.enter(0, :count, 40, (10, 10))
  room.enter(0, :count, 35, (20, 20))
  room.tell(0, 1)
  room.enter(1, :receive, 1, (moved_at, moved_at), elsewhere, is_late: true)
  room.enter(1, :receive, 1, (5, 5), elsewhere, is_late: true)
  expect marks_in(own_report(0, room.merged())) == [mark]
}

test "counts at once by a scanner and its spare are named in the same order everywhere" {
  var room = Room.with_spares([0])
  room.enter(0, :count, 40, (5, 5))
  room.enter(3, :count, 38, (5, 5))
  text = report_on(room.merged(each(0..4)))
  expect text.contains("both ann's 40 at 00:05 and ann's 38")
}
