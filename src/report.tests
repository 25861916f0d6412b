import ./printed { report_on, rows_under, times_ignored }
import ./samples { Room, random_rooms }

test "the order in which records arrive makes no difference" (seed: u32) {
  for room in random_rooms(seed, 3) {
    for serial in 1..room.journals.size {
      expect Report.of(room.merged(serial)) == Report.of(room.merged(0))
    }
  }
}

test "of contradictions that are as bad, the first in record order is shown" {
  var room = Room {}
  room.enter(2, :receive, 1, (50, 60))
  room.enter(1, :receive, 2, (50, 50))
  room.enter(1, :receive, 3, (50, 70))
  room.enter(1, :receive, 4, (10, 10))
  room.tell(2, 0)
  room.tell(1, 0)
  room.enter(0, :receive, 5, (5, 10))
  room.enter(0, :receive, 6, (0, 10))
  expect rows_under(times_ignored, report_on(room.merged(each(0..3))))
    == ["ann, bob, cy", "receive ann A1 amox 5 00:05..00:10 had seen receive bob A1 amox 2 00:50"]
}

test "counts at once by a scanner and its spare are named in the same order everywhere" {
  var room = Room.with_spares([0])
  room.enter(0, :count, 40, (5, 5))
  room.enter(3, :count, 38, (5, 5))
  text = report_on(room.merged(each(0..4)))
  expect text.contains("both ann's 40 at 00:05 and ann's 38")
}
