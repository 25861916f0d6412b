import ./printed { report_on }
import ./samples { Room, random_rooms }

test "the order in which records arrive makes no difference" (seed: u32) {
  for room in random_rooms(seed, 3) {
    for serial in 1..room.journals.size {
      expect Report.of(room.merged(serial)) == Report.of(room.merged(0))
    }
  }
}

test "counts at once by a scanner and its spare are named in the same order everywhere" {
  var room = Room.with_spares([0])
  room.enter(0, :count, 40, (5, 5))
  room.enter(3, :count, 38, (5, 5))
  text = report_on(room.merged(each(0..4)))
  expect text.contains("both ann's 40 at 00:05 and ann's 38")
}
