import ./samples { Room, elsewhere, random_rooms }

const names: List<Text> = ["ann", "bob", "cy"]

fn recount(room: Room) -> Reason? { Report.of(room.merged()).lots[0].recount }

test "lots are kept apart, and the most pressing shelf comes first" {
  var room = Room {}
  room.enter(0, :count, 9, (0, 0), elsewhere)
  room.enter(0, :count, 7, (60, 65), elsewhere)
  room.enter(0, :count, 40)
  room.enter(1, :withdraw, 5)
  room.enter(1, :receive, 12, place: Place { shelf: "A1", lot: "zinc" })
  expect Report.of(room.merged()).text(names) == """
    Stock
      A1  amox  35..40
      A1  zinc  unknown (net movement 12)
      B2  amox  7
    Unexplained differences
      B2  amox  shortage of 2 between ann's 9 at 00:00 and ann's 7 at 01:00..01:05
    Shelves to recount
      B2  amox (shortage)
      A1  amox (order unknown), zinc (never counted)

    """
}

test "a difference stays in the report after a recount, but asks for no more" {
  (boxes, reason) = each((38, Reason.shortage), (42, Reason.surplus))
  var room = Room {}
  room.enter(0, :count, 40)
  room.enter(0, :count, u32(boxes))
  expect recount(room) == reason
  room.enter(0, :count, u32(boxes))
  expect recount(room) is none
  expect Report.of(room.merged()).lots[0].differences.size == 1
}

test "an empty shelf is fine, and an overdrawn one is worth recounting" {
  var room = Room {}
  room.enter(0, :count, 5)
  room.enter(0, :withdraw, 5)
  expect recount(room) is none
  room.enter(0, :withdraw, 1)
  expect recount(room) == :below_zero
}

test "names counts that don't add up, and a clock that ran backward" {
  var room = Room {}
  room.enter(0, :count, 40, (50, 50))
  room.enter(0, :count, 40, (10, 10))
  room.enter(1, :count, 38, (90, 90))
  expect Report.of(room.merged()).text(names) == """
    Stock
      A1  amox  38..40
    Unexplained differences
      A1  amox  no ordering fits all 3 counts from ann's 40 at 00:50 to bob's 38 at 01:30
    Shelves to recount
      A1  amox (counts don't add up)
    Times ignored, as they contradict what was seen
      ann

    """
}

test "the order in which records arrive makes no difference" (seed: u32) {
  for room in random_rooms(seed, 3) {
    for scanner in 1..3 {
      expect Report.of(room.merged(scanner)) == Report.of(room.merged(0))
    }
  }
}

test "counts that couldn't be fully checked are named, and are worth recounting" {
  set_time_limit(120s)
  var room = Room {}
  room.enter(0, :count, 999)
  room.enter(0, :count, 998)
  for _ in 0..100 {
    room.enter(1, :withdraw, 2)
    room.enter(2, :withdraw, 4)
  }

  text = Report.of(room.merged()).text(names)
  expect text.contains("too many orderings to tell if one fits both ann's 999 at 00:00..01:39 and")
  expect text.contains("amox (counts not fully checked)")
}
