import ./samples { Room, elsewhere }

test "times give an order only when their windows are apart" {
  begins = each(9, 10, 11)
  var room = Room {}
  room.enter(0, :withdraw, 5, (0, 10))
  room.enter(1, :count, 40, (begins, 20))
  events = room.events()
  expect events[0].precedes(events[1]) == (begins == 11)
  expect not events[1].precedes(events[0])
}

test "a record follows what it had seen, even if its window begins sooner" {
  var room = Room {}
  room.enter(1, :withdraw, 5, (10, 20))
  room.tell(1, 0)
  room.enter(0, :count, 40, (0, 20))
  events = room.events()
  expect events.map(event => event.kind) == [:withdraw, :count]
  expect events[0].precedes(events[1])
}

test "records of other shelves narrow the times" {
  var room = Room {}
  room.enter(0, :withdraw, 5)
  room.enter(0, :receive, 1, (10, 10), elsewhere)
  room.enter(1, :receive, 1, (11, 11), elsewhere)
  room.enter(1, :count, 40)
  events = room.events()
  expect events.size == 2 and events[0].precedes(events[1])
}

test "when times contradict what was seen, both scanners' times are ignored" {
  var room = Room {}
  room.enter(0, :withdraw, 5, (50, 50))
  room.tell(0, 1)
  room.enter(1, :receive, 1, (10, 10), elsewhere)
  room.enter(2, :count, 40, (90, 90))
  expect Timeline.of(room.merged()).suspect_clocks == [0, 1]
  events = room.events()
  expect not events[0].precedes(events[1]) and not events[1].precedes(events[0])
}
