import ./model
import ./samples { Room, elsewhere, here, random_rooms }

test "times give an order only when their windows are apart" {
  begins = each(9, 10, 11)
  var room = Room {}
  room.enter(0, :withdraw, 5, (0, 10))
  room.enter(1, :count, 40, (begins, 20))
  events = room.events()
  expect events[0].precedes(events[1]) == (begins == 11)
  expect not events[1].precedes(events[0])
}

test "a record follows what it had seen, even if its window begins sooner" {
  var room = Room {}
  room.enter(1, :withdraw, 5, (10, 20))
  room.tell(1, 0)
  room.enter(0, :count, 40, (0, 20))
  events = room.events()
  expect events.map(event => event.kind) == [:withdraw, :count]
  expect events[0].precedes(events[1])
}

test "records of other shelves narrow the times" {
  var room = Room {}
  room.enter(0, :withdraw, 5)
  room.enter(0, :receive, 1, (10, 10), elsewhere)
  room.enter(1, :receive, 1, (11, 11), elsewhere)
  room.enter(1, :count, 40)
  events = room.events()
  expect events.size == 2 and events[0].precedes(events[1])
}

test "when times contradict what was seen, both scanners' times are ignored" {
  var room = Room {}
  room.enter(0, :withdraw, 5, (50, 50))
  room.tell(0, 1)
  room.enter(1, :receive, 1, (10, 10), elsewhere)
  room.enter(2, :count, 40, (90, 90))
  expect Timeline.of(room.merged()).suspect_clocks == [0, 1]
  events = room.events()
  expect not events[0].precedes(events[1]) and not events[1].precedes(events[0])
}

test "an ignored time puts its record neither before another nor after it" {
  counted_at = each(0, 30, 90, Int.max_value())
  var room = Room {}
  room.enter(0, :withdraw, 5, (50, 50))
  room.enter(0, :receive, 1, (10, 10), elsewhere)
  room.enter(1, :count, 40, (counted_at, counted_at))
  events = room.events()
  expect not events[0].precedes(events[1]) and not events[1].precedes(events[0])
}

test "a clock is suspect just when it's part of a contradiction" (seed: u32) {
  for room in random_rooms(seed, 10) {
    journal = room.merged()
    expect Timeline.of(journal).suspect_clocks == model.suspect_clocks(journal.records)
  }
}

test "the random rooms include some with none, one and two suspect clocks" {
  suspects = random_rooms(1, 100).map(room => model.suspect_clocks(room.merged().records).size)
  expect suspects.has(each(0, 1, 2))
}

test "one event precedes another just when every ordering says so, and is listed first" (
  seed: u32,
) {
  for room in random_rooms(seed, 10) {
    orderings = model.orderings(room.merged().records, here)
    events = room.events()
    for from, first in events {
      for to, second in events {
        is_always_first = orderings.all(ordering => {
          model.position(ordering, first.stamp) < model.position(ordering, second.stamp)
        })

        expect first.precedes(second) == is_always_first
        expect from < to or not is_always_first
      }
    }
  }
}

test "a record follows all that it had seen, even past a late record" {
  var room = Room {}
  room.enter(0, :withdraw, 5)
  room.enter(0, :receive, 1, is_late: true)
  room.enter(0, :count, 40)
  [withdrawal, late, count] = room.events() else panic("there are three")
  expect withdrawal.precedes(count) and late.precedes(count)
  expect not withdrawal.precedes(late) and not late.precedes(withdrawal)
}
