import ./record { Boxes }
import ./samples { Room }

fn withdrawal_near(second_count: Boxes) -> List<Event> {
  var room = Room {}
  room.enter(0, :count, 40)
  room.enter(0, :count, second_count)
  room.enter(1, :withdraw, 5)
  room.events()
}

test "a withdrawal happens whole or not at all" {
  found = each(34..=41)
  outcome = search(withdrawal_near(Boxes(found)), 100)
  expect outcome == if found == 35 or found == 40 { :explained } else { :impossible }
}

expect search(withdrawal_near(38), 2) == :gave_up
expect search([], 0) == :explained

test "movements that no count overlaps take one step each" {
  var room = Room {}
  room.enter(0, :count, 99, (0, 0))
  for _ in 0..10 {
    room.enter(1, :withdraw, 2, (1, 9))
    room.enter(2, :withdraw, 4, (1, 9))
  }

  room.enter(0, :count, 40, (10, 10))
  expect search(room.events(), 22) == :impossible
  expect search(room.events(), 21) == :gave_up
}
