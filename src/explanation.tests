import random
import ./model
import ./record { Boxes }
import ./samples { Room, here }

fn withdrawal_near(second_count: Boxes) -> List<Event> {
  var room = Room {}
  room.enter(0, :count, 40)
  room.enter(0, :count, second_count)
  room.enter(1, :withdraw, 5)
  room.events()
}

test "a withdrawal happens whole or not at all" {
  found = each(34..=41)
  outcome = search(withdrawal_near(Boxes(found)), 100)
  expect outcome == if found == 35 or found == 40 { :explained } else { :impossible }
}

expect search(withdrawal_near(38), 2) == :gave_up
expect search([], 0) == :explained

test "movements that no count overlaps take one step each" {
  var room = Room {}
  room.enter(0, :count, 99, (0, 0))
  for _ in 0..10 {
    room.enter(1, :withdraw, 2, (1, 9))
    room.enter(2, :withdraw, 4, (1, 9))
  }

  room.enter(0, :count, 40, (10, 10))
  expect search(room.events(), 22) == :impossible
  expect search(room.events(), 21) == :gave_up
}

test "a pile of late withdrawals of one size isn't tried in every order" {
  (found, outcome) = each((60, Outcome.explained), (61, Outcome.impossible))
  var room = Room {}
  room.enter(0, :count, 100, (0, 0))
  room.enter(0, :count, Boxes(found), (10, 10))
  for _ in 0..40 { room.enter(0, :withdraw, 2, (5, 15), is_late: true) }
  expect search(room.events(), 100) == outcome
}

test "no fit is missed among withdrawals that differ just in their times and who saw them" (
  seed: u32,
) {
  var rng = random.new(seed)
  for _ in 0..40 {
    var room = Room {}
    for _ in 0..6 {
      scanner = rng.below(2)
      if rng.chance(0.3) { room.tell(1 - scanner, scanner) }
      start = rng.below(6)
      minutes = (start, start + rng.below(5))
      if rng.chance(0.4) {
        room.enter(scanner, :count, Boxes(rng.below(3)), minutes, is_late: rng.chance(0.5))
      } else {
        room.enter(scanner, :withdraw, 1, minutes, is_late: rng.chance(0.8))
      }
    }

    has_fit = model.orderings(room.merged().records, here).any(model.explains_every_count)
    expect search(room.events(), 100) == if has_fit { :explained } else { :impossible }
  }
}
