import ./record { Boxes }
import ./samples { Room, long_room }

// Scanner 0 makes these counts in turn.
fn counted(counts: [Boxes]) -> Room {
  var room = Room {}
  for boxes in counts { room.enter(0, :count, boxes) }
  room
}

fn described(side: Side, room: Room) -> List<Text> {
  events = room.events()
  find(History.of(events)).on(side).map(gap => {
    "{events[gap.from].boxes} to {events[gap.to].boxes}: {gap.boxes.low}..{gap.boxes.high}"
  })
}

test "each gap is reported once, between the closest counts" {
  room = counted([40, 38, 38, 35, 36])
  expect described(:shortage, room) == ["40 to 38: 2..2", "38 to 35: 3..3"]
  expect described(:surplus, room) == ["35 to 36: 1..1"]
}

test "a withdrawal that may lie between two counts explains a drop of up to its size" {
  found = each(34, 35, 36)
  var room = counted([40, Boxes(found)])
  room.enter(1, :withdraw, 5)
  expect described(:shortage, room).join("") == if found == 34 { "40 to 34: 1..6" } else { "" }
  expect described(:surplus, room) == []
}

test "one withdrawal can't explain two drops" {
  var room = counted([40, 35, 30])
  room.enter(1, :withdraw, 5)
  expect described(:shortage, room) == ["40 to 30: 5..10"]
}

test "of two counts at once that miss the same boxes, only the worse is reported" {
  var room = Room {}
  room.enter(0, :count, 40, (0, 0))
  room.enter(1, :count, 39, (5, 9))
  room.enter(2, :count, 10, (5, 9))
  expect described(:shortage, room) == ["40 to 10: 30..30"]
}

// Compares every pair of counts over the whole history, with no survey.
fn find_slowly(side: Side, history: History) -> List<Gap> {
  var trails = List<Trail>()
  for end, count in history.events {
    if not count.is_count() { continue }
    earlier = trails.filter(trail => history.events[trail.end].precedes(count))
    var choices = [Trail { end }] + earlier.map(trail => Trail { ..trail, end })
    for trail in reverse earlier {
      boxes = boxes_off(side, balance.excess_span(trail.end, end, history))
      gaps = trail.gaps + [Gap { from: trail.end, to: end, boxes }]
      choices.push(Trail { end, gaps, boxes: trail.boxes + boxes.low })
    }

    trails.push(choices.max_by(trail => trail.boxes) else panic("no gap at all is a choice"))
  }

  trails.max_by(trail => trail.boxes)?.gaps else []
}

test "skipping pairs of counts changes no gap of a long history" (seed: u32) {
  set_time_limit(120s)
  history = History.of(long_room(seed).events())
  found = find(history)
  for side in Side.all { expect found.on(side) == find_slowly(side, history) }
}
