import ./model
import ./printed { played }
import ./record { Stamp }
import ./samples { Room, busy_rooms, here, random_rooms, undecidable_room }

fn findings(room: Room) -> List<Finding> { find(room.events()).map(found => found.finding) }

test "a first count has nothing to differ from" {
  var room = Room {}
  room.enter(0, :receive, 50)
  room.enter(0, :count, 40)
  expect findings(room) == []
}

test "each count is a new baseline, so an old shortage isn't carried on" {
  var room = Room {}
  room.enter(0, :count, 40)
  room.enter(0, :withdraw, 5)
  room.enter(0, :count, 33)
  room.enter(0, :withdraw, 3)
  room.enter(0, :count, 30)
  expect findings(room) == [:gap(:shortage, Span { low: 2, high: 2 })]
}

test "a count that's either two short or three over isn't called a shortage" {
  var room = Room {}
  room.enter(0, :count, 40)
  room.enter(0, :count, 38)
  room.enter(1, :withdraw, 5)
  expect findings(room) == [:mismatch]
}

test "two counts at once that disagree are a mismatch" {
  var room = Room {}
  room.enter(0, :count, 40)
  room.enter(1, :count, 38)
  expect findings(room) == [:mismatch]
}

test "boxes that are gone in every ordering are a mismatch, if no one pair of counts shows it" {
  input = """
    scanners ann bob
    count ann A1 x 40 08:00
    receive ann A1 x 5 09:00..09:05
    count ann A1 x 45 09:00..09:05
    receive bob A1 x 5 09:00..09:05
    count bob A1 x 45 09:00..09:05
    """

  expect played(input) == """
    == Every scanner holds 5 records ==
    Stock
      A1  x  45
    Unexplained differences
      A1  x  no ordering fits all 3 counts from ann's 40 at 08:00 to ann's 45 at 09:00..09:05
    Shelves to recount
      A1  x (counts don't add up)
    Network
      ticks 2, packets sent 6, repeated 0, lost 0
      crashes 0, unsaved records dropped and fetched again 0

    """
}

test "it says so when there are too many orderings to try" {
  set_time_limit(120s)
  expect findings(undecidable_room()) == [:undecided]
}

test "nothing is reported just when some ordering explains every count" (seed: u32) {
  for room in random_rooms(seed, 10) {
    orderings = model.orderings(room.merged().records, here)
    expect findings(room).is_empty() == orderings.any(model.explains_every_count)
    expect not findings(room).has(:undecided)
  }
}

// Whether some ordering has the count after the start of this gap, and no later than its end.
fn may_explain(difference: Difference, count: Stamp, orderings: [List<Record>]) -> Bool {
  difference.finding is :gap(_, _) and orderings.any(ordering => {
    model.position(ordering, difference.counts[0].stamp)
      < model.position(ordering, count)
      <= model.position(ordering, difference.counts[1].stamp)
  })
}

test "there's a mismatch just when every ordering has a difference outside the gaps" (seed: u32) {
  for room in random_rooms(seed, 5) + busy_rooms(seed, 10) {
    found = find(room.events())
    orderings = model.orderings(room.merged().records, here)
    is_accounted_for = orderings.any(ordering => model.counts_that_differ(ordering).all(count => {
      found.any(difference => may_explain(difference, count, orderings))
    }))

    expect findings(room).has(:mismatch) == not is_accounted_for
  }
}

test "every ordering has each gap, and no two on one side overlap" (seed: u32, side: Side) {
  for room in random_rooms(seed, 10) {
    found = find(room.events())
    for ordering in model.orderings(room.merged().records, here) {
      var last_end = 0
      for difference in found {
        :gap(own_side, boxes) = difference.finding else continue
        if own_side != side { continue }
        (from, to) = (difference.counts[0].stamp, difference.counts[1].stamp)
        excess = model.excess_in(ordering, from, to)
        expect 0 < boxes.low <= (if side is :surplus { excess } else { -excess }) <= boxes.high
        expect last_end <= model.position(ordering, from)
        last_end = model.position(ordering, to)
      }
    }
  }
}

test "the gaps on one side show as many boxes as any others could" (seed: u32, side: Side) {
  sign = if side is :surplus { 1 } else { -1 }
  for room in random_rooms(seed, 10) {
    var shown = 0
    for finding in findings(room) {
      if finding is :gap(own_side, boxes) and own_side == side { shown += boxes.low }
    }

    orderings = model.orderings(room.merged().records, here)
    counts = orderings[0].filter(record => record.entry().kind is :count)
    expect shown
      == (counts.map(count => model.most_off_by(count.stamp, sign, orderings)).max() else 0)
  }
}

test "a shortage hides no mismatch beyond a count whose turn is certain" {
  var room = Room {}
  room.enter(0, :count, 40, (0, 0))
  room.enter(0, :count, 38, (10, 10))
  room.enter(0, :count, 36, (20, 20))
  room.enter(1, :withdraw, 5, (20, 20))
  expect findings(room) == [:gap(:shortage, Span { low: 2, high: 2 }), :mismatch]
}

// NOTES.md gives this limit.
expect max_steps(50) == 101_000
