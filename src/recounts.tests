import random
import ./model
import ./printed { played, report_on }
import ./printing
import ./record { Place }
import ./report { Lot, Report }
import ./samples { Room, busy_rooms, here, names, random_rooms, undecidable_room }

fn recount(room: Room) -> Reason? { Report.of(room.merged()).lots[0].recount }

// The reasons in the order that NOTES.md gives them.
const most_pressing_first: List<Reason> = [
  :shortage,
  :below_zero,
  :mismatch,
  :surplus,
  :undecided,
  :uncertain,
  :never_counted,
]

test "shelves are listed by their reasons, and not by their names" {
  lots = most_pressing_first.reversed().map(reason => Lot {
    place: Place { shelf: reason.name, lot: "x" },
    quantity: none,
    net_movement: 0,
    differences: [],
    recount: reason,
  })

  report = Report { lots, suspect_clocks: [], newest: [] }
  expect printing.text(report, names).cut_text("Shelves to recount\n").1 == """
      shortage       x (shortage)
      below_zero     x (may be below zero)
      mismatch       x (counts don't add up)
      surplus        x (surplus)
      undecided      x (counts not fully checked)
      uncertain      x (order unknown)
      never_counted  x (never counted)

    """
}

test "an empty shelf is fine, and an overdrawn one is worth recounting" {
  var room = Room {}
  room.enter(0, :count, 5)
  room.enter(0, :withdraw, 5)
  expect recount(room) is none
  room.enter(0, :withdraw, 1)
  expect recount(room) == :below_zero
}

test "stock that may end below zero is flagged, but not if it dipped between two counts" {
  input = """
    scanners ann bob
    offline bob
    count ann A1 w 3 08:00
    withdraw ann A1 w 5 08:10
    receive ann A1 w 4 08:20
    count ann A1 w 2 08:30
    receive ann A1 x 6 08:40
    count ann B2 y 9 09:00
    receive bob B2 y 2 09:00
    count ann B2 z 3 09:10
    withdraw bob B2 z 5 09:10
    """

  expect played(input) == """
    == Every scanner holds 9 records ==
    Stock
      A1  w  2
      A1  x  unknown (net movement 6)
      B2  y  9..11
      B2  z  -2..3
    Unexplained differences
      none
    Shelves to recount
      B2  z (may be below zero), y (order unknown)
      A1  x (never counted)
    Network
      ticks 2, packets sent 6, repeated 0, lost 0
      crashes 0, unsaved records dropped and fetched again 0

    """
}

test "an overdrawn shelf is less pressing than a shortage, and more than a surplus or a mismatch" {
  (counter, boxes, reason) =
    each((0, 0, Reason.shortage), (0, 2, Reason.below_zero), (1, 2, Reason.below_zero))
  var room = Room {}
  room.enter(0, :count, 1)
  room.enter(counter, :count, u32(boxes))
  room.enter(0, :withdraw, 5, (100, 100))
  expect Report.of(room.merged()).lots[0].differences.size == 1
  expect recount(room) == reason
}

test "a range asks for a recount, more pressingly if its low end is below zero" {
  (boxes, reason) = each((1, Reason.uncertain), (5, Reason.uncertain), (6, Reason.below_zero))
  var room = Room {}
  room.enter(0, :count, 5)
  room.enter(1, :withdraw, u32(boxes))
  expect recount(room) == reason
}

test "counts that couldn't be fully checked are named, and are worth recounting" {
  set_time_limit(120s)
  text = report_on(undecidable_room().merged())
  expect text.contains("too many orderings to tell if one fits both ann's 999 at 00:00..01:39 and")
  expect text.contains("amox (counts not fully checked)")
}

test "a lot needs no recount only if its stock is certain, and its last count can be right" (
  seed: u32,
) {
  for room in random_rooms(seed, 5) + busy_rooms(seed, 40) {
    journal = room.merged()
    for lot in Report.of(journal).lots {
      if lot.recount is not none { continue }
      orderings = model.orderings(journal.records, lot.place)
      stock = model.stock_after(orderings[0])
      expect stock is some(boxes) and boxes >= 0
      expect orderings.all(ordering => model.stock_after(ordering) == stock)
      expect orderings.any(ordering => {
        ordering.last_where(record => record.entry().kind is :count) is some(last)
          and not model.counts_that_differ(ordering).has(last.stamp)
      })
    }
  }
}

test "a difference stays in the report after a recount, but asks for no more" {
  (boxes, reason) = each((38, Reason.shortage), (42, Reason.surplus))
  var room = Room {}
  room.enter(0, :count, 40)
  room.enter(0, :count, u32(boxes))
  expect recount(room) == reason
  room.enter(0, :count, u32(boxes), (100, 100))
  expect recount(room) is none
  expect Report.of(room.merged()).lots[0].differences.size == 1
}

test "a count that may have come before a shortage ended isn't a recount of it" {
  var room = Room {}
  room.enter(0, :count, 40, (0, 0))
  room.enter(0, :count, 38, (10, 20))
  room.enter(1, :count, 38, (20, 30))
  expect recount(room) == :shortage
}

test "an earlier shortage doesn't hide later counts that don't add up" {
  var room = Room {}
  room.enter(0, :count, 40, (0, 0))
  room.enter(1, :withdraw, 1, (9, 11))
  room.enter(0, :count, 30, (10, 10))
  room.enter(1, :withdraw, 5, (19, 21))
  room.enter(0, :count, 28, (20, 20))
  room.enter(0, :count, 25, (30, 30))
  expect Report.of(room.merged()).lots[0].differences.map(found => found.finding)
    == [:gap(:shortage, Span { low: 9, high: 10 }), :mismatch]
  expect recount(room) == :mismatch
  expect report_on(room.merged())
    .contains("4 counts from ann's 40 at 00:00 to ann's 25 at 00:30, allowing for the differences")
}

test "a mismatch allows for the shortage above it, and is the reason to recount" {
  input = """
    scanners ann bob
    count ann A1 x 40 08:00
    withdraw bob A1 x 1 08:59..09:01
    count ann A1 x 30 09:00
    withdraw bob A1 x 5 09:59..10:01
    count ann A1 x 28 10:00
    count ann A1 x 25 11:00
    """

  expect played(input) == """
    == Every scanner holds 6 records ==
    Stock
      A1  x  25
    Unexplained differences
      A1  x  shortage of 9..10 between ann's 40 at 08:00 and ann's 30 at 09:00
      A1  x  no ordering fits all 4 counts from ann's 40 at 08:00 to ann's 25 at 11:00, allowing for the differences above
    Shelves to recount
      A1  x (counts don't add up)
    Network
      ticks 2, packets sent 6, repeated 0, lost 0
      crashes 0, unsaved records dropped and fetched again 0

    """
}

test "a recount that agrees with neither of two counts at once doesn't clear the shelf" {
  var room = Room {}
  room.enter(0, :count, 38, (0, 0))
  room.enter(0, :count, 45, (10, 10))
  room.enter(1, :count, 35, (10, 10))
  room.enter(0, :count, 42, (20, 20))
  expect recount(room) == :mismatch
}

test "a count that's entered twice isn't its own recount" {
  input = """
    scanners ann
    count ann A1 x 40 08:00
    count ann A1 x 10 09:00
    count ann A1 x 10 09:00
    """

  expect played(input) == """
    == Every scanner holds 3 records ==
    Stock
      A1  x  10
    Unexplained differences
      A1  x  shortage of 30 between ann's 40 at 08:00 and ann's 10 at 09:00
    Shelves to recount
      A1  x (shortage)
    Network
      ticks 0, packets sent 0, repeated 0, lost 0
      crashes 0, unsaved records dropped and fetched again 0

    """
}

test "a repeat is told by its values, and another scanner or time makes it a recount" {
  input = """
    scanners ann bob
    count ann A1 x 40 08:00
    count ann B2 x 40 08:00
    count ann C3 x 40 08:00
    count ann D4 x 40 08:00
    late count ann A1 x 42 09:00
    count ann A1 x 042 9:00..09:00
    count ann B2 x 10 09:00
    count ann C3 x 10 09:00
    count ann D4 x 10 09:00
    count ann D4 x 10 09:00
    count ann D4 x 10 09:00
    sync
    count bob B2 x 10 09:00
    count ann C3 x 10 09:01
    """

  expect played(input) == """
    == Every scanner holds 13 records ==
    Stock
      A1  x  42
      B2  x  10
      C3  x  10
      D4  x  10
    Unexplained differences
      A1  x  surplus of 2 between ann's 40 at 08:00 and ann's 42 at 09:00
      B2  x  shortage of 30 between ann's 40 at 08:00 and ann's 10 at 09:00
      C3  x  shortage of 30 between ann's 40 at 08:00 and ann's 10 at 09:00
      D4  x  shortage of 30 between ann's 40 at 08:00 and ann's 10 at 09:00
    Shelves to recount
      D4  x (shortage)
      A1  x (surplus)
    Corrections
      late count ann A1 x 42 09:00
    Network
      ticks 4, packets sent 11, repeated 0, lost 0
      crashes 0, unsaved records dropped and fetched again 0

    """
}

test "a repeat is still a record, so a difference may end at it" {
  input = """
    scanners ann
    count ann A1 x 40 09:00
    receive ann A1 x 5 09:00
    count ann A1 x 40 09:00
    count ann A1 x 40 10:00
    """

  expect played(input) == """
    == Every scanner holds 4 records ==
    Stock
      A1  x  40
    Unexplained differences
      A1  x  shortage of 5 between ann's 40 at 09:00 and ann's 40 at 09:00
    Shelves to recount
      none
    Network
      ticks 0, packets sent 0, repeated 0, lost 0
      crashes 0, unsaved records dropped and fetched again 0

    """
}

// A few counts, each of which is often the last one again, or differs from it in just one way.
fn room_with_repeats(edit rng: random.Rng) -> Room {
  var room = Room.with_spares([0]), serial = 0, boxes = 5, minute = 0, slack = 0
  if rng.chance(0.5) { room.enter(2, :withdraw, 2, (0, rng.below(2))) }
  for _ in 0..rng.between(3, 5) {
    if rng.chance(0.3) { serial = rng.below(4) }
    if rng.chance(0.5) { boxes = rng.between(3, 6) }
    if rng.chance(0.3) { minute += 1 }
    if rng.chance(0.2) { slack = 1 - slack }
    if rng.chance(0.7) { room.journals[serial] = room.merged(serial) }
    room.enter(serial, :count, u32(boxes), (minute, minute + slack), is_late: rng.chance(0.2))
  }

  room
}

test "every kind of difference asks for a recount just until a new count follows it" (seed: u32) {
  var rng = random.new(seed)
  for _ in 0..20 {
    journal = room_with_repeats(edit rng).merged()
    orderings = model.orderings(journal.records, here)
    lot = Report.of(journal).lots[0]
    open = lot.differences.filter(difference => {
      not model.is_recounted(difference.counts.map(count => count.stamp), orderings)
    })

    expect lot.recount == most_pressing_first.first_where(reason => {
      doubt_about(lot.quantity) == reason or open.map(reason_for).has(reason)
    })
  }
}
