import random
import ./model
import ./printed { marks_in, rows_under }
import ./samples { Room, busy_rooms, elsewhere, here, names, random_rooms, undecidable_room }

fn recount(room: Room) -> Reason? { Report.of(room.merged()).lots[0].recount }

test "lots are kept apart, and the most pressing shelf comes first" {
  var room = Room {}
  room.enter(0, :count, 9, (0, 0), elsewhere)
  room.enter(0, :count, 7, (60, 65), elsewhere)
  room.enter(0, :count, 40)
  room.enter(1, :withdraw, 5)
  room.enter(1, :receive, 12, place: Place { shelf: "A1", lot: "zinc" })
  expect Report.of(room.merged()).text(names) == """
    Stock
      A1  amox  35..40
      A1  zinc  unknown (net movement 12)
      B2  amox  7
    Unexplained differences
      B2  amox  shortage of 2 between ann's 9 at 00:00 and ann's 7 at 01:00..01:05
    Shelves to recount
      B2  amox (shortage)
      A1  amox (order unknown), zinc (never counted)

    """
}

test "a difference stays in the report after a recount, but asks for no more" {
  (boxes, reason) = each((38, Reason.shortage), (42, Reason.surplus))
  var room = Room {}
  room.enter(0, :count, 40)
  room.enter(0, :count, u32(boxes))
  expect recount(room) == reason
  room.enter(0, :count, u32(boxes), (100, 100))
  expect recount(room) is none
  expect Report.of(room.merged()).lots[0].differences.size == 1
}

test "an empty shelf is fine, and an overdrawn one is worth recounting" {
  var room = Room {}
  room.enter(0, :count, 5)
  room.enter(0, :withdraw, 5)
  expect recount(room) is none
  room.enter(0, :withdraw, 1)
  expect recount(room) == :below_zero
}

test "names counts that don't add up, and a clock that ran backward" {
  var room = Room {}
  room.enter(0, :count, 40, (50, 50))
  room.enter(0, :count, 40, (10, 10))
  room.enter(1, :count, 38, (90, 90))
  expect Report.of(room.merged()).text(names) == """
    Stock
      A1  amox  38..40
    Unexplained differences
      A1  amox  no ordering fits all 3 counts from ann's 40 at 00:50 to bob's 38 at 01:30
    Shelves to recount
      A1  amox (counts don't add up)
    Times ignored, as they contradict what was seen
      ann
      count ann A1 amox 40 00:10 had seen count ann A1 amox 40 00:50

    """
}

test "the order in which records arrive makes no difference" (seed: u32) {
  for room in random_rooms(seed, 3) {
    for serial in 1..room.journals.size {
      expect Report.of(room.merged(serial)) == Report.of(room.merged(0))
    }
  }
}

test "counts that couldn't be fully checked are named, and are worth recounting" {
  set_time_limit(120s)
  text = Report.of(undecidable_room().merged()).text(names)
  expect text.contains("too many orderings to tell if one fits both ann's 999 at 00:00..01:39 and")
  expect text.contains("amox (counts not fully checked)")
}

// The reasons in the order that NOTES.md gives them.
const most_pressing_first: List<Reason> = [
  :shortage,
  :below_zero,
  :mismatch,
  :surplus,
  :undecided,
  :uncertain,
  :never_counted,
]

test "shelves are listed by their reasons, and not by their names" {
  lots = most_pressing_first.reversed().map(reason => Lot {
    place: Place { shelf: reason.name, lot: "x" },
    quantity: none,
    net_movement: 0,
    differences: [],
    recount: reason,
  })

  report = Report { lots, suspect_clocks: [], newest: [] }
  expect report.text(names).cut_text("Shelves to recount\n").1 == """
      shortage       x (shortage)
      below_zero     x (may be below zero)
      mismatch       x (counts don't add up)
      surplus        x (surplus)
      undecided      x (counts not fully checked)
      uncertain      x (order unknown)
      never_counted  x (never counted)

    """
}

test "an overdrawn shelf is less pressing than a shortage, and more than a surplus or a mismatch" {
  (counter, boxes, reason) =
    each((0, 0, Reason.shortage), (0, 2, Reason.below_zero), (1, 2, Reason.below_zero))
  var room = Room {}
  room.enter(0, :count, 1)
  room.enter(counter, :count, u32(boxes))
  room.enter(0, :withdraw, 5, (100, 100))
  expect Report.of(room.merged()).lots[0].differences.size == 1
  expect recount(room) == reason
}

test "a range asks for a recount, more pressingly if its low end is below zero" {
  (boxes, reason) = each((1, Reason.uncertain), (5, Reason.uncertain), (6, Reason.below_zero))
  var room = Room {}
  room.enter(0, :count, 5)
  room.enter(1, :withdraw, u32(boxes))
  expect recount(room) == reason
}

test "a count that may have come before a shortage ended isn't a recount of it" {
  var room = Room {}
  room.enter(0, :count, 40, (0, 0))
  room.enter(0, :count, 38, (10, 20))
  room.enter(1, :count, 38, (20, 30))
  expect recount(room) == :shortage
}

test "prints a surplus and a shortage of one lot in the order that they happened" {
  var room = Room {}
  room.enter(0, :count, 40, (0, 0))
  room.enter(1, :count, 43, (10, 10))
  room.enter(2, :count, 41, (20, 20))
  expect Report.of(room.merged()).text(names) == """
    Stock
      A1  amox  41
    Unexplained differences
      A1  amox  surplus of 3 between ann's 40 at 00:00 and bob's 43 at 00:10
      A1  amox  shortage of 2 between bob's 43 at 00:10 and cy's 41 at 00:20
    Shelves to recount
      A1  amox (shortage)

    """
}

fn stock_row(place: Place, records: [Record]) -> Text? {
  own = records.map(record => record.entry).filter(entry => entry.place == place)
  if own.is_empty() { return none }

  stocks = model.orderings(records, place).filter_map(model.stock_after)
  quantity = if stocks.min() is some(low) and stocks.max() is some(high) {
    if low == high { "{low}" } else { "{low}..{high}" }
  } else {
    received = own.filter(entry => entry.kind is :receive).sum(entry => Int(entry.boxes))
    withdrawn = own.filter(entry => entry.kind is :withdraw).sum(entry => Int(entry.boxes))
    "unknown (net movement {received - withdrawn})"
  }

  "{place.shelf} {place.lot} {quantity}"
}

const times_ignored = "Times ignored, as they contradict what was seen"

fn ignored_rows(records: [Record]) -> List<Text> {
  (record, seen) = model.worst_contradiction(records) else return []
  suspects = model.suspect_clocks(records).map(scanner => names[scanner])
  [suspects.join(", "), "{record.line(names)} had seen {seen.line(names)}"]
}

test "the printed stock and suspect clocks are those of trying every ordering" (seed: u32) {
  for room in random_rooms(seed, 5) {
    journal = room.merged()
    text = Report.of(journal).text(names)
    expect rows_under("Stock", text)
      == [here, elsewhere].filter_map(place => stock_row(place, journal.records))
    expect rows_under(times_ignored, text) == ignored_rows(journal.records)
  }
}

test "of contradictions that are as bad, the first in record order is shown" {
  var room = Room {}
  room.enter(2, :receive, 1, (50, 60))
  room.enter(1, :receive, 2, (50, 50))
  room.enter(1, :receive, 3, (50, 70))
  room.enter(1, :receive, 4, (10, 10))
  room.tell(2, 0)
  room.tell(1, 0)
  room.enter(0, :receive, 5, (5, 10))
  room.enter(0, :receive, 6, (0, 10))
  expect rows_under(times_ignored, Report.of(room.merged(each(0..3))).text(names))
    == ["ann, bob, cy", "receive ann A1 amox 5 00:05..00:10 had seen receive bob A1 amox 2 00:50"]
}

test "an earlier shortage doesn't hide later counts that don't add up" {
  var room = Room {}
  room.enter(0, :count, 40, (0, 0))
  room.enter(1, :withdraw, 1, (9, 11))
  room.enter(0, :count, 30, (10, 10))
  room.enter(1, :withdraw, 5, (19, 21))
  room.enter(0, :count, 28, (20, 20))
  room.enter(0, :count, 25, (30, 30))
  expect Report.of(room.merged()).lots[0].differences.map(found => found.finding)
    == [:gap(:shortage, Span { low: 9, high: 10 }), :mismatch]
  expect recount(room) == :mismatch
  expect Report.of(room.merged())
    .text(names)
    .contains("4 counts from ann's 40 at 00:00 to ann's 25 at 00:30, allowing for the differences")
}

test "a recount that agrees with neither of two counts at once doesn't clear the shelf" {
  var room = Room {}
  room.enter(0, :count, 38, (0, 0))
  room.enter(0, :count, 45, (10, 10))
  room.enter(1, :count, 35, (10, 10))
  room.enter(0, :count, 42, (20, 20))
  expect recount(room) == :mismatch
}

test "a lot needs no recount only if its stock is certain, and its last count can be right" (
  seed: u32,
) {
  for room in random_rooms(seed, 5) + busy_rooms(seed, 40) {
    journal = room.merged()
    for lot in Report.of(journal).lots {
      if lot.recount is not none { continue }
      orderings = model.orderings(journal.records, lot.place)
      stock = model.stock_after(orderings[0])
      expect stock is some(boxes) and boxes >= 0
      expect orderings.all(ordering => model.stock_after(ordering) == stock)
      expect orderings.any(ordering => {
        ordering.last_where(record => record.entry.kind is :count) is some(last)
          and not model.counts_that_differ(ordering).has(last.stamp)
      })
    }
  }
}

test "each row awaits the scanners that trying every ordering says it does" (seed: u32) {
  set_time_limit(120s)
  for room in random_rooms(seed, 2) + busy_rooms(seed, 2) {
    for reporter in 0..3 {
      for journal in [room.journals[reporter], room.merged(reporter)] {
        found = Report.of(journal).lots.flat_map(lot => lot.differences)
        expect marks_in(Report.of(journal).text(names)).all(mark => mark == "")
        expect marks_in(Report.of(journal).text(names, reporter)) == found.map(difference => {
          counts = difference.counts.map(count => count.stamp)
          awaited =
            model.awaited(counts, reporter, 3, journal.records).map(scanner => names[scanner])
          if awaited.is_empty() { "" } else { "(awaiting {awaited.join(", ")})" }
        })
      }
    }
  }
}

test "a scanner has to be heard from since the counts that a row doesn't name, too" {
  (heard_at, mark) = each((50, "(awaiting ann, cy)"), (51, "(awaiting ann)"))
  var room = Room {}
  room.enter(0, :count, 40, (0, 10))
  room.enter(1, :count, 38, (5, 50))
  room.enter(0, :count, 40, (20, 20))
  room.enter(2, :receive, 1, (heard_at, heard_at), elsewhere)
  expect marks_in(Report.of(room.merged(1)).text(names, 1)) == [mark]
}

test "a late record shows that its scanner was heard from only by its time" {
  (moved_at, mark) = each((20, "(awaiting bob, cy)"), (21, "(awaiting cy)"))
  var room = Room {}
  room.enter(1, :receive, 1, (0, 0), elsewhere)
  room.enter(0, :count, 40, (10, 10))
  room.enter(0, :count, 35, (20, 20))
  room.tell(0, 1)
  room.enter(1, :receive, 1, (moved_at, moved_at), elsewhere, is_late: true)
  room.enter(1, :receive, 1, (5, 5), elsewhere, is_late: true)
  expect marks_in(Report.of(room.merged()).text(names, 0)) == [mark]
}

test "counts at once by a scanner and its spare are named in the same order everywhere" {
  var room = Room.with_spares([0])
  room.enter(0, :count, 40, (5, 5))
  room.enter(3, :count, 38, (5, 5))
  text = Report.of(room.merged(each(0..4))).text(names)
  expect text.contains("both ann's 40 at 00:05 and ann's 38")
}

// A few counts, each of which is often the last one again, or differs from it in just one way.
fn room_with_repeats(edit rng: random.Rng) -> Room {
  var room = Room.with_spares([0]), serial = 0, boxes = 5, minute = 0, slack = 0
  if rng.chance(0.5) { room.enter(2, :withdraw, 2, (0, rng.below(2))) }
  for _ in 0..rng.between(3, 5) {
    if rng.chance(0.3) { serial = rng.below(4) }
    if rng.chance(0.5) { boxes = rng.between(3, 6) }
    if rng.chance(0.3) { minute += 1 }
    if rng.chance(0.2) { slack = 1 - slack }
    if rng.chance(0.7) { room.journals[serial] = room.merged(serial) }
    room.enter(serial, :count, u32(boxes), (minute, minute + slack), is_late: rng.chance(0.2))
  }

  room
}

test "every kind of difference asks for a recount just until a new count follows it" (seed: u32) {
  var rng = random.new(seed)
  for _ in 0..20 {
    journal = room_with_repeats(edit rng).merged()
    orderings = model.orderings(journal.records, here)
    lot = Report.of(journal).lots[0]
    open = lot.differences.filter(difference => {
      not model.is_recounted(difference.counts.map(count => count.stamp), orderings)
    })

    expect lot.recount == most_pressing_first.first_where(reason => {
      doubt_about(lot.quantity) == reason or open.map(reason_for).has(reason)
    })
  }
}
