import ./model
import ./printed { marks_in, rows_under }
import ./samples { Room, busy_rooms, elsewhere, here, names, random_rooms }

test "lots are kept apart, and the most pressing shelf comes first" {
  var room = Room {}
  room.enter(0, :count, 9, (0, 0), elsewhere)
  room.enter(0, :count, 7, (60, 65), elsewhere)
  room.enter(0, :count, 40)
  room.enter(1, :withdraw, 5)
  room.enter(1, :receive, 12, place: Place { shelf: "A1", lot: "zinc" })
  expect Report.of(room.merged()).text(names) == """
    Stock
      A1  amox  35..40
      A1  zinc  unknown (net movement 12)
      B2  amox  7
    Unexplained differences
      B2  amox  shortage of 2 between ann's 9 at 00:00 and ann's 7 at 01:00..01:05
    Shelves to recount
      B2  amox (shortage)
      A1  amox (order unknown), zinc (never counted)

    """
}

test "names counts that don't add up, and a clock that ran backward" {
  var room = Room {}
  room.enter(0, :count, 40, (50, 50))
  room.enter(0, :count, 40, (10, 10))
  room.enter(1, :count, 38, (90, 90))
  expect Report.of(room.merged()).text(names) == """
    Stock
      A1  amox  38..40
    Unexplained differences
      A1  amox  no ordering fits all 3 counts from ann's 40 at 00:50 to bob's 38 at 01:30
    Shelves to recount
      A1  amox (counts don't add up)
    Times ignored, as they contradict what was seen
      ann
      count ann A1 amox 40 00:10 had seen count ann A1 amox 40 00:50

    """
}

test "the order in which records arrive makes no difference" (seed: u32) {
  for room in random_rooms(seed, 3) {
    for serial in 1..room.journals.size {
      expect Report.of(room.merged(serial)) == Report.of(room.merged(0))
    }
  }
}

test "prints a surplus and a shortage of one lot in the order that they happened" {
  var room = Room {}
  room.enter(0, :count, 40, (0, 0))
  room.enter(1, :count, 43, (10, 10))
  room.enter(2, :count, 41, (20, 20))
  expect Report.of(room.merged()).text(names) == """
    Stock
      A1  amox  41
    Unexplained differences
      A1  amox  surplus of 3 between ann's 40 at 00:00 and bob's 43 at 00:10
      A1  amox  shortage of 2 between bob's 43 at 00:10 and cy's 41 at 00:20
    Shelves to recount
      A1  amox (shortage)

    """
}

fn stock_row(place: Place, records: [Record]) -> Text? {
  own = records.map(record => record.entry).filter(entry => entry.place == place)
  if own.is_empty() { return none }

  stocks = model.orderings(records, place).filter_map(model.stock_after)
  quantity = if stocks.min() is some(low) and stocks.max() is some(high) {
    if low == high { "{low}" } else { "{low}..{high}" }
  } else {
    received = own.filter(entry => entry.kind is :receive).sum(entry => Int(entry.boxes))
    withdrawn = own.filter(entry => entry.kind is :withdraw).sum(entry => Int(entry.boxes))
    "unknown (net movement {received - withdrawn})"
  }

  "{place.shelf} {place.lot} {quantity}"
}

const times_ignored = "Times ignored, as they contradict what was seen"

fn ignored_rows(records: [Record]) -> List<Text> {
  (record, seen) = model.worst_contradiction(records) else return []
  suspects = model.suspect_clocks(records).map(scanner => names[scanner])
  [suspects.join(", "), "{record.line(names)} had seen {seen.line(names)}"]
}

test "the printed stock and suspect clocks are those of trying every ordering" (seed: u32) {
  for room in random_rooms(seed, 5) {
    journal = room.merged()
    text = Report.of(journal).text(names)
    expect rows_under("Stock", text)
      == [here, elsewhere].filter_map(place => stock_row(place, journal.records))
    expect rows_under(times_ignored, text) == ignored_rows(journal.records)
  }
}

test "of contradictions that are as bad, the first in record order is shown" {
  var room = Room {}
  room.enter(2, :receive, 1, (50, 60))
  room.enter(1, :receive, 2, (50, 50))
  room.enter(1, :receive, 3, (50, 70))
  room.enter(1, :receive, 4, (10, 10))
  room.tell(2, 0)
  room.tell(1, 0)
  room.enter(0, :receive, 5, (5, 10))
  room.enter(0, :receive, 6, (0, 10))
  expect rows_under(times_ignored, Report.of(room.merged(each(0..3))).text(names))
    == ["ann, bob, cy", "receive ann A1 amox 5 00:05..00:10 had seen receive bob A1 amox 2 00:50"]
}

fn own_report(scanner: Scanner, journal: Journal) -> Text {
  Report.of(journal).made_by(Reporter { scanner }).text(names)
}

test "each row awaits the scanners that trying every ordering says it does" (seed: u32) {
  set_time_limit(120s)
  for room in random_rooms(seed, 2) + busy_rooms(seed, 2) {
    for reporter in 0..3 {
      for journal in [room.journals[reporter], room.merged(reporter)] {
        found = Report.of(journal).lots.flat_map(lot => lot.differences)
        expect marks_in(Report.of(journal).text(names)).all(mark => mark == "")
        expect marks_in(own_report(reporter, journal)) == found.map(difference => {
          counts = difference.counts.map(count => count.stamp)
          awaited =
            model.awaited(counts, reporter, 3, journal.records).map(scanner => names[scanner])
          if awaited.is_empty() { "" } else { "(awaiting {awaited.join(", ")})" }
        })
      }
    }
  }
}

test "a scanner has to be heard from since the counts that a row doesn't name, too" {
  (heard_at, mark) = each((50, "(awaiting ann, cy)"), (51, "(awaiting ann)"))
  var room = Room {}
  room.enter(0, :count, 40, (0, 10))
  room.enter(1, :count, 38, (5, 50))
  room.enter(0, :count, 40, (20, 20))
  room.enter(2, :receive, 1, (heard_at, heard_at), elsewhere)
  expect marks_in(own_report(1, room.merged(1))) == [mark]
}

test "a late record shows that its scanner was heard from only by its time" {
  (moved_at, mark) = each((20, "(awaiting bob, cy)"), (21, "(awaiting cy)"))
  var room = Room {}
  room.enter(1, :receive, 1, (0, 0), elsewhere)
  room.enter(0, :count, 40, (10, 10))
  room.enter(0, :count, 35, (20, 20))
  room.tell(0, 1)
  room.enter(1, :receive, 1, (moved_at, moved_at), elsewhere, is_late: true)
  room.enter(1, :receive, 1, (5, 5), elsewhere, is_late: true)
  expect marks_in(own_report(0, room.merged())) == [mark]
}

test "counts at once by a scanner and its spare are named in the same order everywhere" {
  var room = Room.with_spares([0])
  room.enter(0, :count, 40, (5, 5))
  room.enter(3, :count, 38, (5, 5))
  text = Report.of(room.merged(each(0..4))).text(names)
  expect text.contains("both ann's 40 at 00:05 and ann's 38")
}
