import ./model
import ./printed { report_on, rows_under, times_ignored }
import ./record { Place, Record }
import ./samples { Room, elsewhere, here, names, random_rooms }

test "lots are kept apart, and the most pressing shelf comes first" {
  var room = Room {}
  room.enter(0, :count, 9, (0, 0), elsewhere)
  room.enter(0, :count, 7, (60, 65), elsewhere)
  room.enter(0, :count, 40)
  room.enter(1, :withdraw, 5)
  room.enter(1, :receive, 12, place: Place { shelf: "A1", lot: "zinc" })
  expect report_on(room.merged()) == """
    Stock
      A1  amox  35..40
      A1  zinc  unknown (net movement 12)
      B2  amox  7
    Unexplained differences
      B2  amox  shortage of 2 between ann's 9 at 00:00 and ann's 7 at 01:00..01:05
    Shelves to recount
      B2  amox (shortage)
      A1  amox (order unknown), zinc (never counted)

    """
}

test "prints a surplus and a shortage of one lot in the order that they happened" {
  var room = Room {}
  room.enter(0, :count, 40, (0, 0))
  room.enter(1, :count, 43, (10, 10))
  room.enter(2, :count, 41, (20, 20))
  expect report_on(room.merged()) == """
    Stock
      A1  amox  41
    Unexplained differences
      A1  amox  surplus of 3 between ann's 40 at 00:00 and bob's 43 at 00:10
      A1  amox  shortage of 2 between bob's 43 at 00:10 and cy's 41 at 00:20
    Shelves to recount
      A1  amox (shortage)

    """
}

test "names counts that don't add up, and a clock that ran backward" {
  var room = Room {}
  room.enter(0, :count, 40, (50, 50))
  room.enter(0, :count, 40, (10, 10))
  room.enter(1, :count, 38, (90, 90))
  expect report_on(room.merged()) == """
    Stock
      A1  amox  38..40
    Unexplained differences
      A1  amox  no ordering fits all 3 counts from ann's 40 at 00:50 to bob's 38 at 01:30
    Shelves to recount
      A1  amox (counts don't add up)
    Times ignored, as they contradict what was seen
      ann
      count ann A1 amox 40 00:10 had seen count ann A1 amox 40 00:50

    """
}

fn stock_row(place: Place, records: [Record]) -> Text? {
  own = records.map(record => record.entry()).filter(entry => entry.place == place)
  if own.is_empty() { return none }

  stocks = model.orderings(records, place).filter_map(model.stock_after)
  quantity = if stocks.min() is some(low) and stocks.max() is some(high) {
    if low == high { "{low}" } else { "{low}..{high}" }
  } else {
    received = own.filter(entry => entry.kind is :receive).sum(entry => Int(entry.boxes))
    withdrawn = own.filter(entry => entry.kind is :withdraw).sum(entry => Int(entry.boxes))
    "unknown (net movement {received - withdrawn})"
  }

  "{place.shelf} {place.lot} {quantity}"
}

fn ignored_rows(records: [Record]) -> List<Text> {
  (record, seen) = model.worst_contradiction(records) else return []
  suspects = model.suspect_clocks(records).map(scanner => names[scanner])
  [suspects.join(", "), "{record.line(names)} had seen {seen.line(names)}"]
}

test "the printed stock and suspect clocks are those of trying every ordering" (seed: u32) {
  for room in random_rooms(seed, 5) {
    journal = room.merged()
    text = report_on(journal)
    expect rows_under("Stock", text)
      == [here, elsewhere].filter_map(place => stock_row(place, journal.records))
    expect rows_under(times_ignored, text) == ignored_rows(journal.records)
  }
}
