import random
import ./model
import ./network { Faults }
import ./printed { differences_in, marks_in, played, report_on, reports_in }
import ./printing
import ./report { Report }
import ./samples { Few, Room, busy_rooms, elsewhere, names, random_rooms }
import ./script { Script, Step }
import ./workday { Positive, Shape }

fn own_report(scanner: Scanner, journal: Journal) -> Text {
  printing.text(Report.of(journal).made_by(Reporter { scanner }), names)
}

test "a shortage awaits the offline scanner that holds its withdrawal" {
  input = """
    scanners ann bob
    offline bob
    count ann A1 x 40 08:00
    withdraw bob A1 x 5 09:00
    count ann A1 x 35 10:00
    report ann
    """

  expect played(input) == """
    == ann holds 2 records ==
    Stock
      A1  x  35
    Unexplained differences
      A1  x  shortage of 5 between ann's 40 at 08:00 and ann's 35 at 10:00 (awaiting bob)
    Shelves to recount
      A1  x (shortage)

    == Every scanner holds 3 records ==
    Stock
      A1  x  35
    Unexplained differences
      none
    Shelves to recount
      none
    Network
      ticks 2, packets sent 6, repeated 0, lost 0
      crashes 0, unsaved records dropped and fetched again 0

    """
}

test "an idle scanner is awaited even after a sync, in the order of the scanners line" {
  input = """
    scanners cy ann bob
    count ann A1 x 40 08:00
    count ann A1 x 35 10:00
    sync
    report ann
    report bob
    count cy B2 y 7 10:00
    sync
    report bob
    """

  expect played(input) == """
    == ann holds 2 records ==
    Stock
      A1  x  35
    Unexplained differences
      A1  x  shortage of 5 between ann's 40 at 08:00 and ann's 35 at 10:00 (awaiting cy, bob)
    Shelves to recount
      A1  x (shortage)

    == bob holds 2 records ==
    Stock
      A1  x  35
    Unexplained differences
      A1  x  shortage of 5 between ann's 40 at 08:00 and ann's 35 at 10:00 (awaiting cy)
    Shelves to recount
      A1  x (shortage)

    == bob holds 3 records ==
    Stock
      A1  x  35
      B2  y  7
    Unexplained differences
      A1  x  shortage of 5 between ann's 40 at 08:00 and ann's 35 at 10:00
    Shelves to recount
      A1  x (shortage)

    == Every scanner holds 3 records ==
    Stock
      A1  x  35
      B2  y  7
    Unexplained differences
      A1  x  shortage of 5 between ann's 40 at 08:00 and ann's 35 at 10:00
    Shelves to recount
      A1  x (shortage)
    Network
      ticks 6, packets sent 22, repeated 0, lost 0
      crashes 0, unsaved records dropped and fetched again 0

    """
}

test "each row awaits its own scanners, and a record in the count's minute doesn't follow it" {
  input = """
    scanners ann bob cy
    count ann A1 x 40 08:00
    count ann A1 x 35 09:00
    count ann A1 x 37 10:00
    receive bob B2 y 1 10:00
    receive cy B2 y 2 10:01
    sync
    report ann
    """

  expect played(input) == """
    == ann holds 5 records ==
    Stock
      A1  x  37
      B2  y  unknown (net movement 3)
    Unexplained differences
      A1  x  shortage of 5 between ann's 40 at 08:00 and ann's 35 at 09:00
      A1  x  surplus of 2 between ann's 35 at 09:00 and ann's 37 at 10:00 (awaiting bob)
    Shelves to recount
      A1  x (surplus)
      B2  y (never counted)

    == Every scanner holds 5 records ==
    Stock
      A1  x  37
      B2  y  unknown (net movement 3)
    Unexplained differences
      A1  x  shortage of 5 between ann's 40 at 08:00 and ann's 35 at 09:00
      A1  x  surplus of 2 between ann's 35 at 09:00 and ann's 37 at 10:00
    Shelves to recount
      A1  x (surplus)
      B2  y (never counted)
    Network
      ticks 3, packets sent 15, repeated 0, lost 0
      crashes 0, unsaved records dropped and fetched again 0

    """
}

test "a scanner that made one of a row's counts is awaited until it follows the other too" {
  input = """
    scanners ann bob cy
    count ann A1 x 40 09:00
    count bob A1 x 38 09:00
    sync
    report cy
    report ann
    """

  expect played(input) == """
    == cy holds 2 records ==
    Stock
      A1  x  38..40
    Unexplained differences
      A1  x  no ordering fits both ann's 40 at 09:00 and bob's 38 at 09:00 (awaiting ann, bob)
    Shelves to recount
      A1  x (counts don't add up)

    == ann holds 2 records ==
    Stock
      A1  x  38..40
    Unexplained differences
      A1  x  no ordering fits both ann's 40 at 09:00 and bob's 38 at 09:00 (awaiting bob, cy)
    Shelves to recount
      A1  x (counts don't add up)

    == Every scanner holds 2 records ==
    Stock
      A1  x  38..40
    Unexplained differences
      A1  x  no ordering fits both ann's 40 at 09:00 and bob's 38 at 09:00
    Shelves to recount
      A1  x (counts don't add up)
    Network
      ticks 3, packets sent 13, repeated 0, lost 0
      crashes 0, unsaved records dropped and fetched again 0

    """
}

test "a scanner has to be heard from since the counts that a row doesn't name, too" {
  (heard_at, mark) = each((50, "(awaiting ann, cy)"), (51, "(awaiting ann)"))
  var room = Room {}
  room.enter(0, :count, 40, (0, 10))
  room.enter(1, :count, 38, (5, 50))
  room.enter(0, :count, 40, (20, 20))
  room.enter(2, :receive, 1, (heard_at, heard_at), elsewhere)
  expect marks_in(own_report(1, room.merged(1))) == [mark]
}

test "a late record shows that its scanner was heard from only by its time" {
  (moved_at, mark) = each((20, "(awaiting bob, cy)"), (21, "(awaiting cy)"))
  var room = Room {}
  room.enter(1, :receive, 1, (0, 0), elsewhere)
  room.enter(0, :count, 40, (10, 10))
  room.enter(0, :count, 35, (20, 20))
  room.tell(0, 1)
  room.enter(1, :receive, 1, (moved_at, moved_at), elsewhere, is_late: true)
  room.enter(1, :receive, 1, (5, 5), elsewhere, is_late: true)
  expect marks_in(own_report(0, room.merged())) == [mark]
}

test "ignored times don't show that a scanner has been heard from" {
  input = """
    scanners ann bob
    count ann A1 x 40 08:00
    count ann A1 x 35 10:00
    count bob B2 y 9 12:00
    withdraw bob B2 y 1 11:00
    sync
    report ann
    """

  expect played(input) == """
    == ann holds 4 records ==
    Stock
      A1  x  35
      B2  y  8
    Unexplained differences
      A1  x  shortage of 5 between ann's 40 at 08:00 and ann's 35 at 10:00 (awaiting bob)
    Shelves to recount
      A1  x (shortage)
    Times ignored, as they contradict what was seen
      bob
      withdraw bob B2 y 1 11:00 had seen count bob B2 y 9 12:00

    == Every scanner holds 4 records ==
    Stock
      A1  x  35
      B2  y  8
    Unexplained differences
      A1  x  shortage of 5 between ann's 40 at 08:00 and ann's 35 at 10:00
    Shelves to recount
      A1  x (shortage)
    Times ignored, as they contradict what was seen
      bob
      withdraw bob B2 y 1 11:00 had seen count bob B2 y 9 12:00
    Network
      ticks 2, packets sent 6, repeated 0, lost 0
      crashes 0, unsaved records dropped and fetched again 0

    """
}

test "neither a void nor its record shows that a scanner was heard from" {
  input = """
    scanners ann bob cy
    count ann A1 x 40 08:00
    count ann A1 x 35 10:00
    sync
    receive bob B2 y 1 10:30
    void bob receive bob B2 y 1 10:30
    withdraw cy A1 x 1 10:40
    sync
    late withdraw cy A1 x 5 09:00
    report ann
    """

  expect played(input) == """
    == ann holds 5 records ==
    Stock
      A1  x  34
    Unexplained differences
      A1  x  shortage of 5 between ann's 40 at 08:00 and ann's 35 at 10:00 (awaiting bob)
    Shelves to recount
      A1  x (shortage)
    Corrections
      receive bob B2 y 1 10:30 (voided by bob)

    == Every scanner holds 6 records ==
    Stock
      A1  x  34
    Unexplained differences
      none
    Shelves to recount
      none
    Corrections
      receive bob B2 y 1 10:30 (voided by bob)
      late withdraw cy A1 x 5 09:00
    Network
      ticks 9, packets sent 35, repeated 0, lost 0
      crashes 0, unsaved records dropped and fetched again 0

    """
}

test "each row awaits the scanners that trying every ordering says it does" (seed: u32) {
  set_time_limit(120s)
  for room in random_rooms(seed, 2) + busy_rooms(seed, 2) {
    for reporter in 0..3 {
      for journal in [room.journals[reporter], room.merged(reporter)] {
        found = Report.of(journal).lots.flat_map(lot => lot.differences)
        expect marks_in(report_on(journal)).all(mark => mark == "")
        expect marks_in(own_report(reporter, journal)) == found.map(difference => {
          counts = difference.counts.map(count => count.stamp)
          awaited =
            model.awaited(counts, reporter, 3, journal.records).map(scanner => names[scanner])
          if awaited.is_empty() { "" } else { "(awaiting {awaited.join(", ")})" }
        })
      }
    }
  }
}

test "hearing from a spare doesn't rule out a movement by the old scanner" {
  (line, mark) = each(
    ("withdraw bob A1 x 5 09:00", "(awaiting bob)"),
    ("withdraw bob A1 x 5 08:00", "(awaiting bob)"),
    ("withdraw bob A1 x 5 10:00", "(awaiting bob)"),
    ("withdraw bob A1 x 5 07:59", ""),
    ("withdraw bob A1 x 5 10:01", ""),
    ("withdraw bob A1 y 5 09:00", ""),
    ("late withdraw bob A1 x 5 09:00", ""),
    ("count bob A1 x 40 09:00", ""),
  )

  input = """
    scanners ann bob cy
    receive cy B2 y 1 11:00
    count ann A1 x 40 08:00
    count ann A1 x 35 10:00
    offline bob
    {line}
    sync
    offline ann
    online bob
    sync
    offline cy
    online ann
    replace bob
    receive bob B2 y 1 11:00
    sync
    report ann
    report bob
    """

  expect reports_in(played(input)).map(report => marks_in(report))[..2] == [[mark], [mark]]
}

test "hearing from the old scanner doesn't rule out a movement by a spare that hadn't caught up" {
  (wait, mark, left) = each(("tick 0", "(awaiting bob)", 0), ("sync", "", 1))
  input = """
    scanners ann bob
    count bob A1 x 40 08:00
    count bob A1 x 35 10:00
    sync
    replace bob
    {wait}
    withdraw bob A1 x 5 09:55..10:05
    report ann
    """

  marks = reports_in(played(input)).map(report => marks_in(report))
  expect marks[0] == [mark] and marks[1].size == left
}

test "a spare that's partway through fetching awaits the scanner that it replaced" {
  input = """
    scanners ann bob
    count ann A1 x 40 08:00
    count ann A1 x 35 10:00
    {"receive ann B2 y 1 11:00\n".repeat(98)}
    withdraw bob A1 x 5 09:00
    sync
    replace bob
    tick 1
    report bob
    tick 1
    report bob
    """

  expect reports_in(played(input)).map(report => marks_in(report)) == [["(awaiting bob)"], [], []]
}

test "a row doesn't await a replaced scanner for a void" {
  input = """
    scanners ann bob cy
    count ann A1 x 40 08:00
    withdraw ann A1 x 2 09:00
    count ann A1 x 35 10:00
    sync
    offline ann
    void bob withdraw ann A1 x 2 09:00
    sync
    offline cy
    online ann
    replace bob
    sync
    report bob
    """

  expect played(input) == """
    == bob holds 3 records ==
    Stock
      A1  x  35
    Unexplained differences
      A1  x  shortage of 3 between ann's 40 at 08:00 and ann's 35 at 10:00 (awaiting cy)
    Shelves to recount
      A1  x (shortage)

    == Every scanner holds 4 records ==
    Stock
      A1  x  35
    Unexplained differences
      A1  x  shortage of 5 between ann's 40 at 08:00 and ann's 35 at 10:00
    Shelves to recount
      A1  x (shortage)
    Corrections
      withdraw ann A1 x 2 09:00 (voided by bob)
    Network
      ticks 11, packets sent 34, repeated 0, lost 6
      crashes 0, unsaved records dropped and fetched again 0
      scanners replaced 1

    """
}

test "a row awaits a replaced scanner for a movement, even if that's been voided since" {
  input = """
    scanners ann bob cy
    offline ann
    count ann A1 x 40 08:00
    withdraw bob A1 x 2 09:00
    count ann A1 x 35 10:00
    void bob withdraw bob A1 x 2 09:00
    sync
    offline cy
    online ann
    replace bob
    sync
    report bob
    """

  expect played(input) == """
    == bob holds 2 records ==
    Stock
      A1  x  35
    Unexplained differences
      A1  x  shortage of 5 between ann's 40 at 08:00 and ann's 35 at 10:00 (awaiting bob, cy)
    Shelves to recount
      A1  x (shortage)

    == Every scanner holds 4 records ==
    Stock
      A1  x  35
    Unexplained differences
      A1  x  shortage of 5 between ann's 40 at 08:00 and ann's 35 at 10:00
    Shelves to recount
      A1  x (shortage)
    Corrections
      withdraw bob A1 x 2 09:00 (voided by bob)
    Network
      ticks 9, packets sent 26, repeated 0, lost 6
      crashes 0, unsaved records dropped and fetched again 0
      scanners replaced 1

    """
}

test "a void that a report holds may add to whom a row awaits" {
  input = """
    scanners ann bob cy
    count bob A1 x 40 08:00
    count bob A1 x 35 10:00
    sync
    offline ann
    withdraw bob A1 x 5 10:00
    sync
    offline cy
    online ann
    replace bob
    sync
    report ann
    receive bob B2 y 1 11:00
    void bob receive bob B2 y 1 11:00
    sync
    report ann
    """

  expect played(input) == """
    == ann holds 2 records ==
    Stock
      A1  x  35
    Unexplained differences
      A1  x  shortage of 5 between bob's 40 at 08:00 and bob's 35 at 10:00 (awaiting cy)
    Shelves to recount
      A1  x (shortage)

    == ann holds 4 records ==
    Stock
      A1  x  35
    Unexplained differences
      A1  x  shortage of 5 between bob's 40 at 08:00 and bob's 35 at 10:00 (awaiting bob, cy)
    Shelves to recount
      A1  x (shortage)
    Corrections
      receive bob B2 y 1 11:00 (voided by bob)

    == Every scanner holds 5 records ==
    Stock
      A1  x  30
    Unexplained differences
      A1  x  shortage of 5 between bob's 40 at 08:00 and bob's 35 at 10:00
    Shelves to recount
      A1  x (shortage)
    Corrections
      receive bob B2 y 1 11:00 (voided by bob)
    Network
      ticks 13, packets sent 40, repeated 0, lost 8
      crashes 0, unsaved records dropped and fetched again 0
      scanners replaced 1

    """
}

// A generated day with no thief, on which each scanner reports after each of its records.
fn honest_workday(shape: Shape, seed: Int) -> Text {
  day = workday.generate(Shape { ..shape, theft: 0 }, seed).script
  var with_reports = List<Step>()
  for step in day.steps {
    with_reports.push(step)
    if step is :enter(scanner, _) { with_reports.push(:act(scanner, :report)) }
  }

  Script { ..day, steps: with_reports }.text()
}

const bad_network = Faults { loss: 40, repeats: 20, max_delay: 5 }

test "with no thief, every difference that a scanner reports awaits somebody" (
  seed: Int,
  scanners: Few,
  slack: Few,
) {
  set_time_limit(120s)
  shape = Shape { scanners: Positive(scanners), shelves: 1, records: 30, slack: u16(slack - 1) }
  text = played(honest_workday(shape, seed), bad_network, seed)
  for row in differences_in(text) { expect row.contains("(awaiting ") }
}

test "scanners do report differences on an honest day, while they lack records" {
  text = played(honest_workday(Shape { shelves: 1, records: 30 }, 1), bad_network)
  expect not differences_in(text).is_empty()
}

// A day with no thief, on which scanners only meet in pairs, and one is often replaced as they
// part. They all report after each record.
fn honest_day_with_spares(edit rng: random.Rng) -> Text {
  var text = "scanners s0 s1 s2\n", stock = 100, absent = 0
  for hour in 1..30 {
    if rng.chance(0.3) {
      returning = absent
      absent = (absent + 1) % 3
      text.add("offline s{absent}\nsync\nonline s{absent}\n")
      if rng.chance(0.4) { text.add("replace s{returning}\n") }
    }

    (who, time) = (rng.below(3), "{hour}:00..{hour + rng.below(2)}:00")
    if rng.chance(0.7) {
      text.add("count s{who} A1 x {stock} {time}\n")
    } else {
      stock -= 1
      text.add("withdraw s{who} A1 x 1 {time}\n")
    }

    text.add("report s0\nreport s1\nreport s2\n")
  }

  text
}

test "with no thief, every difference awaits somebody, however scanners are replaced" (seed: Int) {
  set_time_limit(120s)
  var rng = random.new(seed)
  for _ in 0..5 {
    text = played(honest_day_with_spares(edit rng), Faults { loss: 20, repeats: 20, max_delay: 2 })
    for row in differences_in(text) { expect row.contains("(awaiting ") }
  }
}
