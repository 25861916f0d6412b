import random
import ./printed { played, report_on, rows_under, script_of }
import ./record { Boxes, Kind }
import ./report { Report }
import ./samples { Room, elsewhere, here, names }
import ./script { Invalid }

test "late records are ordered by their times, and are listed as corrections" {
  input = """
    scanners ann
    count ann A1 x 40 08:00
    count ann A1 x 35 10:00
    late withdraw ann A1 x 5 09:00
    count ann B2 y 20 10:30
    late withdraw ann B2 y 4 10:15..10:45
    count ann C3 z 7 11:00
    late count ann C3 z 9 7:00
    """

  expect played(input) == """
    == Every scanner holds 7 records ==
    Stock
      A1  x  35
      B2  y  16..20
      C3  z  7
    Unexplained differences
      C3  z  shortage of 2 between ann's 9 at 07:00 and ann's 7 at 11:00
    Shelves to recount
      C3  z (shortage)
      B2  y (order unknown)
    Corrections
      late withdraw ann A1 x 5 09:00
      late withdraw ann B2 y 4 10:15..10:45
      late count ann C3 z 9 07:00
    Network
      ticks 0, packets sent 0, repeated 0, lost 0
      crashes 0, unsaved records dropped and fetched again 0

    """
}

test "a late record precedes an ordinary one that had seen it, but not a late one" {
  input = """
    scanners ann
    late receive ann A1 x 10 09:00..09:30
    count ann A1 x 50 09:20
    late receive ann B2 y 10 09:00..09:30
    late count ann B2 y 50 09:20
    """

  expect played(input) == """
    == Every scanner holds 4 records ==
    Stock
      A1  x  50
      B2  y  50..60
    Unexplained differences
      none
    Shelves to recount
      B2  y (order unknown)
    Corrections
      late receive ann A1 x 10 09:00..09:30
      late receive ann B2 y 10 09:00..09:30
      late count ann B2 y 50 09:20
    Network
      ticks 0, packets sent 0, repeated 0, lost 0
      crashes 0, unsaved records dropped and fetched again 0

    """
}

test "a mistyped count is voided by value and entered again, and a mistyped lot leaves" {
  input = """
    scanners ann
    count ann A1 x 4 08:00
    late withdraw ann A1 xx 5 07:30
    count ann A1 x 37 10:00
    void ann count ann A1 x 04 8:00..08:00
    late count ann A1 x 40 08:00
    void ann late withdraw ann A1 xx 5 07:30
    """

  expect played(input) == """
    == Every scanner holds 6 records ==
    Stock
      A1  x  37
    Unexplained differences
      A1  x  shortage of 3 between ann's 40 at 08:00 and ann's 37 at 10:00
    Shelves to recount
      A1  x (shortage)
    Corrections
      count ann A1 x 4 08:00 (voided by ann)
      late withdraw ann A1 xx 5 07:30 (voided by ann)
      late count ann A1 x 40 08:00
    Network
      ticks 0, packets sent 0, repeated 0, lost 0
      crashes 0, unsaved records dropped and fetched again 0

    """
}

test "two scanners that void the same record cancel just the one, and a void survives a crash" {
  input = """
    scanners ann bob
    count ann A1 x 40 08:00
    withdraw ann A1 x 5 09:00
    withdraw ann A1 x 5 09:00
    sync
    void bob withdraw ann A1 x 5 09:00
    crash bob
    report ann
    void ann withdraw ann A1 x 5 09:00
    """

  expect played(input) == """
    == ann holds 3 records ==
    Stock
      A1  x  30
    Unexplained differences
      none
    Shelves to recount
      none

    == Every scanner holds 5 records ==
    Stock
      A1  x  35
    Unexplained differences
      none
    Shelves to recount
      none
    Corrections
      withdraw ann A1 x 5 09:00 (voided by ann, bob)
    Network
      ticks 4, packets sent 11, repeated 0, lost 0
      crashes 1, unsaved records dropped and fetched again 0

    """
}

test "two clerks who correct one mistake before they sync apply it twice" {
  input = """
    scanners ann bob
    count ann A1 x 40 08:00
    count ann B2 y 40 08:00
    withdraw ann A1 x 50 09:00
    withdraw ann B2 y 5 09:00
    sync
    withdraw ann B2 y 5 09:00
    void ann withdraw ann B2 y 5 09:00
    void bob withdraw ann B2 y 5 09:00
    void ann withdraw ann A1 x 50 09:00
    late withdraw ann A1 x 5 09:00
    void bob withdraw ann A1 x 50 09:00
    late withdraw bob A1 x 5 09:00
    """

  expect played(input) == """
    == Every scanner holds 11 records ==
    Stock
      A1  x  30
      B2  y  40
    Unexplained differences
      none
    Shelves to recount
      none
    Corrections
      withdraw ann A1 x 50 09:00 (voided by ann, bob)
      withdraw ann B2 y 5 09:00 (voided by bob)
      withdraw ann B2 y 5 09:00 (voided by ann)
      late withdraw ann A1 x 5 09:00
      late withdraw bob A1 x 5 09:00
    Network
      ticks 4, packets sent 11, repeated 0, lost 0
      crashes 0, unsaved records dropped and fetched again 0

    """
}

test "each void cancels the newest match that isn't voided, until there's none" {
  withdrawal = "withdraw ann A1 x 5 09:00"
  var lines: List<Text> = [
    withdrawal,
    "count ann A1 x 40 09:00",
    withdrawal,
    "void ann {withdrawal}",
  ]
  expect played(script_of(lines)).contains("Stock\n  A1  x  40\n")
  lines.push("void ann {withdrawal}")
  expect played(script_of(lines)).count("  {withdrawal} (voided by ann)\n") == 2
  lines.push("void ann {withdrawal}")
  expect played(script_of(lines)) fails Invalid { line_number: 7, .. }
}

test "a void has to match every part of a record" {
  other = each(
    "late count ann A1 x 4 08:00..08:05",
    "receive ann A1 x 4 08:00..08:05",
    "count bob A1 x 4 08:00..08:05",
    "count ann B2 x 4 08:00..08:05",
    "count ann A1 y 4 08:00..08:05",
    "count ann A1 x 5 08:00..08:05",
    "count ann A1 x 4 08:00",
    "count ann A1 x 4 08:05",
  )

  expect played(script_of([
    "count ann A1 x 4 08:00..08:05",
    "# oops",
    "void ann {other}",
  ])) fails Invalid { line_number: 4, message: "ann holds no such record to void" }
}

test "a void cancels a spare's record ahead of the old scanner's, however they arrived" {
  var room = Room.with_spares([1, 1])
  for serial in [1, 3, 4] { room.enter(serial, :withdraw, 5) }
  var journal = room.merged(each(0..5))
  entry = copy journal.records[0].entry()
  for serial in [4, 3, 1] {
    id = to_void(1, entry, journal) else panic("a match still stands")
    expect id.serial == serial
    journal.enter(0, :void(id))
  }

  expect to_void(1, entry, journal) is none
}

fn rows(journal: Journal) -> List<Text> { rows_under("Corrections", report_on(journal)) }

test "each late or voided record is listed once, in record order, however they arrived" {
  var room = Room {}
  room.enter(2, :receive, 1, (1, 1), is_late: true)
  room.enter(1, :count, 2, (9, 9))
  room.enter(1, :count, 3, (9, 9))
  room.enter(1, :withdraw, 4, (2, 3), is_late: true)
  records = copy room.journals[1].records
  room.tell(1, 0)
  room.tell(1, 2)
  room.void(2, records[2])
  room.void(0, records[2])
  room.void(1, records[0])
  expect rows(room.merged(each(0..3))) == [
    "count bob A1 amox 2 00:09 (voided by bob)",
    "late withdraw bob A1 amox 4 00:02..00:03 (voided by ann, cy)",
    "late receive cy A1 amox 1 00:01",
  ]
}

test "a voided record doesn't change which of two counts at once is named first" {
  var room = Room {}
  room.enter(0, :receive, 1, place: elsewhere)
  room.void(0, room.journals[0].records[0])
  room.enter(0, :count, 40, (5, 5))
  room.enter(1, :count, 38, (5, 5))
  expect report_on(room.merged()).contains("both ann's 40 at 00:05 and bob's 38")
}

// The same work twice: with some mistakes that are voided sooner or later, and with none.
fn with_and_without_mistakes(edit rng: random.Rng) -> (Room, Room) {
  var messy = Room {}, clean = Room {}, mistakes = List<Record>()
  for _ in 0..16 {
    (scanner, peer) = (rng.below(3), rng.below(3))
    messy.tell(peer, scanner)
    clean.tell(peer, scanner)
    for mistake in mistakes {
      if messy.journals[scanner].records.has(mistake) and rng.chance(0.2) {
        messy.void(scanner, mistake)
      }
    }

    (kind, boxes) = (Kind.all[rng.below(3)], Boxes(rng.below(4)))
    minutes = (rng.below(9), rng.between(8, 12))
    is_late = rng.chance(0.3)
    if rng.chance(0.3) {
      wrong = rng.below(20)
      messy.enter(scanner, kind, boxes, (wrong, wrong), [here, elsewhere][rng.below(2)], is_late)
      mistakes.extend(messy.journals[scanner].records.last_items(1))
    } else {
      messy.enter(scanner, kind, boxes, minutes, here, is_late)
      clean.enter(scanner, kind, boxes, minutes, here, is_late)
    }
  }

  for mistake in mistakes { messy.void(mistake.stamp.scanner, mistake) }
  (messy, clean)
}

test "apart from its corrections, a report is as if no voided record had been made" (seed: u32) {
  var rng = random.new(seed)
  (messy, clean) = with_and_without_mistakes(edit rng)
  expect without_voided(messy.merged()) == clean.merged()
  expect Report { ..Report.of(messy.merged(rng.below(3))), corrections: [] }
    == Report { ..Report.of(clean.merged()), corrections: [] }
}

test "a spare's corrections follow the old scanner's, and the two are one voider" {
  var room = Room.with_spares([0])
  for serial in [0, 1, 3] {
    room.enter(serial, :receive, Boxes(serial), (1, 1), is_late: true)
  }

  for serial in [0, 2, 3] {
    room.tell(1, serial)
    room.void(serial, room.journals[1].records[0])
  }

  expect rows(room.merged(each(0..4))) == [
    "late receive ann A1 amox 0 00:01",
    "late receive ann A1 amox 3 00:01",
    "late receive bob A1 amox 1 00:01 (voided by ann, cy)",
  ]
}
