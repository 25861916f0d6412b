import random
import ./printed { report_on, rows_under }
import ./record { Boxes, Kind }
import ./report { Report }
import ./samples { Room, elsewhere, here, names }

fn rows(journal: Journal) -> List<Text> { rows_under("Corrections", report_on(journal)) }

test "each late or voided record is listed once, in record order, however they arrived" {
  var room = Room {}
  room.enter(2, :receive, 1, (1, 1), is_late: true)
  room.enter(1, :count, 2, (9, 9))
  room.enter(1, :count, 3, (9, 9))
  room.enter(1, :withdraw, 4, (2, 3), is_late: true)
  records = copy room.journals[1].records
  room.tell(1, 0)
  room.tell(1, 2)
  room.void(2, records[2])
  room.void(0, records[2])
  room.void(1, records[0])
  expect rows(room.merged(each(0..3))) == [
    "count bob A1 amox 2 00:09 (voided by bob)",
    "late withdraw bob A1 amox 4 00:02..00:03 (voided by ann, cy)",
    "late receive cy A1 amox 1 00:01",
  ]
}

test "a voided record doesn't change which of two counts at once is named first" {
  var room = Room {}
  room.enter(0, :receive, 1, place: elsewhere)
  room.void(0, room.journals[0].records[0])
  room.enter(0, :count, 40, (5, 5))
  room.enter(1, :count, 38, (5, 5))
  expect report_on(room.merged()).contains("both ann's 40 at 00:05 and bob's 38")
}

// The same work twice: with some mistakes that are voided sooner or later, and with none.
fn with_and_without_mistakes(edit rng: random.Rng) -> (Room, Room) {
  var messy = Room {}, clean = Room {}, mistakes = List<Record>()
  for _ in 0..16 {
    (scanner, peer) = (rng.below(3), rng.below(3))
    messy.tell(peer, scanner)
    clean.tell(peer, scanner)
    for mistake in mistakes {
      if messy.journals[scanner].records.has(mistake) and rng.chance(0.2) {
        messy.void(scanner, mistake)
      }
    }

    (kind, boxes) = (Kind.all[rng.below(3)], Boxes(rng.below(4)))
    minutes = (rng.below(9), rng.between(8, 12))
    is_late = rng.chance(0.3)
    if rng.chance(0.3) {
      wrong = rng.below(20)
      messy.enter(scanner, kind, boxes, (wrong, wrong), [here, elsewhere][rng.below(2)], is_late)
      mistakes.extend(messy.journals[scanner].records.last_items(1))
    } else {
      messy.enter(scanner, kind, boxes, minutes, here, is_late)
      clean.enter(scanner, kind, boxes, minutes, here, is_late)
    }
  }

  for mistake in mistakes { messy.void(mistake.stamp.scanner, mistake) }
  (messy, clean)
}

test "apart from its corrections, a report is as if no voided record had been made" (seed: u32) {
  var rng = random.new(seed)
  (messy, clean) = with_and_without_mistakes(edit rng)
  expect without_voided(messy.merged()) == clean.merged()
  expect Report { ..Report.of(messy.merged(rng.below(3))), corrections: [] }
    == Report { ..Report.of(clean.merged()), corrections: [] }
}

test "a void cancels a spare's record ahead of the old scanner's, however they arrived" {
  var room = Room.with_spares([1, 1])
  for serial in [1, 3, 4] { room.enter(serial, :withdraw, 5) }
  var journal = room.merged(each(0..5))
  entry = journal.records[0].entry
  for serial in [4, 3, 1] {
    id = to_void(1, entry, journal)
    expect id?.serial == serial
    journal.enter(0, entry, id)
  }

  expect to_void(1, entry, journal) is none
}

test "a spare's corrections follow the old scanner's, and the two are one voider" {
  var room = Room.with_spares([0])
  for serial in [0, 1, 3] {
    room.enter(serial, :receive, Boxes(serial), (1, 1), is_late: true)
  }

  for serial in [0, 2, 3] {
    room.tell(1, serial)
    room.void(serial, room.journals[1].records[0])
  }

  expect rows(room.merged(each(0..4))) == [
    "late receive ann A1 amox 0 00:01",
    "late receive ann A1 amox 3 00:01",
    "late receive bob A1 amox 1 00:01 (voided by ann, cy)",
  ]
}
