// Builds journals for tests, with no network.
import random
import ./fleet { Fleet }
import ./journal { Journal }
import ./order { Event, Timeline }
import ./record { Boxes, Content, Entry, Kind, Place, Record, Scanner, Serial, Window }

pub type Few = Int where 1 <= it <= 5

pub const names: List<Text> = ["ann", "bob", "cy"]

pub const here = Place { shelf: "A1", lot: "amox" }
pub const elsewhere = Place { shelf: "B2", lot: "amox" }

pub fn receipt(boxes: Boxes, is_late: Bool = false) -> Content {
  window = Window { earliest: 0, latest: 0 }
  :entry(Entry { kind: :receive, place: here, boxes, window, is_late })
}

// Three scanners, which only hear of each other's records when a test says so.
pub data Room { journals: List<Journal> = List.filled(3, Journal(Fleet { scanners: 3 })) }

// The same three, and then a spare for each of these scanners.
pub fn Room.with_spares(spares: [Scanner]) -> Room {
  fleet = Fleet { scanners: 3, spares }
  Room { journals: List.filled(fleet.size(), Journal(fleet)) }
}

pub fn Room.enter(
  edit self,
  serial: Serial,
  kind: Kind,
  boxes: Boxes,
  minutes: (Int, Int) = (0, 99),
  place: Place = here,
  is_late: Bool = false,
) {
  window = Window { earliest: minutes.0, latest: minutes.1 }
  @journals[serial].enter(serial, :entry(Entry { kind, place, boxes, window, is_late }))
}

pub fn Room.void(edit self, serial: Serial, record: Record) {
  @journals[serial].enter(serial, :void(record.stamp.id()))
}

pub fn Room.tell(edit self, from: Serial, to: Serial) {
  for record in copy @journals[from].records { @journals[to].merge(record) }
}

// What one scanner holds once it has heard from them all.
pub fn Room.merged(self, serial: Serial = 0) -> Journal {
  var merged = @journals[serial]
  for journal in @journals {
    for record in journal.records { merged.merge(record) }
  }

  merged
}

pub fn Room.events(self) -> List<Event> { Timeline.of(@merged()).events.get(here) else [] }

// One box is missing, among movements of even sizes that have too many orderings to try.
pub fn undecidable_room() -> Room {
  var room = Room {}
  room.enter(0, :count, 999)
  room.enter(0, :count, 998)
  for _ in 0..100 {
    room.enter(1, :withdraw, 2)
    room.enter(2, :withdraw, 4)
  }

  room
}

// This many rooms whose clocks are honest, and as many again where some times are wrong. Then
// the same with late records. Each kind has one more room, with spares.
pub fn random_rooms(seed: u32, count: Size) -> List<Room> {
  var rng = random.new(seed), rooms = List<Room>()
  for late_chance in [0.0, 0.4] {
    for wrong_time_chance in [0.0, 0.3] {
      for _ in 0..count {
        rooms.push(random_room(edit rng, wrong_time_chance, late_chance, []))
      }

      rooms.push(random_room(edit rng, wrong_time_chance, late_chance, [1, 0, 1]))
    }
  }

  rooms
}

// A few records, with small numbers so that windows overlap and counts often add up. The nth
// record's window includes minute n, unless it's late or its time is wrong.
fn random_room(
  edit rng: random.Rng,
  wrong_time_chance: F64,
  late_chance: F64,
  spares: [Scanner],
) -> Room {
  var room = Room.with_spares(spares)
  slack = rng.between(1, 8)
  for minute in 10..rng.between(13, 17) {
    serial = rng.below(room.journals.size)
    if rng.chance(0.3) { room.tell(rng.below(room.journals.size), serial) }
    kind = [Kind.count, :count, :receive, :withdraw][rng.below(4)]
    is_late = rng.chance(late_chance)
    happened = if is_late { rng.between(8, minute) } else { minute }
    shown = if rng.chance(wrong_time_chance) { rng.between(7, 25) } else { happened }
    minutes = (shown - rng.below(slack), shown + rng.below(slack))
    place = if rng.chance(0.1) { elsewhere } else { here }
    room.enter(serial, kind, Boxes(rng.between(1, 4)), minutes, place, is_late)
  }

  room
}

// Rooms where one lot is counted often, and seldom at a quiet moment, so that it has several
// differences close together.
pub fn busy_rooms(seed: u32, count: Size) -> List<Room> {
  var rng = random.new(seed), rooms = List<Room>()
  for _ in 0..count {
    var room = Room {}
    for turn in 1..=4 {
      minute = 10 * turn
      room.enter(0, :count, Boxes(rng.between(0, 9)), (minute, minute))
      if rng.chance(0.3) { continue }
      kind = [Kind.count, :receive, :withdraw][rng.below(3)]
      room.enter(rng.between(1, 2), kind, Boxes(rng.between(1, 5)), (minute - 1, minute + 1))
    }

    rooms.push(room)
  }

  rooms
}

// A room with too many records to try every ordering, whose times say little or nothing. Scanners
// seldom hear from each other, so that a movement is around many counts.
pub fn long_room(seed: u32) -> Room {
  var rng = random.new(seed), room = Room.with_spares([1]), stock = 500
  slack = [3, 10, 99][rng.below(3)]
  tell_chances = room.journals.map(_ => [0.0, 0.2, 0.8][rng.below(3)])
  for minute in 100..140 {
    serial = rng.below(room.journals.size)
    if rng.chance(tell_chances[serial]) { room.tell(rng.below(room.journals.size), serial) }
    kind = [Kind.count, :count, :receive, :withdraw][rng.below(4)]
    moved = rng.between(1, 5)
    stock += match kind {
      :count => if rng.chance(0.4) { rng.between(-10, 10) } else { 0 }
      :receive => moved
      :withdraw => -moved
    }

    boxes = Boxes(if kind is :count { stock } else { moved })
    room.enter(serial, kind, boxes, (minute - slack, minute), is_late: rng.chance(0.05))
  }

  room
}
