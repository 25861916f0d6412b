// Builds journals for tests, with no network.
import ./journal { Journal }
import ./order { Event, Timeline }
import ./record { Boxes, Entry, Kind, Place, Scanner, Window }

pub const here = Place { shelf: "A1", lot: "amox" }
pub const elsewhere = Place { shelf: "B2", lot: "amox" }

// Three scanners, which only hear of each other's records when a test says so.
pub data Room { journals: List<Journal> = List.filled(3, Journal(3)) }

pub fn Room.enter(
  edit self,
  scanner: Scanner,
  kind: Kind,
  boxes: Boxes,
  minutes: (Int, Int) = (0, 99),
  place: Place = here,
) {
  window = Window { earliest: minutes.0, latest: minutes.1 }
  @journals[scanner].enter(scanner, Entry { kind, place, boxes, window })
}

pub fn Room.tell(edit self, from: Scanner, to: Scanner) {
  for record in copy @journals[from].records { @journals[to].merge(record) }
}

// What one scanner holds once it has heard from them all.
pub fn Room.merged(self, scanner: Scanner = 0) -> Journal {
  var merged = @journals[scanner]
  for journal in @journals {
    for record in journal.records { merged.merge(record) }
  }

  merged
}

pub fn Room.events(self) -> List<Event> { Timeline.of(@merged()).events.get(here) else [] }
