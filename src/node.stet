// The rules that each scanner follows to share its records.
//
// It keeps asking its peers in turn for what it lacks. Nothing is acknowledged and nothing is
// remembered about a peer, so the next request makes up for any lost message or crash.
import ./fleet { Fleet }
import ./journal { Journal }
import ./record { Content, Record, Scanner, Serial }
import ./rules { saw }

const records_per_message = 100

pub type Message = request(held: List<Size>) | reply(records: List<Record>)
pub data Packet { from: Scanner, to: Scanner, message: Message }

pub type Node {
  scanner: Scanner,
  pub readonly serial: Serial,
  pub readonly journal: Journal,
  pub readonly saved: Size = 0,  // how many of the journal's records are on disk
  last_asked: Scanner,
}
  claim @saved <= @journal.records.size
  claim @serial < @journal.positions.size and @scanner == @journal.fleet.scanner_of(@serial)

  // A saved record is never lost or changed.
  claim every method { @has_saved_all_of(old self) }

pub spec fn Node.has_saved_all_of(self, earlier: Node) -> Bool {
  @saved >= earlier.saved
    and every at in 0..earlier.saved { @journal.records.get(at) == earlier.journal.records.get(at) }
}

pub fn Node.new(serial: Serial, fleet: Fleet) -> Node {
  scanner = fleet.scanner_of(serial)
  Node { scanner, serial, journal: Journal(fleet), last_asked: scanner }
}

// A new record is saved before any peer can hear of it. Otherwise a crash could lose it, and its
// number would be given to a different record.
pub fn Node.enter(edit self, take content: Content) {
  claim @saved == @journal.records.size == old @journal.records.size + 1
  claim @journal.records[@saved - 1].content == content

  // It says who made it, and that it had seen all that this scanner held.
  claim @journal.records[@saved - 1].stamp.scanner == old @scanner
  claim every earlier in old @journal.records {
    saw(@journal.records[@saved - 1].stamp, earlier.stamp)
  }

  @journal.enter(@serial, content)
  @save()
}

// The records that this device has made, apart from its first `skipped`.
pub fn Node.made_after(self, skipped: Size) -> List<Record> {
  @journal.positions[@serial][skipped..].map(at => @journal.records[at])
}

pub fn Node.save(edit self) { @saved = @journal.records.size }

// Forgets the records that have arrived since the last save.
pub fn Node.crash(edit self) {
  @journal.truncate(@saved)
  @last_asked = @scanner
}

// Returns none if there's nobody else to ask.
pub fn Node.ask_next_peer(edit self) -> Packet? {
  scanners = @journal.fleet.scanners
  if scanners < 2 { return none }
  @last_asked = (@last_asked + 1) % scanners
  if @last_asked == @scanner { @last_asked = (@last_asked + 1) % scanners }
  Packet { from: @scanner, to: @last_asked, message: :request(@journal.held()) }
}

// Returns the packet to send back, if any.
pub fn Node.receive(edit self, packet: Packet) -> Packet? {
  match packet.message {
    :request(held) => {
      records = @journal.missing_from(held, records_per_message).map(at => @journal.records[at])
      if records.is_empty() { return none }
      Packet { from: @scanner, to: packet.from, message: :reply(records) }
    }
    :reply(records) => {
      for record in records { @journal.merge(record) }
      none
    }
  }
}
