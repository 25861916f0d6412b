// What a scanner records: a count, a receipt, a withdrawal or a void, with what it had seen.

pub type Boxes = u32

// A scanner's position in the stockroom's list of scanners.
pub type Scanner = Size

// Tells apart the devices that have had one scanner's name. A spare can't know how many records the
// old one made, so each device numbers its own.
pub type Serial = Size

// Minutes since midnight on the first day.
pub type Minute = Int where it >= 0

// The bounds on when something happened. Both ends are included.
pub data Window { earliest: Minute, latest: Minute } where earliest <= latest

// The hours carry on past 24 on later days.
pub fn Window.text(self) -> Text {
  if @earliest == @latest {
    clock_time(@earliest)
  } else {
    "{clock_time(@earliest)}..{clock_time(@latest)}"
  }
}

fn clock_time(minute: Minute) -> Text { "{(minute / 60).zero_pad(2)}:{(minute % 60).zero_pad(2)}" }

// Stock is tracked apart for each lot on each shelf.
pub data Place { shelf: Text, lot: Text }

pub type Kind = count | receive | withdraw

// What the clerk enters. A late entry is made some time after the boxes were counted or moved.
pub data Entry { kind: Kind, place: Place, boxes: Boxes, window: Window, is_late: Bool = false }

// The script line that makes this entry on the scanner named `maker`.
pub fn Entry.line(self, maker: Str) -> Text {
  prefix = if @is_late { "late " } else { "" }
  "{prefix}{@kind.name} {maker} {@place.shelf} {@place.lot} {@boxes} {@window.text()}"
}

// Says who made a record, and how many of each device's records it held just before.
pub data Stamp { scanner: Scanner, serial: Serial, seen: List<Size> } where serial < seen.size

// A void only names the record that it cancels.
pub type Content = entry(Entry) | void(Id)

pub data Record { stamp: Stamp, content: Content }

// This is for code that never meets a void, which each caller has to prove.
pub fn Record.entry(self) -> read Entry {
  proved require @content is :entry(_)
  claim @content == :entry(result)

  :entry(entry) = @content else panic("a void has no entry")
  entry
}

// A void is neither late nor ordinary.
pub fn Record.is_late(self) -> Bool { @content is :entry(entry) and entry.is_late }
pub fn Record.is_ordinary(self) -> Bool { @content is :entry(entry) and not entry.is_late }

// The script line of a record that isn't a void. `names` are the scanners' names.
pub fn Record.line(self, names: [Text]) -> Text {
  :entry(entry) = @content else panic("a report never shows a void's own line")
  entry.line(names[@stamp.scanner])
}

// Each device numbers its own records from 1.
pub fn Stamp.number(self) -> Int { @seen[@serial] + 1 }

// Names one record. Ids sort in record order: by maker, and then as entered.
pub data Id { scanner: Scanner, serial: Serial, number: Int }

pub Id is Ordered

pub fn Stamp.id(self) -> Id { Id { scanner: @scanner, serial: @serial, number: @number() } }

pub fn Stamp.had_seen(self, other: Stamp) -> Bool {
  @seen.get(other.serial) is some(held) and other.number() <= held
}

test "a scanner has seen the records that it held, and no others" {
  stamp = Stamp { scanner: 0, serial: 0, seen: [1, 2] }
  expect stamp.had_seen(Stamp { scanner: 0, serial: 0, seen: [0, 0] })
  expect stamp.had_seen(Stamp { scanner: 1, serial: 1, seen: [0, 1] })
  expect not stamp.had_seen(Stamp { scanner: 1, serial: 1, seen: [0, 2] })
  expect not stamp.had_seen(stamp)
}
