// Makes up a script for a stockroom whose true stock is known, to compare a report with.
import cli
import random
import ./layout
import ./record { Boxes, Entry, Kind, Minute, Place, Scanner, Window }
import ./script { Script, Step }

pub type Positive = u16 where it >= 1
pub type Chance = Int where 0 <= it <= 100

pub data Shape {
  scanners: Positive = 3,  // how many scanners there are
  shelves: Positive = 3,   // how many shelves there are, with two lots on each
  records: u32 = 60,       // how many counts and movements are made
  slack: u16 = 5,          // the most minutes between a true time and each of its bounds
  theft: Chance = 3,       // the percentage of records before which some boxes vanish
}

pub Shape is cli.Cli

const lots = ["lot-1", "lot-2"]

// Without the network, a scanner is this many times less sure of the time.
const offline_slack_factor = 4

// No record can show what was stolen since the last count.
pub data Truth { place: Place, boxes: Int, stolen: Int = 0, stolen_since_count: Int = 0 }

pub data Workday { script: Script, truths: List<Truth> }

type Status = online | offline | crashed

pub fn generate(shape: Shape, seed: Int) -> Workday {
  var rng = random.stream(seed, 1), truths = List<Truth>()
  for shelf in 1..=Int(shape.shelves) {
    name = "S{shelf.zero_pad("{shape.shelves}".size)}"
    for lot in lots {
      truths.push(Truth { place: Place { shelf: name, lot }, boxes: rng.between(20, 60) })
    }
  }

  var statuses = List.filled(shape.scanners, Status.online)
  var steps = List<Step>()
  var now: Minute = 8 * 60
  for _ in 0..shape.records {
    now += rng.below(8)
    scanner = rng.below(shape.scanners)
    steps.append(prepare(scanner, edit statuses[scanner], edit rng))

    chosen = rng.below(truths.size)
    edit truth = truths[chosen]
    if rng.below(100) < shape.theft { truth.steal(edit rng) }
    (kind, boxes) = truth.work(edit rng)
    slack = Int(shape.slack) * if statuses[scanner] is :offline { offline_slack_factor } else { 1 }
    window = Window {
      earliest: now - rng.between(0, min(slack, now)),
      latest: now + rng.between(0, slack),
    }

    steps.push(:enter(scanner, Entry { kind, place: truth.place, boxes, window }))
    steps.push(:tick(1))

    if statuses[scanner] is :online and rng.chance(0.1) {
      statuses[scanner] = :crashed
      steps.push(:act(scanner, :crash))
    }
  }

  names = List.filled_by(shape.scanners, scanner => "scanner{scanner + 1}")
  Workday { script: Script { names, steps }, truths }
}

// Restarts a scanner that's about to be used, and sometimes takes it out of range or brings it
// back.
fn prepare(scanner: Scanner, edit status: Status, edit rng: random.Rng) -> List<Step> {
  (next, action): (Status, script.Action) = match status {
    :crashed => (:online, :restart)
    :online if rng.chance(0.1) => (:offline, :offline)
    :offline if rng.chance(0.2) => (:online, :online)
    :online | :offline => return []
  }

  status = next
  [:act(scanner, action)]
}

fn Truth.steal(edit self, edit rng: random.Rng) {
  stolen = min(@boxes, rng.between(1, 6))
  @boxes -= stolen
  @stolen += stolen
  @stolen_since_count += stolen
}

// Does one job at the shelf, and returns what the clerk enters.
fn Truth.work(edit self, edit rng: random.Rng) -> (Kind, Boxes) {
  if rng.chance(0.3) {
    @stolen_since_count = 0
    return (:count, Boxes(@boxes))
  }

  if @boxes < rng.between(10, 50) {
    received = rng.between(5, 20)
    @boxes += received
    return (:receive, Boxes(received))
  }

  withdrawn = rng.between(1, 10)
  @boxes -= withdrawn
  (:withdraw, Boxes(withdrawn))
}

pub fn Workday.truth_text(self) -> Text {
  layout.columns("What is really on the shelves", @truths.map(truth => truth.row()))
}

fn Truth.row(self) -> List<Text> {
  theft = if @stolen == 0 {
    ""
  } else {
    " ({@stolen} stolen, {@stolen_since_count} since the last count)"
  }

  [@place.shelf, @place.lot, "{@boxes}{theft}"]
}
