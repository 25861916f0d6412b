import random
import ./journal { Journal }
import ./network { Percent }
import ./printed { played, script_of, without_totals }
import ./record { Kind, Record, Serial }
import ./samples { Room, names }
import ./script { Action }

test "a scanner reports just the records that it holds" {
  text = played(script_of(["count ann A1 x 40 09:00", "report bob", "report ann"]))
  expect text.starts_with("== bob holds 0 records ==\nStock\n  none\n")
  expect text.contains("== ann holds 1 record ==\nStock\n  A1  x  40\n")
}

test "a restart leaves a scanner offline or online, as it was" {
  (state, quantity) = each(("offline", "35..40"), ("online", "35"))
  text = played(script_of([
    "{state} bob",
    "crash bob",
    "restart bob",
    "count ann A1 x 40 09:00",
    "sync",
    "withdraw bob A1 x 5 09:00",
  ]))

  expect text.contains("Stock\n  A1  x  {quantity}\n")
}

type Who = Int where 0 <= it < 3
type Line = enter(Who, Kind, u8) | late(Who, Kind, u8) | void(Who, u8) | act(Who, Action) | sync
type Lines = List<Line> where it.size <= 40

// A script's lines and what they should print, worked out with no packets or disks.
data Rehearsal {
  lines: List<Text> = [],
  printed: Text = "",
  room: Room = Room {},
  serials: [Serial; 3] = [0, 1, 2],
  replaced: List<Scanner> = [],
  is_offline: [Bool; 3] = [false; 3],
  is_crashed: [Bool; 3] = [false; 3],
}

// Leaves out the lines that a script isn't allowed to give a crashed scanner.
fn Rehearsal.add(edit self, line: Line) {
  if line is :enter(who, _, _) | :act(who, :crash | :report) and @is_crashed[who] { return }
  if line is :late(who, _, _) | :void(who, _) and @is_crashed[who] { return }
  match line {
    :enter(who, kind, boxes) => {
      @lines.push("{kind.name} {names[who]} A1 amox {boxes} 00:00..01:39")
      @room.enter(@serials[who], kind, boxes)
    }
    :late(who, kind, boxes) => {
      @lines.push("late {kind.name} {names[who]} A1 amox {boxes} 00:00..01:39")
      @room.enter(@serials[who], kind, boxes, is_late: true)
    }
    :void(who, choice) => @void(who, choice)
    :act(who, action) => {
      @lines.push("{action.name} {names[who]}")
      match action {
        :offline | :online => @is_offline[who] = action is :offline
        :crash | :restart => @is_crashed[who] = action is :crash
        :report => @report(who)
      }
    }
    :sync => {
      @lines.push("sync")
      reachable = [0, 1, 2].filter(who => not @is_offline[who] and not @is_crashed[who])
      for from in reachable {
        for to in reachable { @room.tell(@serials[from], @serials[to]) }
      }
    }
  }
}

fn Rehearsal.report(edit self, who: Who) {
  journal = @room.journals[@serials[who]]
  lacking = @room.merged().records.filter(record => {
    @replaced.has(record.stamp.scanner) and not journal.records.has(record)
  })

  @printed.add("{titled_report(who, journal, lacking)}\n")
}

fn Rehearsal.replace(edit self, who: Who) {
  @lines.push("replace {names[who]}")
  @serials[who] = 3 + @replaced.size
  @replaced.push(who)
  @is_offline[who] = false
  @is_crashed[who] = false
}

// Voids the line of one of the records that the scanner holds and doesn't know to be voided.
fn Rehearsal.void(edit self, who: Who, choice: Int) {
  held = @room.journals[@serials[who]].records
  standing = held.filter(record => {
    record.voids is none and not held.any(other => other.voids == record.stamp.id())
  })

  if standing.is_empty() { return }
  line = standing[choice % standing.size].line(names)
  matching = standing.filter(record => record.line(names) == line)
  @lines.push("void {names[who]} {line}")
  @room.void(@serials[who], matching[matching.size - 1])
}

fn titled_report(reporter: Scanner?, journal: Journal, overdue: [Record] = []) -> Text {
  holder = reporter.map(who => names[who]) else "Every scanner"
  held = journal.records.size.with_noun("record", "records")
  var report = Report.of(journal)
  if reporter is some(who) { report = report.made_by(Reporter(who, journal, overdue)) }
  "== {holder} holds {held} ==\n{printing.text(report, names)}"
}

// There are no delays here, since a late packet may bring records from a scanner that's gone
// offline. network.tests has those.
test "each scanner reports what it made, and what a sync could bring it" (
  lines: Lines,
  loss: Percent,
  repeats: Percent,
  seed: Int,
) {
  set_time_limit(120s)
  var rehearsal = Rehearsal {}
  for line in lines { rehearsal.add(line) }

  // One more round shows who can still reach whom.
  for who in 0..3 { rehearsal.add(:enter(who, :receive, 1)) }
  rehearsal.add(:sync)
  for who in 0..3 { rehearsal.add(:act(who, :report)) }

  reports = without_totals(played(script_of(rehearsal.lines), Faults { loss, repeats }, seed))
  expect reports == rehearsal.printed + titled_report(none, rehearsal.room.merged())
}

// Some work, and then a replacement.
data Shift { lines: FewLines, ends_with_sync: Bool, broken: Who }
type FewLines = List<Line> where it.size <= 8
type Shifts = List<Shift> where it.size <= 4

test "a spare reports what it made or fetched, and a script is refused just if a record is lost" (
  shifts: Shifts,
  loss: Percent,
  seed: Int,
) {
  set_time_limit(120s)
  var rehearsal = Rehearsal { room: Room.with_spares(shifts.map(shift => Scanner(shift.broken))) }
  for shift in shifts {
    for line in shift.lines { rehearsal.add(line) }
    if shift.ends_with_sync { rehearsal.add(:sync) }
    rehearsal.replace(shift.broken)
    for who in 0..3 { rehearsal.add(:act(who, :report)) }
  }

  made = rehearsal.room.merged()
  left = rehearsal.serials.flat_map(serial => rehearsal.room.journals[serial].records)
  if made.records.all(record => left.has(record)) {
    reports = without_totals(played(script_of(rehearsal.lines), Faults { loss }, seed))
    expect reports == rehearsal.printed + titled_report(none, made)
  } else {
    expect played(script_of(rehearsal.lines), Faults { loss }, seed) fails Invalid { .. }
  }
}

test "a spare fetches the records, and carries on under the same name" {
  input = """
    scanners ann bob
    count ann A1 x 40 08:00
    withdraw bob A1 x 5 09:00
    sync
    replace bob
    sync
    withdraw bob A1 x 2 10:00
    report bob
    """

  expect played(input) == """
    == bob holds 3 records ==
    Stock
      A1  x  33
    Unexplained differences
      none
    Shelves to recount
      none

    == Every scanner holds 3 records ==
    Stock
      A1  x  33
    Unexplained differences
      none
    Shelves to recount
      none
    Network
      ticks 6, packets sent 16, repeated 0, lost 0
      crashes 0, unsaved records dropped and fetched again 0
      scanners replaced 1

    """
}

test "a spare starts with no records" {
  input = """
    scanners ann bob
    count ann A1 x 40 08:00
    sync
    report bob
    replace bob
    report bob
    """

  expect played(input) == """
    == bob holds 1 record ==
    Stock
      A1  x  40
    Unexplained differences
      none
    Shelves to recount
      none

    == bob holds 0 records ==
    Stock
      none
    Unexplained differences
      none
    Shelves to recount
      none

    == Every scanner holds 1 record ==
    Stock
      A1  x  40
    Unexplained differences
      none
    Shelves to recount
      none
    Network
      ticks 4, packets sent 10, repeated 0, lost 0
      crashes 0, unsaved records dropped and fetched again 0
      scanners replaced 1

    """
}

test "a spare hasn't seen what the old scanner had" {
  input = """
    scanners ann bob
    withdraw ann A1 x 5 09:00
    sync
    replace bob
    count bob A1 x 40 09:00
    """

  expect played(input) == """
    == Every scanner holds 2 records ==
    Stock
      A1  x  35..40
    Unexplained differences
      none
    Shelves to recount
      A1  x (order unknown)
    Network
      ticks 4, packets sent 11, repeated 0, lost 0
      crashes 0, unsaved records dropped and fetched again 0
      scanners replaced 1

    """
}

test "a spare is running and online, and can correct the old scanner's record" {
  input = """
    scanners ann bob
    count bob A1 x 4 08:00
    sync
    offline bob
    crash bob
    replace bob
    sync
    void bob count bob A1 x 4 08:00
    late count bob A1 x 40 08:00
    """

  expect played(input) == """
    == Every scanner holds 3 records ==
    Stock
      A1  x  40
    Unexplained differences
      none
    Shelves to recount
      none
    Corrections
      count bob A1 x 4 08:00 (voided by bob)
      late count bob A1 x 40 08:00
    Network
      ticks 6, packets sent 15, repeated 0, lost 0
      crashes 1, unsaved records dropped and fetched again 0
      scanners replaced 1

    """
}

test "a spare can itself be replaced" {
  input = """
    scanners ann bob
    count ann A1 x 40 08:00
    sync
    replace ann
    sync
    replace bob
    sync
    count bob A1 x 35 10:00
    sync
    replace bob
    sync
    report bob
    """

  expect played(input) == """
    == bob holds 2 records ==
    Stock
      A1  x  35
    Unexplained differences
      A1  x  shortage of 5 between ann's 40 at 08:00 and bob's 35 at 10:00 (awaiting ann)
    Shelves to recount
      A1  x (shortage)

    == Every scanner holds 2 records ==
    Stock
      A1  x  35
    Unexplained differences
      A1  x  shortage of 5 between ann's 40 at 08:00 and bob's 35 at 10:00
    Shelves to recount
      A1  x (shortage)
    Network
      ticks 10, packets sent 25, repeated 0, lost 0
      crashes 0, unsaved records dropped and fetched again 0
      scanners replaced 3

    """
}

fn loss_at(line_number: Int, name: Str) -> Invalid {
  Invalid {
    line_number,
    message: "replacing {name} loses a record that no other scanner has saved",
  }
}

test "a script is refused at the line that threw away a record's last copy" {
  (rest, loss) = each(
    ("replace bob", loss_at(3, "bob")),
    ("offline bob\nsync\ncrash bob\nreplace bob\nreplace ann", loss_at(6, "bob")),
    ("replace bob\ncount bob A1 x 40 08:00\nsync\nreplace bob", loss_at(3, "bob")),
    ("sync\nreplace bob\nreplace cy\nreplace ann", loss_at(6, "ann")),
    ("tick 1\nreplace bob\ncrash ann", loss_at(4, "bob")),
  )

  _ = played(script_of(["count bob A1 x 40 08:00", rest])) catch e {
    expect e == loss
    return
  }

  panic("the record is lost")
}

test "one other copy of a record is enough, even if it's unsaved or out of reach" {
  before = each("tick 1", "sync\noffline ann\ncrash cy", "sync\nreplace ann")
  text = played(script_of([
    "count bob A1 x 40 08:00",
    before,
    "replace bob",
    "withdraw bob A1 x 5 09:00",
  ]))
  expect text.starts_with("== Every scanner holds 2 records ==\nStock\n  A1  x  35\n")
}

test "a spare's record follows the old scanner's once it has seen it" {
  (wait, quantity) = each(("tick 0", "35..40"), ("sync", "40"))
  text = played(script_of([
    "withdraw bob A1 x 5 09:00",
    "sync",
    "replace bob",
    wait,
    "count bob A1 x 40 09:00",
  ]))
  expect text.contains("Stock\n  A1  x  {quantity}\n")
}

test "a record that's still on its way when the script ends isn't lost" {
  input = """
    scanners ann bob
    withdraw bob A1 x 5 09:00
    tick 4
    replace bob
    """

  expect played(input, Faults { loss: 20, repeats: 10, max_delay: 3 }, 6) == """
    == Every scanner holds 1 record ==
    Stock
      A1  x  unknown (net movement -5)
    Unexplained differences
      none
    Shelves to recount
      A1  x (never counted)
    Network
      ticks 9, packets sent 24, repeated 5, lost 8
      crashes 0, unsaved records dropped and fetched again 0
      scanners replaced 1

    """
}

test "a record that was never sent is lost, though a request for it is on its way" {
  input = "scanners ann bob\nwithdraw bob A1 x 5 09:00\ntick 1\nreplace bob"
  expect played(input, Faults { max_delay: 1 }, 1) fails Invalid {
    line_number: 4,
    message: "replacing bob loses a record that no other scanner has saved",
  }
}

// The reports without the network's numbers, or else why the script was refused.
fn verdict_on(lines: [Text], faults: Faults, seed: Int) -> Text {
  text = played(script_of(lines), faults, seed) catch e {
    return "line {e.line_number}: {e.message}"
  }

  without_totals(text)
}

test "waiting at the end of a script changes neither its report nor its refusal" (seed: Int) {
  var rng = random.new(seed)
  wait = names.map(name => "restart {name}\nonline {name}") + ["tick 50"]
  for _ in 0..20 {
    var lines = List<Text>()
    for boxes in 0..rng.between(1, 3) {
      broken = names[rng.below(3)]
      lines.push("receive {broken} A1 x {boxes} 09:00\ntick {rng.below(15)}\nreplace {broken}")
      if rng.chance(0.3) { lines.push("offline {names[rng.below(3)]}") }
    }

    if rng.chance(0.3) { lines.push("crash {names[rng.below(3)]}") }
    faults = Faults { loss: rng.below(40), repeats: rng.below(40), max_delay: u8(rng.below(10)) }
    expect verdict_on(lines, faults, seed) == verdict_on(lines + wait, faults, seed)
  }
}
