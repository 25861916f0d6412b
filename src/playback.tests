import ./journal { Journal }
import ./network { Percent }
import ./printed { played, script_of, without_totals }
import ./record { Kind, Record, Serial }
import ./samples { Room, names }
import ./script { Action }

test "a scanner reports just the records that it holds" {
  text = played(script_of(["count ann A1 x 40 09:00", "report bob", "report ann"]))
  expect text.starts_with("== bob holds 0 records ==\nStock\n  none\n")
  expect text.contains("== ann holds 1 record ==\nStock\n  A1  x  40\n")
}

test "a restart leaves a scanner offline or online, as it was" {
  (state, quantity) = each(("offline", "35..40"), ("online", "35"))
  text = played(script_of([
    "{state} bob",
    "crash bob",
    "restart bob",
    "count ann A1 x 40 09:00",
    "sync",
    "withdraw bob A1 x 5 09:00",
  ]))

  expect text.contains("Stock\n  A1  x  {quantity}\n")
}

type Who = Int where 0 <= it < 3
type Line = enter(Who, Kind, u8) | late(Who, Kind, u8) | void(Who, u8) | act(Who, Action) | sync
type Lines = List<Line> where it.size <= 40

// A script's lines and what they should print, worked out with no packets or disks.
data Rehearsal {
  lines: List<Text> = [],
  printed: Text = "",
  room: Room = Room {},
  serials: [Serial; 3] = [0, 1, 2],
  replaced: List<Scanner> = [],
  is_offline: [Bool; 3] = [false; 3],
  is_crashed: [Bool; 3] = [false; 3],
}

// Leaves out the lines that a script isn't allowed to give a crashed scanner.
fn Rehearsal.add(edit self, line: Line) {
  if line is :enter(who, _, _) | :act(who, :crash | :report) and @is_crashed[who] { return }
  if line is :late(who, _, _) | :void(who, _) and @is_crashed[who] { return }
  match line {
    :enter(who, kind, boxes) => {
      @lines.push("{kind.name} {names[who]} A1 amox {boxes} 00:00..01:39")
      @room.enter(@serials[who], kind, boxes)
    }
    :late(who, kind, boxes) => {
      @lines.push("late {kind.name} {names[who]} A1 amox {boxes} 00:00..01:39")
      @room.enter(@serials[who], kind, boxes, is_late: true)
    }
    :void(who, choice) => @void(who, choice)
    :act(who, action) => {
      @lines.push("{action.name} {names[who]}")
      match action {
        :offline | :online => @is_offline[who] = action is :offline
        :crash | :restart => @is_crashed[who] = action is :crash
        :report => @report(who)
      }
    }
    :sync => {
      @lines.push("sync")
      reachable = [0, 1, 2].filter(who => not @is_offline[who] and not @is_crashed[who])
      for from in reachable {
        for to in reachable { @room.tell(@serials[from], @serials[to]) }
      }
    }
  }
}

fn Rehearsal.report(edit self, who: Who) {
  journal = @room.journals[@serials[who]]
  lacking = @room.merged().records.filter(record => {
    @replaced.has(record.stamp.scanner) and not journal.records.has(record)
  })

  @printed.add("{titled_report(who, journal, lacking)}\n")
}

fn Rehearsal.replace(edit self, who: Who) {
  @lines.push("replace {names[who]}")
  @serials[who] = 3 + @replaced.size
  @replaced.push(who)
  @is_offline[who] = false
  @is_crashed[who] = false
}

// Voids the line of one of the records that the scanner holds and doesn't know to be voided.
fn Rehearsal.void(edit self, who: Who, choice: Int) {
  held = @room.journals[@serials[who]].records
  standing = held.filter(record => {
    record.voids is none and not held.any(other => other.voids == record.stamp.id())
  })

  if standing.is_empty() { return }
  line = standing[choice % standing.size].line(names)
  matching = standing.filter(record => record.line(names) == line)
  @lines.push("void {names[who]} {line}")
  @room.void(@serials[who], matching[matching.size - 1])
}

fn titled_report(reporter: Scanner?, journal: Journal, overdue: [Record] = []) -> Text {
  holder = reporter.map(who => names[who]) else "Every scanner"
  held = journal.records.size.with_noun("record", "records")
  var report = Report.of(journal)
  if reporter is some(who) { report = report.made_by(Reporter(who, journal, overdue)) }
  "== {holder} holds {held} ==\n{printing.text(report, names)}"
}

// There are no delays here, since a late packet may bring records from a scanner that's gone
// offline. network.tests has those.
test "each scanner reports what it made, and what a sync could bring it" (
  lines: Lines,
  loss: Percent,
  repeats: Percent,
  seed: Int,
) {
  set_time_limit(120s)
  var rehearsal = Rehearsal {}
  for line in lines { rehearsal.add(line) }

  // One more round shows who can still reach whom.
  for who in 0..3 { rehearsal.add(:enter(who, :receive, 1)) }
  rehearsal.add(:sync)
  for who in 0..3 { rehearsal.add(:act(who, :report)) }

  reports = without_totals(played(script_of(rehearsal.lines), Faults { loss, repeats }, seed))
  expect reports == rehearsal.printed + titled_report(none, rehearsal.room.merged())
}

// Some work, and then a replacement.
data Shift { lines: FewLines, ends_with_sync: Bool, broken: Who }
type FewLines = List<Line> where it.size <= 8
type Shifts = List<Shift> where it.size <= 4

test "a spare reports what it made or fetched, and a script is refused just if a record is lost" (
  shifts: Shifts,
  loss: Percent,
  seed: Int,
) {
  set_time_limit(120s)
  var rehearsal = Rehearsal { room: Room.with_spares(shifts.map(shift => Scanner(shift.broken))) }
  for shift in shifts {
    for line in shift.lines { rehearsal.add(line) }
    if shift.ends_with_sync { rehearsal.add(:sync) }
    rehearsal.replace(shift.broken)
    for who in 0..3 { rehearsal.add(:act(who, :report)) }
  }

  made = rehearsal.room.merged()
  left = rehearsal.serials.flat_map(serial => rehearsal.room.journals[serial].records)
  if made.records.all(record => left.has(record)) {
    reports = without_totals(played(script_of(rehearsal.lines), Faults { loss }, seed))
    expect reports == rehearsal.printed + titled_report(none, made)
  } else {
    expect played(script_of(rehearsal.lines), Faults { loss }, seed) fails Invalid { .. }
  }
}
