// A model of which records each scanner holds as a script is played. It has no network.
import ./awaiting { Reporter }
import ./journal { Journal }
import ./printing
import ./record { Kind, Record, Scanner, Serial }
import ./report { Report }
import ./samples { Room, names }
import ./script { Action }

pub type Who = Int where 0 <= it < 3
pub type Line = enter(Who, Kind, u8) | late(Who, Kind, u8) | void(Who, u8) | act(Who, Action) | sync

// A script's lines and what they should print, worked out with no packets or disks.
pub data Rehearsal {
  lines: List<Text> = [],
  printed: Text = "",
  room: Room = Room {},
  serials: [Serial; 3] = [0, 1, 2],
  replaced: List<Scanner> = [],
  is_offline: [Bool; 3] = [false; 3],
  is_crashed: [Bool; 3] = [false; 3],
}

// Leaves out the lines that a script isn't allowed to give a crashed scanner.
pub fn Rehearsal.add(edit self, line: Line) {
  if line is :enter(who, _, _) | :act(who, :crash | :report) and @is_crashed[who] { return }
  if line is :late(who, _, _) | :void(who, _) and @is_crashed[who] { return }
  match line {
    :enter(who, kind, boxes) => {
      @lines.push("{kind.name} {names[who]} A1 amox {boxes} 00:00..01:39")
      @room.enter(@serials[who], kind, boxes)
    }
    :late(who, kind, boxes) => {
      @lines.push("late {kind.name} {names[who]} A1 amox {boxes} 00:00..01:39")
      @room.enter(@serials[who], kind, boxes, is_late: true)
    }
    :void(who, choice) => @void(who, choice)
    :act(who, action) => {
      @lines.push("{action.name} {names[who]}")
      match action {
        :offline | :online => @is_offline[who] = action is :offline
        :crash | :restart => @is_crashed[who] = action is :crash
        :report => @report(who)
      }
    }
    :sync => {
      @lines.push("sync")
      reachable = [0, 1, 2].filter(who => not @is_offline[who] and not @is_crashed[who])
      for from in reachable {
        for to in reachable { @room.tell(@serials[from], @serials[to]) }
      }
    }
  }
}

fn Rehearsal.report(edit self, who: Who) {
  journal = @room.journals[@serials[who]]
  lacking = @room.merged().records.filter(record => {
    @replaced.has(record.stamp.scanner) and not journal.records.has(record)
  })

  @printed.add("{titled_report(who, journal, lacking)}\n")
}

pub fn Rehearsal.replace(edit self, who: Who) {
  @lines.push("replace {names[who]}")
  @serials[who] = 3 + @replaced.size
  @replaced.push(who)
  @is_offline[who] = false
  @is_crashed[who] = false
}

// Voids the line of one of the records that the scanner holds and doesn't know to be voided.
fn Rehearsal.void(edit self, who: Who, choice: Int) {
  held = @room.journals[@serials[who]].records
  standing = held.filter(record => {
    record.content is :entry(_) and not held.any(other => other.content == :void(record.stamp.id()))
  })

  if standing.is_empty() { return }
  line = standing[choice % standing.size].line(names)
  matching = standing.filter(record => record.line(names) == line)
  @lines.push("void {names[who]} {line}")
  @room.void(@serials[who], matching[matching.size - 1])
}

pub fn titled_report(reporter: Scanner?, journal: Journal, overdue: [Record] = []) -> Text {
  holder = reporter.map(who => names[who]) else "Every scanner"
  held = journal.records.size.with_noun("record", "records")
  var report = Report.of(journal)
  if reporter is some(who) { report = report.made_by(Reporter(who, journal, overdue)) }
  "== {holder} holds {held} ==\n{printing.text(report, names)}"
}
