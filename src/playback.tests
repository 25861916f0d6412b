import ./journal { Journal }
import ./network { Percent }
import ./record { Kind }
import ./samples { Room }
import ./script { Action }

const names: List<Text> = ["ann", "bob", "cy"]

fn played(lines: [Text], faults: Faults = Faults {}, seed: Int = 1) -> Text {
  play(script.parse("scanners ann bob cy\n{lines.join("\n")}"), faults, seed).text
}

test "a scanner reports just the records that it holds" {
  text = played(["count ann A1 x 40 09:00", "report bob", "report ann"])
  expect text.starts_with("== bob holds 0 records ==\nStock\n  none\n")
  expect text.contains("== ann holds 1 record ==\nStock\n  A1  x  40\n")
}

test "a restart leaves a scanner offline or online, as it was" {
  (state, quantity) = each(("offline", "35..40"), ("online", "35"))
  text = played([
    "{state} bob",
    "crash bob",
    "restart bob",
    "count ann A1 x 40 09:00",
    "sync",
    "withdraw bob A1 x 5 09:00",
  ])

  expect text.contains("Stock\n  A1  x  {quantity}\n")
}

type Who = Int where 0 <= it < 3
type Line = enter(Who, Kind, u8) | act(Who, Action) | sync
type Lines = List<Line> where it.size <= 40

// A script's lines and what they should print, worked out with no packets or disks.
data Rehearsal {
  lines: List<Text> = [],
  printed: Text = "",
  room: Room = Room {},
  is_offline: [Bool; 3] = [false; 3],
  is_crashed: [Bool; 3] = [false; 3],
}

// Leaves out the lines that a script isn't allowed to give a crashed scanner.
fn Rehearsal.add(edit self, line: Line) {
  if line is :enter(who, _, _) | :act(who, :crash | :report) and @is_crashed[who] { return }
  match line {
    :enter(who, kind, boxes) => {
      @lines.push("{kind.name} {names[who]} A1 amox {boxes} 00:00..01:39")
      @room.enter(who, kind, boxes)
    }
    :act(who, action) => {
      @lines.push("{action.name} {names[who]}")
      match action {
        :offline | :online => @is_offline[who] = action is :offline
        :crash | :restart => @is_crashed[who] = action is :crash
        :report => @printed.add("{titled_report(names[who], @room.journals[who])}\n")
      }
    }
    :sync => {
      @lines.push("sync")
      reachable = [0, 1, 2].filter(who => not @is_offline[who] and not @is_crashed[who])
      for from in reachable {
        for to in reachable { @room.tell(from, to) }
      }
    }
  }
}

fn titled_report(holder: Str, journal: Journal) -> Text {
  held = journal.records.size.with_noun("record", "records")
  "== {holder} holds {held} ==\n{Report.of(journal).text(names)}"
}

// There are no delays here, since a late packet may bring records from a scanner that's gone
// offline. network.tests has those.
test "each scanner reports what it made, and what a sync could bring it" (
  lines: Lines,
  loss: Percent,
  repeats: Percent,
  seed: Int,
) {
  set_time_limit(120s)
  var rehearsal = Rehearsal {}
  for line in lines { rehearsal.add(line) }

  // One more round shows who can still reach whom.
  for who in 0..3 { rehearsal.add(:enter(who, :receive, 1)) }
  rehearsal.add(:sync)
  for who in 0..3 { rehearsal.add(:act(who, :report)) }

  (reports, _) = played(rehearsal.lines, Faults { loss, repeats }, seed).cut_text("Network\n")
  expect reports == rehearsal.printed + titled_report("Every scanner", rehearsal.room.merged())
}
