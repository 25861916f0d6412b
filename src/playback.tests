import ./network { Percent }
import ./printed { played, script_of, without_totals }
import ./rehearsal { Line, Rehearsal, Who, titled_report }
import ./samples { Room }

test "a scanner reports just the records that it holds" {
  text = played(script_of(["count ann A1 x 40 09:00", "report bob", "report ann"]))
  expect text.starts_with("== bob holds 0 records ==\nStock\n  none\n")
  expect text.contains("== ann holds 1 record ==\nStock\n  A1  x  40\n")
}

test "a restart leaves a scanner offline or online, as it was" {
  (state, quantity) = each(("offline", "35..40"), ("online", "35"))
  text = played(script_of([
    "{state} bob",
    "crash bob",
    "restart bob",
    "count ann A1 x 40 09:00",
    "sync",
    "withdraw bob A1 x 5 09:00",
  ]))

  expect text.contains("Stock\n  A1  x  {quantity}\n")
}

type Lines = List<Line> where it.size <= 40

// There are no delays here, since a late packet may bring records from a scanner that's gone
// offline. network.tests has those.
test "each scanner reports what it made, and what a sync could bring it" (
  lines: Lines,
  loss: Percent,
  repeats: Percent,
  seed: Int,
) {
  set_time_limit(120s)
  var rehearsal = Rehearsal {}
  for line in lines { rehearsal.add(line) }

  // One more round shows who can still reach whom.
  for who in 0..3 { rehearsal.add(:enter(who, :receive, 1)) }
  rehearsal.add(:sync)
  for who in 0..3 { rehearsal.add(:act(who, :report)) }

  reports = without_totals(played(script_of(rehearsal.lines), Faults { loss, repeats }, seed))
  expect reports == rehearsal.printed + titled_report(none, rehearsal.room.merged())
}

// Some work, and then a replacement.
data Shift { lines: FewLines, ends_with_sync: Bool, broken: Who }
type FewLines = List<Line> where it.size <= 8
type Shifts = List<Shift> where it.size <= 4

test "a spare reports what it made or fetched, and a script is refused just if a record is lost" (
  shifts: Shifts,
  loss: Percent,
  seed: Int,
) {
  set_time_limit(120s)
  var rehearsal = Rehearsal { room: Room.with_spares(shifts.map(shift => Scanner(shift.broken))) }
  for shift in shifts {
    for line in shift.lines { rehearsal.add(line) }
    if shift.ends_with_sync { rehearsal.add(:sync) }
    rehearsal.replace(shift.broken)
    for who in 0..3 { rehearsal.add(:act(who, :report)) }
  }

  made = rehearsal.room.merged()
  left = rehearsal.serials.flat_map(serial => rehearsal.room.journals[serial].records)
  if made.records.all(record => left.has(record)) {
    reports = without_totals(played(script_of(rehearsal.lines), Faults { loss }, seed))
    expect reports == rehearsal.printed + titled_report(none, made)
  } else {
    expect played(script_of(rehearsal.lines), Faults { loss }, seed) fails Invalid { .. }
  }
}
