// Scripts that replace a scanner, and those that are refused because that loses a record.
import random
import ./network { Faults }
import ./printed { played, script_of, without_totals }
import ./samples { names }
import ./script { Invalid }

test "a spare starts with no records" {
  input = """
    scanners ann bob
    count ann A1 x 40 08:00
    sync
    report bob
    replace bob
    report bob
    """

  expect played(input) == """
    == bob holds 1 record ==
    Stock
      A1  x  40
    Unexplained differences
      none
    Shelves to recount
      none

    == bob holds 0 records ==
    Stock
      none
    Unexplained differences
      none
    Shelves to recount
      none

    == Every scanner holds 1 record ==
    Stock
      A1  x  40
    Unexplained differences
      none
    Shelves to recount
      none
    Network
      ticks 4, packets sent 10, repeated 0, lost 0
      crashes 0, unsaved records dropped and fetched again 0
      scanners replaced 1

    """
}

test "a spare fetches the records, and carries on under the same name" {
  input = """
    scanners ann bob
    count ann A1 x 40 08:00
    withdraw bob A1 x 5 09:00
    sync
    replace bob
    sync
    withdraw bob A1 x 2 10:00
    report bob
    """

  expect played(input) == """
    == bob holds 3 records ==
    Stock
      A1  x  33
    Unexplained differences
      none
    Shelves to recount
      none

    == Every scanner holds 3 records ==
    Stock
      A1  x  33
    Unexplained differences
      none
    Shelves to recount
      none
    Network
      ticks 6, packets sent 16, repeated 0, lost 0
      crashes 0, unsaved records dropped and fetched again 0
      scanners replaced 1

    """
}

test "a spare hasn't seen what the old scanner had" {
  input = """
    scanners ann bob
    withdraw ann A1 x 5 09:00
    sync
    replace bob
    count bob A1 x 40 09:00
    """

  expect played(input) == """
    == Every scanner holds 2 records ==
    Stock
      A1  x  35..40
    Unexplained differences
      none
    Shelves to recount
      A1  x (order unknown)
    Network
      ticks 4, packets sent 11, repeated 0, lost 0
      crashes 0, unsaved records dropped and fetched again 0
      scanners replaced 1

    """
}

test "a spare's record follows the old scanner's once it has seen it" {
  (wait, quantity) = each(("tick 0", "35..40"), ("sync", "40"))
  text = played(script_of([
    "withdraw bob A1 x 5 09:00",
    "sync",
    "replace bob",
    wait,
    "count bob A1 x 40 09:00",
  ]))
  expect text.contains("Stock\n  A1  x  {quantity}\n")
}

test "a spare is running and online, and can correct the old scanner's record" {
  input = """
    scanners ann bob
    count bob A1 x 4 08:00
    sync
    offline bob
    crash bob
    replace bob
    sync
    void bob count bob A1 x 4 08:00
    late count bob A1 x 40 08:00
    """

  expect played(input) == """
    == Every scanner holds 3 records ==
    Stock
      A1  x  40
    Unexplained differences
      none
    Shelves to recount
      none
    Corrections
      count bob A1 x 4 08:00 (voided by bob)
      late count bob A1 x 40 08:00
    Network
      ticks 6, packets sent 15, repeated 0, lost 0
      crashes 1, unsaved records dropped and fetched again 0
      scanners replaced 1

    """
}

test "a spare can itself be replaced" {
  input = """
    scanners ann bob
    count ann A1 x 40 08:00
    sync
    replace ann
    sync
    replace bob
    sync
    count bob A1 x 35 10:00
    sync
    replace bob
    sync
    report bob
    """

  expect played(input) == """
    == bob holds 2 records ==
    Stock
      A1  x  35
    Unexplained differences
      A1  x  shortage of 5 between ann's 40 at 08:00 and bob's 35 at 10:00 (awaiting ann)
    Shelves to recount
      A1  x (shortage)

    == Every scanner holds 2 records ==
    Stock
      A1  x  35
    Unexplained differences
      A1  x  shortage of 5 between ann's 40 at 08:00 and bob's 35 at 10:00
    Shelves to recount
      A1  x (shortage)
    Network
      ticks 10, packets sent 25, repeated 0, lost 0
      crashes 0, unsaved records dropped and fetched again 0
      scanners replaced 3

    """
}

fn loss_at(line_number: Int, name: Str) -> Invalid {
  Invalid {
    line_number,
    message: "replacing {name} loses a record that no other scanner has saved",
  }
}

test "a script is refused at the line that threw away a record's last copy" {
  (rest, loss) = each(
    ("replace bob", loss_at(3, "bob")),
    ("offline bob\nsync\ncrash bob\nreplace bob\nreplace ann", loss_at(6, "bob")),
    ("replace bob\ncount bob A1 x 40 08:00\nsync\nreplace bob", loss_at(3, "bob")),
    ("sync\nreplace bob\nreplace cy\nreplace ann", loss_at(6, "ann")),
    ("tick 1\nreplace bob\ncrash ann", loss_at(4, "bob")),
  )

  _ = played(script_of(["count bob A1 x 40 08:00", rest])) catch e {
    expect e == loss
    return
  }

  panic("the record is lost")
}

test "one other copy of a record is enough, even if it's unsaved or out of reach" {
  before = each("tick 1", "sync\noffline ann\ncrash cy", "sync\nreplace ann")
  text = played(script_of([
    "count bob A1 x 40 08:00",
    before,
    "replace bob",
    "withdraw bob A1 x 5 09:00",
  ]))
  expect text.starts_with("== Every scanner holds 2 records ==\nStock\n  A1  x  35\n")
}

test "a record that's still on its way when the script ends isn't lost" {
  input = """
    scanners ann bob
    withdraw bob A1 x 5 09:00
    tick 4
    replace bob
    """

  expect played(input, Faults { loss: 20, repeats: 10, max_delay: 3 }, 6) == """
    == Every scanner holds 1 record ==
    Stock
      A1  x  unknown (net movement -5)
    Unexplained differences
      none
    Shelves to recount
      A1  x (never counted)
    Network
      ticks 9, packets sent 24, repeated 5, lost 8
      crashes 0, unsaved records dropped and fetched again 0
      scanners replaced 1

    """
}

test "a record that was never sent is lost, though a request for it is on its way" {
  input = "scanners ann bob\nwithdraw bob A1 x 5 09:00\ntick 1\nreplace bob"
  expect played(input, Faults { max_delay: 1 }, 1) fails Invalid {
    line_number: 4,
    message: "replacing bob loses a record that no other scanner has saved",
  }
}

// The reports without the network's numbers, or else why the script was refused.
fn verdict_on(lines: [Text], faults: Faults, seed: Int) -> Text {
  text = played(script_of(lines), faults, seed) catch e {
    return "line {e.line_number}: {e.message}"
  }

  without_totals(text)
}

test "waiting at the end of a script changes neither its report nor its refusal" (seed: Int) {
  var rng = random.new(seed)
  wait = names.map(name => "restart {name}\nonline {name}") + ["tick 50"]
  for _ in 0..20 {
    var lines = List<Text>()
    for boxes in 0..rng.between(1, 3) {
      broken = names[rng.below(3)]
      lines.push("receive {broken} A1 x {boxes} 09:00\ntick {rng.below(15)}\nreplace {broken}")
      if rng.chance(0.3) { lines.push("offline {names[rng.below(3)]}") }
    }

    if rng.chance(0.3) { lines.push("crash {names[rng.below(3)]}") }
    faults = Faults { loss: rng.below(40), repeats: rng.below(40), max_delay: u8(rng.below(10)) }
    expect verdict_on(lines, faults, seed) == verdict_on(lines + wait, faults, seed)
  }
}
