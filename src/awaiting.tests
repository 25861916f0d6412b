import random
import ./network { Faults }
import ./printed { differences_in, marks_in, played, reports_in }

test "hearing from a spare doesn't rule out a movement by the old scanner" {
  (line, mark) = each(
    ("withdraw bob A1 x 5 09:00", "(awaiting bob)"),
    ("withdraw bob A1 x 5 08:00", "(awaiting bob)"),
    ("withdraw bob A1 x 5 10:00", "(awaiting bob)"),
    ("withdraw bob A1 x 5 07:59", ""),
    ("withdraw bob A1 x 5 10:01", ""),
    ("withdraw bob A1 y 5 09:00", ""),
    ("late withdraw bob A1 x 5 09:00", ""),
    ("count bob A1 x 40 09:00", ""),
  )

  input = """
    scanners ann bob cy
    receive cy B2 y 1 11:00
    count ann A1 x 40 08:00
    count ann A1 x 35 10:00
    offline bob
    {line}
    sync
    offline ann
    online bob
    sync
    offline cy
    online ann
    replace bob
    receive bob B2 y 1 11:00
    sync
    report ann
    report bob
    """

  expect reports_in(played(input)).map(report => marks_in(report))[..2] == [[mark], [mark]]
}

test "hearing from the old scanner doesn't rule out a movement by a spare that hadn't caught up" {
  (wait, mark, left) = each(("tick 0", "(awaiting bob)", 0), ("sync", "", 1))
  input = """
    scanners ann bob
    count bob A1 x 40 08:00
    count bob A1 x 35 10:00
    sync
    replace bob
    {wait}
    withdraw bob A1 x 5 09:55..10:05
    report ann
    """

  marks = reports_in(played(input)).map(report => marks_in(report))
  expect marks[0] == [mark] and marks[1].size == left
}

test "a spare that's partway through fetching awaits the scanner that it replaced" {
  input = """
    scanners ann bob
    count ann A1 x 40 08:00
    count ann A1 x 35 10:00
    {"receive ann B2 y 1 11:00\n".repeat(98)}
    withdraw bob A1 x 5 09:00
    sync
    replace bob
    tick 1
    report bob
    tick 1
    report bob
    """

  expect reports_in(played(input)).map(report => marks_in(report)) == [["(awaiting bob)"], [], []]
}

// A day with no thief, on which scanners only meet in pairs, and one is often replaced as they
// part. They all report after each record.
fn honest_day(edit rng: random.Rng) -> Text {
  var text = "scanners s0 s1 s2\n", stock = 100, absent = 0
  for hour in 1..30 {
    if rng.chance(0.3) {
      returning = absent
      absent = (absent + 1) % 3
      text.add("offline s{absent}\nsync\nonline s{absent}\n")
      if rng.chance(0.4) { text.add("replace s{returning}\n") }
    }

    (who, time) = (rng.below(3), "{hour}:00..{hour + rng.below(2)}:00")
    if rng.chance(0.7) {
      text.add("count s{who} A1 x {stock} {time}\n")
    } else {
      stock -= 1
      text.add("withdraw s{who} A1 x 1 {time}\n")
    }

    text.add("report s0\nreport s1\nreport s2\n")
  }

  text
}

test "with no thief, every difference awaits somebody, however scanners are replaced" (seed: Int) {
  set_time_limit(120s)
  var rng = random.new(seed)
  for _ in 0..5 {
    text = played(honest_day(edit rng), Faults { loss: 20, repeats: 20, max_delay: 2 })
    for row in differences_in(text) { expect row.contains("(awaiting ") }
  }
}
