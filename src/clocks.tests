import ./printed { played, report_on, rows_under, script_of, times_ignored }
import ./samples { Room }

test "of contradictions that are as bad, the first in record order is shown" {
  var room = Room {}
  room.enter(2, :receive, 1, (50, 60))
  room.enter(1, :receive, 2, (50, 50))
  room.enter(1, :receive, 3, (50, 70))
  room.enter(1, :receive, 4, (10, 10))
  room.tell(2, 0)
  room.tell(1, 0)
  room.enter(0, :receive, 5, (5, 10))
  room.enter(0, :receive, 6, (0, 10))
  expect rows_under(times_ignored, report_on(room.merged(each(0..3))))
    == ["ann, bob, cy", "receive ann A1 amox 5 00:05..00:10 had seen receive bob A1 amox 2 00:50"]
}

test "a late record that's dated after an ordinary one that had seen it is a wrong time" {
  input = """
    scanners ann
    count ann A1 x 40 08:00
    late withdraw ann A1 x 5 12:00..12:10
    count ann B2 y 9 09:50..10:00
    count ann B2 y 9 10:00
    """

  expect played(input) == """
    == Every scanner holds 4 records ==
    Stock
      A1  x  35..40
      B2  y  9
    Unexplained differences
      none
    Shelves to recount
      A1  x (order unknown)
    Corrections
      late withdraw ann A1 x 5 12:00..12:10
    Times ignored, as they contradict what was seen
      ann
      count ann B2 y 9 09:50..10:00 had seen late withdraw ann A1 x 5 12:00..12:10
    Network
      ticks 0, packets sent 0, repeated 0, lost 0
      crashes 0, unsaved records dropped and fetched again 0

    """
}

test "voiding a mistyped time gets the clocks trusted again" {
  input = """
    scanners bob ann
    count ann A1 x 40 08:00
    withdraw ann A1 x 5 19:00
    sync
    count bob A1 x 35 10:00
    withdraw ann A1 x 2 11:00
    sync
    report bob
    void bob withdraw ann A1 x 5 19:00
    late withdraw bob A1 x 5 09:00
    """

  expect played(input) == """
    == bob holds 4 records ==
    Stock
      A1  x  33..35
    Unexplained differences
      none
    Shelves to recount
      A1  x (order unknown)
    Times ignored, as they contradict what was seen
      bob, ann
      count bob A1 x 35 10:00 had seen withdraw ann A1 x 5 19:00

    == Every scanner holds 6 records ==
    Stock
      A1  x  33
    Unexplained differences
      none
    Shelves to recount
      none
    Corrections
      late withdraw bob A1 x 5 09:00
      withdraw ann A1 x 5 19:00 (voided by bob)
    Network
      ticks 6, packets sent 16, repeated 0, lost 0
      crashes 0, unsaved records dropped and fetched again 0

    """
}

test "a spare that hasn't caught up hides the old scanner's wrong time" {
  input = """
    scanners ann bob
    count bob A1 x 40 08:00
    withdraw bob A1 x 5 19:00
    sync
    replace bob
    count bob A1 x 35 10:00
    """

  expect played(input) == """
    == Every scanner holds 3 records ==
    Stock
      A1  x  30
    Unexplained differences
      A1  x  shortage of 5 between bob's 40 at 08:00 and bob's 35 at 10:00
    Shelves to recount
      A1  x (shortage)
    Network
      ticks 4, packets sent 11, repeated 0, lost 0
      crashes 0, unsaved records dropped and fetched again 0
      scanners replaced 1

    """
}

test "the old scanner's wrong time gets its spare's times ignored too" {
  text = played(script_of([
    "receive bob B2 y 1 12:00",
    "receive bob B2 y 1 11:00",
    "count ann A1 x 40 08:00",
    "sync",
    "replace bob",
    "withdraw bob A1 x 5 13:00",
  ]))

  expect text.contains("  A1  x  35..40\n") and text.contains("what was seen\n  bob\n")
}

test "a shortage is found while an offline scanner has its times ignored" {
  input = """
    scanners ann bob
    offline bob
    receive bob B2 zinc 1 19:00
    count ann A1 x 40 08:00
    withdraw bob A1 x 5 08:30
    count ann A1 x 35 09:00
    count ann A1 x 30 10:00
    """

  expect played(input) == """
    == Every scanner holds 5 records ==
    Stock
      A1  x     25..30
      B2  zinc  unknown (net movement 1)
    Unexplained differences
      A1  x  shortage of 5..10 between ann's 40 at 08:00 and ann's 30 at 10:00
    Shelves to recount
      A1  x (shortage)
      B2  zinc (never counted)
    Times ignored, as they contradict what was seen
      bob
      withdraw bob A1 x 5 08:30 had seen receive bob B2 zinc 1 19:00
    Network
      ticks 2, packets sent 6, repeated 0, lost 0
      crashes 0, unsaved records dropped and fetched again 0

    """
}

test "a shortage is found while a spare that has seen nothing has its times ignored" {
  input = """
    scanners ann bob
    receive ann B2 zinc 1 19:00
    count ann A1 x 40 08:00
    sync
    count bob A1 x 33 09:00
    sync
    replace bob
    withdraw bob A1 x 5 10:00
    """

  expect played(input) == """
    == Every scanner holds 4 records ==
    Stock
      A1  x     28..33
      B2  zinc  unknown (net movement 1)
    Unexplained differences
      A1  x  shortage of 2..7 between ann's 40 at 08:00 and bob's 33 at 09:00
    Shelves to recount
      A1  x (shortage)
      B2  zinc (never counted)
    Times ignored, as they contradict what was seen
      ann, bob
      count ann A1 x 40 08:00 had seen receive ann B2 zinc 1 19:00
    Network
      ticks 6, packets sent 16, repeated 0, lost 0
      crashes 0, unsaved records dropped and fetched again 0
      scanners replaced 1

    """
}
