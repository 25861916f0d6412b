import ./model
import ./printed { played }
import ./samples { Room, here, random_rooms }

fn stock(room: Room) -> Span? { quantity(History.of(room.events())) }

test "forty are counted, and five are withdrawn before, after or nobody knows when" {
  (minutes, low, high) = each(((0, 9), 40, 40), ((21, 30), 35, 35), ((5, 25), 35, 40))
  var room = Room {}
  room.enter(0, :count, 40, (10, 20))
  room.enter(1, :withdraw, 5, minutes)
  expect stock(room) == Span { low, high }
}

test "a withdrawal that the counter had seen isn't applied again" {
  var room = Room {}
  room.enter(1, :withdraw, 5)
  room.tell(1, 0)
  room.enter(0, :count, 40)
  expect stock(room) == Span { low: 40, high: 40 }
}

test "a receipt can't follow a count unless the same scanner's later withdrawal does" {
  var room = Room {}
  room.enter(0, :count, 40)
  room.enter(1, :receive, 10)
  room.enter(1, :withdraw, 10)
  expect stock(room) == Span { low: 30, high: 40 }
}

test "either of two counts may be the baseline" {
  var room = Room {}
  room.enter(0, :count, 40)
  room.enter(1, :count, 38)
  expect stock(room) == Span { low: 38, high: 40 }
}

test "there's no quantity without a count, and it may go below zero" {
  var room = Room {}
  expect stock(room) is none
  room.enter(1, :withdraw, 5)
  expect stock(room) is none
  room.enter(0, :count, 3)
  expect stock(room) == Span { low: -2, high: 3 }
}

test "times run on past midnight, and a quantity may be more than one record can hold" {
  input = """
    scanners ann bob
    withdraw bob A1 x 5 23:00..33:00
    count bob B2 y 1 24:10
    count ann B2 y 1 24:11
    count ann A1 x 4294967295 23:00..33:00
    receive ann A1 x 4294967295 33:01
    """

  expect played(input) == """
    == Every scanner holds 5 records ==
    Stock
      A1  x  8589934590
      B2  y  1
    Unexplained differences
      none
    Shelves to recount
      none
    Network
      ticks 2, packets sent 6, repeated 0, lost 0
      crashes 0, unsaved records dropped and fetched again 0

    """
}

test "the range is exactly that of trying every ordering" (seed: u32) {
  for room in random_rooms(seed, 10) {
    stocks = model.orderings(room.merged().records, here).filter_map(model.stock_after)
    expect stock(room)?.low == stocks.min() and stock(room)?.high == stocks.max()
  }
}

test "the excess between two counts is exactly that of trying every ordering" (seed: u32) {
  for room in random_rooms(seed, 10) {
    orderings = model.orderings(room.merged().records, here)
    history = History.of(room.events())
    for from, first in history.events {
      for to, second in history.events {
        if not (first.is_count() and second.is_count() and first.precedes(second)) { continue }
        excesses = orderings.map(ordering => model.excess_in(ordering, first.stamp, second.stamp))
        span = excess_span(from, to, history)
        expect span.low == excesses.min() and span.high == excesses.max()
      }
    }
  }
}
