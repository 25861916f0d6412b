import ./network { Faults }
import ./playback
import ./samples { Few, elsewhere, here }

test "the report never goes against what really happened" (
  seed: Int,
  scanners: Few,
  slack: u8,
  has_thief: Bool,
) {
  set_time_limit(120s)
  shape = Shape {
    scanners: Positive(scanners),
    shelves: 2,
    slack,
    theft: if has_thief { 10 } else { 0 },
  }

  day = generate(shape, seed)
  found = playback.play(day.script, Faults { loss: 40, repeats: 20, max_delay: 5 }, seed).report
  expect found.suspect_clocks.is_empty()
  for lot in found.lots {
    truth = day.truths.first_where(truth => truth.place == lot.place) else panic("no such place")
    if lot.quantity is some(span) {
      expect span.low <= truth.boxes + truth.stolen_since_count <= span.high
    }

    expect truth.stolen > 0 or lot.differences.is_empty()

    var missing = 0
    for difference in lot.differences {
      :gap(side, boxes) = difference.finding else continue
      expect side is :shortage
      missing += boxes.low
    }

    expect missing <= truth.stolen
  }
}

test "a busy thief is noticed in every lot" {
  day = generate(Shape { records: 300, theft: 50 }, 1)
  found = playback.play(day.script, Faults { loss: 20 }, 1).report
  expect found.lots.size == 6
  for lot in found.lots {
    expect lot.differences.any(difference => difference.finding is :gap(:shortage, _))
  }
}

test "a day's script reads back the same" (seed: Int, slack: u16) {
  day = generate(Shape { slack }, seed)
  expect script.parse(day.script.text()) == day.script
}

test "the true stock says what was stolen, if anything" {
  truths: List<Truth> = [
    Truth { place: here, boxes: 30, stolen: 7, stolen_since_count: 2 },
    Truth { place: elsewhere, boxes: 12 },
  ]

  expect Workday { script: Script { names: [], steps: [] }, truths }.truth_text() == """
    What is really on the shelves
      A1  amox  30 (7 stolen, 2 since the last count)
      B2  amox  12

    """
}
