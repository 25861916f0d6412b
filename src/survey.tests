import ./balance
import ./gaps
import ./samples { busy_rooms, random_rooms }

test "the survey agrees with the whole history, and no larger gap is missed" (
  seed: u32,
  side: Side,
) {
  for room in random_rooms(seed, 20) + busy_rooms(seed, 5) {
    history = History.of(room.events())
    var survey = Survey.of(side, history)
    reported = gaps.find(history).on(side).sum(gap => gap.boxes.low)
    for from, first in history.events {
      for to, second in history.events {
        if not (first.is_count() and second.is_count() and first.precedes(second)) { continue }
        least = boxes_off(side, balance.excess_span(from, to, history)).low
        expect survey.least_gap(from, to) == least
        expect survey.lower_bound(from, to) <= least
        expect least <= survey.upper_bound(from, to) <= survey.listed_gap(from, to)
        expect least <= survey.sliding_gap(from, to) <= survey.listed_gap(from, to)
        expect reported >= least
      }
    }
  }
}
