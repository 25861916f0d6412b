type Weight = Int where -9 <= it <= 9
type Position = Int where 0 <= it < 6

test "a gain that needs a loss is worth only their difference" {
  items = [Item { weight: 10, choice: :open }, Item { weight: -7, choice: :open }]
  expect span(items, []) == Span { low: -7, high: 10 }
  expect span(items, [Need { from: 0, to: 1 }]) == Span { low: -7, high: 3 }
  expect span(items, [Need { from: 1, to: 0 }]) == Span { low: 0, high: 10 }
}

test "a decided item is always counted, or never" {
  items = [Item { weight: -4, choice: :yes }, Item { weight: 9, choice: :no }]
  expect span(items, []) == Span { low: -4, high: -4 }
}

test "the span is exactly that of trying every selection" (
  weights: [Weight; 6],
  pairs: List<(Position, Position)>,
) {
  var totals = List<Int>()
  for mask in 0..64 {
    picked = List.filled_by(6, at => ((mask >> at) & 1) == 1)
    if pairs.any(((from, to)) => picked[from] and not picked[to]) { continue }
    totals.push(List.filled_by(6, at => if picked[at] { weights[at] } else { 0 }).sum())
  }

  items = weights.map(weight => Item { weight, choice: :open })
  found = span(items, pairs.map(((from, to)) => Need { from, to }))
  expect found.low == totals.min() and found.high == totals.max()
}

test "the span is exact when the weights add up to more than 32 bits" {
  most = Int(u32.max_value())
  items = [most, most, -most, -most].map(weight => Item { weight, choice: :open })
  needs = List.filled_by(3, from => Need { from, to: from + 1 })
  expect span(items, needs) == Span { low: -2 * most, high: 0 }
}
