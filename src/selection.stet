// Bounds the total weight of a selection of items, where picking one item may force picking
// another. This is the maximum-weight closure problem.
import graph

pub type Choice = yes | no | open
pub data Item { weight: Int, choice: Choice }

// If the item at `from` is picked, so is the one at `to`.
pub data Need { from: Size, to: Size }

// Both ends are included.
pub data Span { low: Int, high: Int }

pub fn Span.text(self) -> Text {
  if @low == @high { "{@low}" } else { "{@low}..{@high}" }
}

pub fn Span.plus(self, amount: Int) -> Span { Span { low: @low + amount, high: @high + amount } }
pub fn Span.negated(self) -> Span { Span { low: -@high, high: -@low } }

// The narrowest span that covers both.
pub fn Span.widened(self, other: Span) -> Span {
  Span { low: min(@low, other.low), high: max(@high, other.high) }
}

pub spec fn keeps_choices(picked: [Bool], items: [Item]) -> Bool {
  every at, item in items {
    item.choice is :open or picked.get(at) == (item.choice is :yes)
  }
}

pub spec fn is_selection(picked: [Bool], items: [Item], needs: [Need]) -> Bool {
  picked.size == items.size and keeps_choices(picked, items) and every need in needs {
    need.from < picked.size and need.to < picked.size and (picked[need.to] or not picked[need.from])
  }
}

pub spec fn total(picked: [Bool], items: [Item]) -> Int {
  last = items.last() else return 0
  at = items.size - 1
  total(picked, items[..at]) + if picked.get(at) == true { last.weight } else { 0 }
}

pub proof fn total_of_joined(picked: [Bool], items: [Item], more_picked: [Bool], more: [Item]) {
  require picked.size == items.size
  claim total(picked + more_picked, items + more) == total(picked, items) + total(more_picked, more)

  if not more.is_empty() {
    total_of_joined(picked, items, more_picked, more[..more.size - 1])
  }
}

// The least and the greatest total. Some selection reaches each end, as long as an item is only
// open if it could go either way.
pub fn span(items: [Item], needs: [Need]) -> Span {
  claim every picked: List<Bool> {
    if is_selection(picked, items, needs) { result.low <= total(picked, items) <= result.high }
  }

  claim items.sum(item => item.least()) <= result.low
  claim result.high <= items.sum(item => item.most())

  open = open_needs(items, needs)
  lowered = shifted(items, open, -1)
  raised = shifted(items, open, 1)
  proof plain_sums_bound(lowered)
  proof plain_sums_bound(raised)

  // The plain sums are bounds too. Taking the better of each keeps the claims free of the flow.
  Span {
    low: max(items.sum(item => item.least()), lowered.sum(item => item.least())),
    high: min(items.sum(item => item.most()), raised.sum(item => item.most())),
  }
}

pub fn Item.least(self) -> Int {
  match @choice {
    :yes => @weight
    :no => 0
    :open => min(@weight, 0)
  }
}

pub fn Item.most(self) -> Int {
  match @choice {
    :yes => @weight
    :no => 0
    :open => max(@weight, 0)
  }
}

proof fn plain_sums_bound(items: [Item]) {
  claim every picked: List<Bool> {
    if picked.size >= items.size and keeps_choices(picked, items) {
      items.sum(item => item.least()) <= total(picked, items) <= items.sum(item => item.most())
    }
  }

  if not items.is_empty() { plain_sums_bound(items[..items.size - 1]) }
}

// The needs between open items. No more than a u32 can move along one, so each is repeated often
// enough to carry all the open weight. That's once, short of billions of boxes.
fn open_needs(items: [Item], needs: [Need]) -> List<Need> {
  claim every need in result { needs.has(need) }

  open = needs.filter(need => items[need.from].choice is :open and items[need.to].choice is :open)
  weight = items.sum(item => item.most() - item.least())
  var repeated = List<Need>()
  for _ in 0..weight.ceil_div(u32.max_value()) { repeated.extend(open) }
  repeated
}

type Direction = Int where it == 1 or it == -1

// Moving weight from an item to one that it needs can only raise a selection's total, and moving it
// back can only lower it. So any amounts are safe, and good ones cancel gains against losses.
fn shifted(items: [Item], needs: [Need], direction: Direction) -> List<Item> {
  claim every picked: List<Bool> {
    if is_selection(picked, items, needs) {
      is_selection(picked, result, needs)
        and direction * total(picked, items) <= direction * total(picked, result)
    }
  }

  amounts = best_amounts(items, needs, direction)
  var moved = copy items
  for at, need in needs {
    amount = direction * Int(amounts[at])
    add_weight(edit moved, need.from, -amount)
    add_weight(edit moved, need.to, amount)
  }

  moved
}

fn add_weight(edit items: List<Item>, at: Size, amount: Int) { items[at].weight += amount }

// How much to move along each need, which is a maximum flow from the gains to the losses.
fn best_amounts(items: [Item], needs: [Need], direction: Direction) -> List<u32> {
  source = items.size
  sink = items.size + 1
  var edges: List<(Int, Int)> = needs.map(need => (Int(need.from), Int(need.to)))
  var capacities = List.filled(needs.size, u32.max_value())
  for at, item in items {
    if item.choice is not :open or item.weight == 0 { continue }
    edges.push(if direction * item.weight > 0 { (source, at) } else { (at, sink) })
    capacities.push(u32(item.weight.abs()))
  }

  network = graph.Network.from_edges(items.size + 2, edges) else panic("each need joins two items")
  copy network.max_flow(source, sink, capacities).edge_flows[..needs.size]
}
