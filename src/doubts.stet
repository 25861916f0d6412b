// The movements around each count, which may be on either side of it, and what they can add up to.
// That takes a maximum flow, so counts with the same movements around them share the answer. An
// offline scanner's counts may all have the same ones.
import ./balance
import ./history { History }
import ./order { Event }
import ./selection { Span }

// Counts and movements are given by their positions in `events`.
pub type Doubts {
  events: [Event],
  groups: List<List<Size>>,  // lists of movements, no two the same
  group_of: List<Size>,      // the one that's around each count

  // What the movements may add after a count, or between two, by those counts' groups. These are
  // just the ones that have been needed so far.
  after: Map<Size, Span> = Map(),
  between: Map<(Size, Size), Span> = Map(),
}

pub fn Doubts.of(events: [Event]) -> Doubts {
  var groups = Map<List<Size>, Size>(), group_of = List.filled(events.size, Size(0))
  for position, count in events {
    if not count.is_count() { continue }
    var around = List<Size>()
    for at, event in events {
      if event.is_count() or event.precedes(count) or count.precedes(event) { continue }
      around.push(at)
    }

    group_of[position] = groups.get_or_insert(around, groups.size)
  }

  Doubts { events, groups: groups.keys(), group_of }
}

fn Doubts.around(self, count: Size) -> [Size] { @groups[@group_of[count]] }

fn Doubts.around_either(self, from: Size, to: Size) -> List<Size> {
  var movements = (@around(from) + @around(to)).sorted()
  movements.dedup()
  movements
}

// Whether some movement may be around both counts.
pub fn Doubts.may_share(self, from: Size, to: Size) -> Bool {
  @around(from).last() is some(last) and @around(to).first() is some(next) and next <= last
}

// How far the stock that a count leaves can be from what it leaves in the listed order.
pub fn Doubts.stock_leeway(edit self, count: Size) -> Span {
  movements = @groups[@group_of[count]]
  if movements.is_empty() { return Span { low: 0, high: 0 } }

  events = @events
  net = @after.get_or_insert_by(@group_of[count], () => net_after(count, movements, events))
  listed = movements.sum(at => if at > count { events[at].change() } else { 0 })
  net.plus(-listed)
}

// The same for the excess between two counts, the first of which precedes the second.
pub fn Doubts.excess_leeway(edit self, from: Size, to: Size) -> Span {
  movements = @around_either(from, to)
  events = @events
  groups = (@group_of[from], @group_of[to])
  net = @between.get_or_insert_by(groups, () => net_between(from, to, movements, events))
  listed = movements.sum(at => if from < at < to { events[at].change() } else { 0 })
  net.negated().plus(listed)
}

// The part of that leeway which comes from moving the counts, with the movements left as listed.
pub fn Doubts.sliding_leeway(self, from: Size, to: Size) -> Span {
  // What the movements so far may add between the counts, if the last of them comes ahead of where
  // the counts are put, inside or past it. One whose side of a count is known stays on that side.
  var ahead = 0, inside = Span { low: 0, high: 0 }, past = Span { low: 0, high: 0 }, listed = 0
  for at in @around_either(from, to) {
    movement = @events[at]
    if from < at < to { listed += movement.change() }
    if @events[from].precedes(movement) { ahead += movement.change() }
    if movement.precedes(@events[to]) { past = past.plus(movement.change()) }
    inside = inside.plus(movement.change()).widened(Span { low: ahead, high: ahead })
    past = past.widened(inside)
  }

  past.negated().plus(listed)
}

fn net_after(count: Size, movements: [Size], events: [Event]) -> Span {
  part = History.of((movements + [count]).sorted().map(at => events[at]))
  stock = balance.quantity(part) else panic("the part has a count")
  stock.plus(-Int(events[count].boxes))
}

fn net_between(from: Size, to: Size, movements: [Size], events: [Event]) -> Span {
  nearby = (movements + [from, to]).sorted()
  first = nearby.partition_point(at => at < from)
  second = nearby.partition_point(at => at < to)
  excess = balance.excess_span(first, second, History.of(nearby.map(at => events[at])))
  counted = Int(events[to].boxes) - Int(events[from].boxes)
  excess.negated().plus(counted)
}
