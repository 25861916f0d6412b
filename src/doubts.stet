// The movements around each count, which may be on either side of it, and what they can add up to.
// That takes a maximum flow, so counts with the same movements around them share the answer. An
// offline scanner's counts may all have the same ones.
//
// Each answer is a leeway: how far a number can be from what it is in the listed order.
import ./balance
import ./history { History }
import ./order { Event }
import ./selection { Span }

// Counts and movements are given by their positions in `events`.
pub type Doubts {
  events: [Event],
  groups: List<List<Size>>,  // lists of movements, no two the same
  group_of: List<Size>,      // the one that's around each count

  // What the movements may add after a count, or between two, by those counts' groups. These are
  // just the ones that have been needed so far.
  after: Map<Size, Span> = Map(),
  between: Map<(Size, Size), Span> = Map(),
}

pub fn Doubts.of(events: [Event]) -> Doubts {
  var groups = Map<List<Size>, Size>(), group_of = List.filled(events.size, Size(0))
  for position, count in events {
    if not count.is_count() { continue }
    var around = List<Size>()
    for at, event in events {
      if event.is_count() or event.precedes(count) or count.precedes(event) { continue }
      around.push(at)
    }

    group_of[position] = groups.get_or_insert(around, groups.size)
  }

  Doubts { events, groups: groups.keys(), group_of }
}

fn Doubts.around(self, count: Size) -> [Size] { @groups[@group_of[count]] }

fn Doubts.around_either(self, from: Size, to: Size) -> List<Size> {
  var movements = (@around(from) + @around(to)).sorted()
  movements.dedup()
  movements
}

// Whether some movement may be around both counts.
pub fn Doubts.may_share(self, from: Size, to: Size) -> Bool {
  @around(from).last() is some(last) and @around(to).first() is some(next) and next <= last
}

// How far the stock that a count leaves can be from what it leaves in the listed order.
pub fn Doubts.stock_leeway(edit self, count: Size) -> Span {
  movements = @groups[@group_of[count]]
  if movements.is_empty() { return Span { low: 0, high: 0 } }

  events = @events
  net = @after.get_or_insert_by(@group_of[count], () => span_added_after(count, movements, events))
  listed = movements.sum(at => if at > count { events[at].change() } else { 0 })
  net.plus(-listed)
}

// The same for the excess between two counts, the first of which precedes the second.
pub fn Doubts.excess_leeway(edit self, from: Size, to: Size) -> Span {
  movements = @around_either(from, to)
  events = @events
  groups = (@group_of[from], @group_of[to])
  net = @between.get_or_insert_by(groups, () => span_added_between(from, to, movements, events))
  listed = movements.sum(at => if from < at < to { events[at].change() } else { 0 })
  net.negated().plus(listed)
}

// The part of that leeway which comes from sliding just the two counts, with the movements left in
// their listed order. Each way to do that is an allowed ordering, and one pass tries them all.
//
// The counts cut the movements into three runs, and the middle run is between them. So is any
// movement of the first run that's known to follow `from`, and any of the last run that's known to
// precede `to`, since it can't cross that count. As when finding a list's largest run, only the
// extreme totals matter for what comes next. So the pass keeps the least and the most that's been
// added between the counts so far, with no cut made yet, with one and with both.
pub fn Doubts.sliding_leeway(self, from: Size, to: Size) -> Span {
  nothing = Span { low: 0, high: 0 }
  var no_cut = nothing, one_cut = nothing, both_cuts = nothing, listed = 0
  for at in @around_either(from, to) {
    movement = @events[at]
    if from < at < to { listed += movement.change() }
    if @events[from].precedes(movement) { no_cut = no_cut.plus(movement.change()) }
    one_cut = one_cut.plus(movement.change())
    if movement.precedes(@events[to]) { both_cuts = both_cuts.plus(movement.change()) }

    // Either cut, or both, may come right after this movement.
    one_cut = one_cut.widened(no_cut)
    both_cuts = both_cuts.widened(one_cut)
  }

  both_cuts.negated().plus(listed)
}

// The least and the most that these movements add after the count, over all orderings.
fn span_added_after(count: Size, movements: [Size], events: [Event]) -> Span {
  part = History.of((movements + [count]).sorted().map(at => events[at]))
  stock = balance.quantity(part) else panic("the part has a count")
  stock.plus(-Int(events[count].boxes))
}

// The same for what they add between two counts.
fn span_added_between(from: Size, to: Size, movements: [Size], events: [Event]) -> Span {
  nearby = (movements + [from, to]).sorted()
  first = nearby.partition_point(at => at < from)
  second = nearby.partition_point(at => at < to)
  excess = balance.excess_span(first, second, History.of(nearby.map(at => events[at])))
  counted = Int(events[to].boxes) - Int(events[from].boxes)
  excess.negated().plus(counted)
}
