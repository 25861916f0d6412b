// Looks for one allowed ordering in which every count finds just what the books say.
import ./history
import ./order { Event }

pub type Outcome = explained | impossible | gave_up

// How many of each chain's events have happened, and the stock that they leave.
data Progress { done: List<Size>, stock: Int? }

// This is as hard as subset sum, so it gives up when it has tried `max_steps` partial orderings.
// A count whose position is in `excused` may find anything, and is still a new baseline.
pub fn search(events: [Event], max_steps: Int, excused: Set<Size> = Set()) -> Outcome {
  // Each chain need only be tried in the order that it's listed.
  chains = history.chains_by(events, _ => true, may_as_well_precede)
  counts = history.chains_of(events, event => event.is_count())
  is_forced = List.filled_by(events.size, at => {
    not events[at].is_count() and history.is_settled(at, counts, events)
  })

  var tried = Set<Progress>(), forks = List<Fork>()
  var next: Progress? = Progress { done: List.filled(chains.size, 0), stock: none }
  while next.take() is some(progress) {
    if progress.done.sum() == events.size { return :explained }
    if not tried.has(progress) {
      if tried.size >= max_steps { return :gave_up }
      tried.add(progress)

      // No count can tell when a forced movement happens, so one turn for it is as good as another.
      var choices = ready(progress, chains, events)
      if choices.first_where(choice => is_forced[choice.at]) is some(forced) { choices = [forced] }
      choices.retain(choice => progress.fits(events[choice.at]) or excused.has(choice.at))
      from = Frozen.of(progress)
      for choice in reverse choices { forks.push(Fork { from, choice }) }
    }

    next = forks.pop().map(fork => fork.from.after(fork.choice.chain, events[fork.choice.at]))
  }

  :impossible
}

// `first` is listed before `second`. Two late movements of the same size could swap turns with no
// count the wiser, as long as all that follows the second also follows the first.
fn may_as_well_precede(first: Event, second: Event) -> Bool {
  if first.stamp.scanner != second.stamp.scanner { return false }
  if first.precedes(second) { return true }
  are_alike = not first.is_count() and first.kind == second.kind and first.boxes == second.boxes
  are_alike
    and first.is_late
    and second.stamp.had_seen(first.stamp)
    and first.bounds.latest <= second.bounds.latest
}

// A step that's still to be tried. Many may share the point that they start from.
data Fork { from: Frozen<Progress>, choice: Next }

data Next { chain: Size, at: Size }

// The events that could happen next, earliest first.
fn ready(progress: Progress, chains: [List<Size>], events: [Event]) -> List<Next> {
  var heads = List<Next>()
  for chain, positions in chains {
    if positions.get(progress.done[chain]) is some(at) { heads.push(Next { chain, at }) }
  }

  heads.sort_by(head => head.at)

  // Only a time can hold a late event back, so many of those needn't be compared in pairs.
  first_to_end = heads.min_by(head => events[head.at].bounds.latest) else return []
  heads.filter(head => {
    event = events[head.at]
    if event.is_late { return not events[first_to_end.at].precedes(event) }
    not heads.any(other => events[other.at].precedes(event))
  })
}

// Only a count can disagree with the stock.
fn Progress.fits(self, event: Event) -> Bool {
  not event.is_count() or @stock is none or @stock == Int(event.boxes)
}

fn Progress.after(self, chain: Size, event: Event) -> Progress {
  var next = self
  next.done[chain] += 1
  if event.is_count() {
    next.stock = Int(event.boxes)
  } else {
    next.stock = @stock.map(stock => stock + event.change())
  }

  next
}
