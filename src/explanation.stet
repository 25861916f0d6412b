// Looks for one allowed ordering in which every count finds just what the books say.
import ./history
import ./order { Event }

pub type Outcome = explained | impossible | gave_up

// How many of each chain's events have happened, and the stock that they leave.
data Progress { done: List<Size>, stock: Int? }

// This is as hard as subset sum, so it gives up when it has tried `max_steps` partial orderings.
// A count whose position is in `excused` may find anything, and is still a new baseline.
pub fn search(events: [Event], max_steps: Int, excused: Set<Size> = Set()) -> Outcome {
  chains = history.chains_of(events, _ => true)
  counts = history.chains_of(events, event => event.is_count())
  is_forced = List.filled_by(events.size, at => {
    not events[at].is_count() and history.is_settled(at, counts, events)
  })

  var tried = Set<Progress>()
  var pending: List<Progress> = [Progress { done: List.filled(chains.size, 0), stock: none }]
  while pending.pop() is some(progress) {
    if progress.done.sum() == events.size { return :explained }
    if tried.has(progress) { continue }
    if tried.size >= max_steps { return :gave_up }
    tried.add(progress)

    // No count can tell when a forced movement happens, so one turn for it is as good as another.
    var choices = ready(progress, chains, events)
    if choices.first_where(choice => is_forced[choice.at]) is some(forced) { choices = [forced] }
    for choice in reverse choices {
      event = events[choice.at]
      if progress.fits(event) or excused.has(choice.at) {
        pending.push(progress.after(choice.chain, event))
      }
    }
  }

  :impossible
}

data Next { chain: Size, at: Size }

// The events that could happen next, earliest first.
fn ready(progress: Progress, chains: [List<Size>], events: [Event]) -> List<Next> {
  var heads = List<Next>()
  for chain, positions in chains {
    if positions.get(progress.done[chain]) is some(at) { heads.push(Next { chain, at }) }
  }

  heads.sort_by(head => head.at)
  heads.filter(head => not heads.any(other => events[other.at].precedes(events[head.at])))
}

// Only a count can disagree with the stock.
fn Progress.fits(self, event: Event) -> Bool {
  not event.is_count() or @stock is none or @stock == Int(event.boxes)
}

fn Progress.after(self, chain: Size, event: Event) -> Progress {
  var next = self
  next.done[chain] += 1
  if event.is_count() {
    next.stock = Int(event.boxes)
  } else {
    next.stock = @stock.map(stock => stock + event.change())
  }

  next
}
