// Decides whether a lot is worth recounting, and why.
import ./differences { Difference }
import ./order { Event }
import ./selection { Span }

// Why a lot is worth recounting, most pressing first.
pub table Reason | text: Str {
  shortage       | "shortage"
  below_zero     | "may be below zero"
  mismatch       | "counts don't add up"
  surplus        | "surplus"
  undecided      | "counts not fully checked"
  uncertain      | "order unknown"
  never_counted  | "never counted"
}

// `found` are the differences in the lot's events.
pub fn most_pressing(quantity: Span?, found: [Difference], events: [Event]) -> Reason? {
  Reason.all.first_where(reason => {
    doubt_about(quantity) == reason or has_open_difference(reason, found, events)
  })
}

// Finding that there's no recount takes a pass over the events, so this stops at the newest such.
fn has_open_difference(reason: Reason, found: [Difference], events: [Event]) -> Bool {
  open = found.find_last_where(difference => {
    reason_for(difference) == reason and not was_recounted(difference, events)
  })

  open is not none
}

// A later count either confirms the stock, or has a difference of its own. But a repeat may be just
// a double entry.
fn was_recounted(difference: Difference, events: [Event]) -> Bool {
  recount = events.find_last_where(event => {
    event.is_count()
      and difference.counts.all(count => count.precedes(event) and not is_repeat(event, count))
  })

  recount is not none
}

fn is_repeat(count: Event, other: Event) -> Bool {
  (count.stamp.scanner, count.boxes, count.window)
    == (other.stamp.scanner, other.boxes, other.window)
}

fn reason_for(difference: Difference) -> Reason {
  match difference.finding {
    :gap(:shortage, _) => :shortage
    :gap(:surplus, _) => :surplus
    :mismatch => :mismatch
    :undecided => :undecided
  }
}

fn doubt_about(quantity: Span?) -> Reason? {
  span = quantity else return :never_counted
  if span.low < 0 { :below_zero } else if span.low < span.high { :uncertain } else { none }
}
