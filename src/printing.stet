// Turns a report into text.
import ./corrections { Correction }
import ./differences { Difference }
import ./layout
import ./order { Event }
import ./record { Scanner }
import ./recounts { Reason }
import ./report { Lot, Report }

// `names` are the scanners' names.
pub fn text(report: Report, names: [Text]) -> Text {
  lots = report.lots
  sections: List<Text> = [
    layout.columns("Stock", lots.map(lot => lot_row(lot, describe_quantity(lot)))),
    layout.columns("Unexplained differences", lots.flat_map(lot => difference_rows(lot, names))),
    layout.columns("Shelves to recount", recount_rows(lots)),
    corrections_section(report.corrections, names),
    ignored_times_section(report, names),
  ]

  sections.join("")
}

fn lot_row(lot: Lot, detail: Str) -> List<Text> { [lot.place.shelf, lot.place.lot, detail] }

fn describe_quantity(lot: Lot) -> Text {
  span = lot.quantity else return "unknown (net movement {lot.net_movement})"
  span.text()
}

fn difference_rows(lot: Lot, names: [Text]) -> List<List<Text>> {
  lot.differences.map(found => {
    lot_row(lot, describe(found, names) + awaiting_mark(found.awaited, names))
  })
}

fn describe(difference: Difference, names: [Text]) -> Text {
  counts = difference.counts
  first = describe_count(counts[0], names)
  last = describe_count(counts[counts.size - 1], names)
  all = if counts.size == 2 {
    "both {first} and {last}"
  } else {
    "all {counts.size} counts from {first} to {last}"
  }

  allowance = if difference.allows_for_gaps { ", allowing for the differences above" } else { "" }
  match difference.finding {
    :gap(side, boxes) => "{side.name} of {boxes.text()} between {first} and {last}"
    :mismatch => "no ordering fits {all}{allowance}"
    :undecided => "too many orderings to tell if one fits {all}{allowance}"
  }
}

fn describe_count(count: Event, names: [Text]) -> Text {
  "{names[count.stamp.scanner]}'s {count.boxes} at {count.window.text()}"
}

fn awaiting_mark(awaited: [Scanner], names: [Text]) -> Text {
  if awaited.is_empty() { "" } else { " (awaiting {name_list(awaited, names)})" }
}

// A row for each shelf, in the order of their most pressing reasons.
fn recount_rows(lots: [Lot]) -> List<List<Text>> {
  var shelves = Map<Text, List<Text>>()
  for reason in Reason.all {
    for lot in lots {
      if lot.recount != reason { continue }
      shelves.get_or_insert(lot.place.shelf, []).push("{lot.place.lot} ({reason.text})")
    }
  }

  shelves.map((shelf, marked) => shelf_row(shelf, marked))
}

fn shelf_row(shelf: Str, lots: [Text]) -> List<Text> { [shelf, lots.join(", ")] }

fn corrections_section(rows: [Correction], names: [Text]) -> Text {
  if rows.is_empty() { return "" }
  layout.section("Corrections", rows.map(row => correction_line(row, names)))
}

fn correction_line(row: Correction, names: [Text]) -> Text {
  line = row.record.line(names)
  if row.voiders.is_empty() { line } else { "{line} (voided by {name_list(row.voiders, names)})" }
}

fn ignored_times_section(report: Report, names: [Text]) -> Text {
  if report.suspect_clocks.is_empty() { return "" }
  worst = report.worst_contradiction else panic("times are only ignored for a contradiction")
  layout.section("Times ignored, as they contradict what was seen", [
    name_list(report.suspect_clocks, names),
    "{worst.record.line(names)} had seen {worst.seen.line(names)}",
  ])
}

fn name_list(scanners: [Scanner], names: [Text]) -> Text {
  scanners.map(scanner => names[scanner]).join(", ")
}
