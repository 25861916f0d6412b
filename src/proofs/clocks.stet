// Why bounds that are carried along the links account for all that each record follows.
part of clocks

// What rises along the links rises from each record to every one that follows it.
proof fn rises_along_seen(values: [Int], links: [Link], records: [Record], size: Int) {
  require are_links_of(links, records), rises_along(values, links)
  require 0 <= size <= records.size == values.size
  claim every later in 0..size {
    every earlier, record in records {
      if follows(records[later], record) { earlier < later and values[earlier] <= values[later] }
    }
  }

  if size > 0 { rises_along_seen(values, links, records, size - 1) }
}

// Sorting the records by times that fit them gives an allowed ordering.
proof fn has_ordering(times: [Int], links: [Link], records: [Record], ignored: [Scanner]) {
  require are_links_of(links, records), records.size <= 1 << 48
  require rules.could_be_times(times, records, ignored)
  claim any ordering: List<Record> { rules.is_allowed(ordering, records, ignored) }

  rises_along_seen(times, links, records, records.size)
  positions = range_list(0, records.size)
  turns = positions.sorted_by(at => (times.get(at) else 0, at))
  ordering = turns.map(at => records[at])
  permutation_map(turns, positions, at => records[at])
  prove positions.map(at => records[at]) == records
  prove is_permutation(ordering, records)
  prove every turn, at in turns { rank(records[at].stamp, ordering) == turn }

  // Each record has a turn, so the step above gives every record's rank.
  prove every at in 0..records.size { turns.has(at) }
  prove rules.is_allowed(ordering, records, ignored)
}
