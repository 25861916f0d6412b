// Why numbering the records that stand afresh doesn't change which of them had seen which.
part of corrections

// Whether `kept` has a number for each of the journal's first `size` records, after one for none.
spec fn covers_first(size: Int, kept: [List<Size>], journal: Journal) -> Bool {
  kept.size == journal.positions.size and every serial, own in journal.positions {
    every index, at in own { (at < size) == (index + 1 < kept[serial].size) }
  }
}

spec fn never_falls(kept: [List<Size>]) -> Bool {
  every own in kept {
    every b in 0..own.size {
      every a in 0..b { own[a] <= own[b] }
    }
  }
}

spec fn ends_with_held(kept: [List<Size>], left: Journal) -> Bool {
  never_falls(kept) and kept.size == left.positions.size and every serial, own in kept {
    own.size > 0 and own[own.size - 1] == left.positions[serial].size
  }
}

// Whether `fresh` is the stamp by the numbers in `kept`, which go up by one for its own record.
spec fn is_restamped(fresh: Stamp, stamp: Stamp, kept: [List<Size>]) -> Bool {
  fresh.scanner == stamp.scanner
    and fresh.serial == stamp.serial
    and fresh.seen.size == stamp.seen.size == kept.size
    and (every serial, seen in stamp.seen {
      seen < kept[serial].size and fresh.seen[serial] == kept[serial][seen]
    })
    and stamp.seen[stamp.serial] + 1 < kept[stamp.serial].size
    and kept[stamp.serial][stamp.seen[stamp.serial] + 1] == fresh.seen[stamp.serial] + 1
}

spec fn is_renumbered(left: [Record], standing: [Record], kept: [List<Size>]) -> Bool {
  left.size == standing.size and every at, record in left {
    record.content == standing[at].content and is_restamped(record.stamp, standing[at].stamp, kept)
  }
}

proof fn renumbered_are_alike(left: [Record], standing: [Record], kept: [List<Size>]) {
  require is_renumbered(left, standing, kept), never_falls(kept)
  claim rules.are_alike(left, standing)
}
