// What staff have put right by late records, for an auditor to see.
import ./record { Record }

pub data Correction { record: Record }

// The late records, in record order.
pub fn list(records: [Record]) -> List<Correction> {
  var found = List<Correction>()
  for record in records {
    if record.entry.is_late { found.push(Correction { record }) }
  }

  found.sort_by(correction => correction.record.stamp.id())
  found
}

pub fn Correction.text(self, names: [Text]) -> Text { @record.line(names) }
