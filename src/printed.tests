// Plays scripts for tests, and reads back what was printed.
import ./journal { Journal }
import ./network { Faults }
import ./playback
import ./printing
import ./report { Report }
import ./samples { names }
import ./script

pub fn played(input: Str, faults: Faults = Faults {}, seed: Int = 1) -> Text {
  playback.play(script.parse(input), faults, seed).text
}

// These lines, after one that names the three sample scanners.
pub fn script_of(lines: [Text]) -> Text { "scanners {names.join(" ")}\n{lines.join("\n")}" }

pub fn report_on(journal: Journal) -> Text { printing.text(Report.of(journal), names) }

pub fn reports_in(text: Str) -> List<Text> { text.split_text("\n\n").map(report => "{report}") }
pub fn without_totals(text: Str) -> Text { text.cut_text("Network\n").0 }

pub const times_ignored = "Times ignored, as they contradict what was seen"

// The lines below a title, in every report that has it, with one space between their words.
pub fn rows_under(title: Str, text: Str) -> List<Text> {
  var rows = List<Text>(), is_under = false
  for line in text.lines() {
    if not line.starts_with("  ") {
      is_under = line == title
    } else if is_under {
      rows.push(line.words().list().join(" "))
    }
  }

  rows
}

pub fn differences_in(text: Str) -> List<Text> {
  rows_under("Unexplained differences", text).filter(row => row != "none")
}

// Each difference's "(awaiting …)", or "" if it awaits nobody.
pub fn marks_in(text: Str) -> List<Text> {
  differences_in(text).map(row => "{row[row.find_or_end('(')..]}")
}
