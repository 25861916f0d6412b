// Lays out a title with indented lines below it.
import unicode

pub fn section(title: Str, lines: [Text]) -> Text {
  if lines.is_empty() { return "{title}\n  none\n" }
  "{title}\n" + lines.map(line => "  {line}\n").join("")
}

// A section whose rows are lined up in columns.
pub fn columns(title: Str, rows: [List<Text>]) -> Text {
  section(title, unicode.format_table(rows, []).lines().map(line => "{line}"))
}

expect columns("Stock", []) == "Stock\n  none\n"
expect columns("Stock", [["A1", "x"], ["B22", "y"]]) == "Stock\n  A1   x\n  B22  y\n"
