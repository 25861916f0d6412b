fn problem_in(text: Str) -> Text {
  _ = parse(text) catch e { return "{e.line_number}: {e.message}" }
  "none"
}

fn problem_with(lines: Str) -> Text { problem_in("scanners ann bob\n{lines}") }

test "reads each kind of step, and skips comments" {
  script =
    parse("# hi\nscanners ann bob\n\n count bob A1 #7 40 9:00..33:05\r\noffline ann\ntick 3\nsync")
  window = Window { earliest: 540, latest: 1985 }
  entry = Entry { kind: :count, place: Place { shelf: "A1", lot: "#7" }, boxes: 40, window }
  expect script.names == ["ann", "bob"]
  expect script.steps == [:enter(1, entry), :act(0, :offline), :tick(3), :sync]
  expect parse(script.text()) == script
}

test "a late record reads back as one, and a crashed scanner can't make it" {
  line = "late {each(Kind.all).name} ann A1 x 5 09:00\n"
  script = parse("scanners ann\n{line}")
  expect script.steps is [:enter(0, entry)] and entry.is_late
  expect script.text() == "scanners ann\n{line}"
  expect problem_with("crash ann\n{line}") == "3: ann has crashed, and needs a restart first"
}

test "a void names its scanner and a record's line, and reads back the same" {
  late = each("", "late ")
  text = "scanners late void\nvoid void {late}count late A1 x 4 08:00\n"
  [:void(1, void)] = parse(text).steps else panic("there's one void, by the second scanner")
  expect void.maker == 0 and void.line_number == 2 and void.entry.is_late == (late != "")
  expect parse(text).text() == text
}

test "a void is refused if it's malformed, is of a void, or is by a crashed scanner" {
  (lines, problem) = each(
    ("void bob", "2: expected void SCANNER, and then a record's line"),
    ("void count ann A1 x 4 08:00", "2: no such scanner: count"),
    ("void bob sync", "2: expected count, receive or withdraw"),
    ("void bob count ann A1 x 4", "2: expected count SCANNER SHELF LOT BOXES TIME"),
    ("late void bob count ann A1 x 4 08:00", "2: expected count, receive or withdraw"),
    ("void bob void ann count ann A1 x 4 08:00", "2: a void can't be voided"),
    ("crash bob\nvoid bob count ann A1 x 4 08:00", "3: bob has crashed, and needs a restart first"),
    ("crash ann\nvoid bob count ann A1 x 4 08:00", "none"),
  )

  expect problem_with(lines) == problem
}

test "a replacement keeps its line's number, and reads back the same" {
  text = "scanners ann bob\nsync\nreplace bob\n"
  expect parse(text).replacements() == [Replacement { scanner: 1, line_number: 3 }]
  expect parse(text).text() == text
}

test "a script has to name its scanners first" {
  expect parse(each("", "sync", "scanners")) fails Invalid { line_number: 1, .. }
  expect parse("scanners ann ann") fails Invalid { message: "two scanners are named ann", .. }
}

test problem_with {
  "count ann A1 amox 4294967295 09:00"  => "none"
  "count ann A1 amox 4294967296 09:00"  => "2: expected a number of boxes from 0 to 4294967295"
  "withdraw ann A1 amox -1 09:00"       => "2: expected a number of boxes from 0 to 4294967295"
  "count ann A1 amox 1 09:60"           => "2: expected a time such as 09:00 or 09:00..09:05"
  "count ann A1 amox 1 09:5"            => "2: expected a time such as 09:00 or 09:00..09:05"
  "count ann A1 amox 1 09:00.."         => "2: expected a time such as 09:00 or 09:00..09:05"
  "count ann A1 amox 1 09:01..09:00"    => "2: 09:01..09:00 ends before it begins"
  "count cy A1 amox 1 09:00"            => "2: no such scanner: cy"
  "receive ann A1 1 09:00"              => "2: expected receive SCANNER SHELF LOT BOXES TIME"
  "late count ann A1 amox 1 09:00"      => "none"
  "late count ann A1 1 09:00"           => "2: expected late count SCANNER SHELF LOT BOXES TIME"
  "late"                                => "2: expected count, receive or withdraw"
  "late sync"                           => "2: expected count, receive or withdraw"
  "late late count ann A1 x 1 9:00"     => "2: expected count, receive or withdraw"
  "crash"                               => "2: expected crash SCANNER"
  "replace"                             => "2: expected replace SCANNER"
  "report ann\nreplace ann bob"         => "3: expected replace SCANNER"
  "report ann\nreplace cy"              => "3: no such scanner: cy"
  "tick 65536"                          => "2: expected a number of ticks from 0 to 65535"
  "sync ann"                            => "2: expected nothing after sync"
  "scanners cy"                         => "2: the scanners are already named"
  "steal ann"                           => "2: no such step: steal"
  "crash \u{1b}"                        => "2: the line has a control character"
  "crash ann\ncount ann A1 amox 1 9:00" => "3: ann has crashed, and needs a restart first"
  "crash ann\ncrash ann"                => "3: ann has crashed, and needs a restart first"
  "crash ann\nreport ann"               => "3: ann has crashed, and needs a restart first"
  "crash ann\nrestart ann\nreport ann"  => "none"
  "crash ann\nreplace ann\nreport ann"  => "none"
  "crash ann\nreplace bob\nreport ann"  => "4: ann has crashed, and needs a restart first"
}

expect parse_minute("999999999999999999:00") is none

test "a file with bare carriage returns isn't taken for a list of scanners, or one long comment" {
  message = "a line has to end with LF or CR LF"
  expect parse("scanners a\rcount bob A1 amox 40 09:00\r") fails Invalid { line_number: 1, .. }
  expect problem_with("# Bob is offline.\rwithdraw bob A1 amox 5 09:00") == "2: {message}"
}

// Whatever Unicode or some editor takes for the end of a line.
const line_ends: List<Text> = [
  "\n",
  "\r\n",
  "\r",
  "\u{b}",
  "\u{c}",
  "\u{85}",
  "\u{2028}",
  "\u{2029}",
]

const sample_lines: List<Text> = [
  "",
  "# a note",
  "sync",
  "offline bob",
  "count ann A1 amox 40 09:00",
]

test "however a line ends, the next is read or the script is refused" {
  end = each(line_ends)
  lines: List<Text> = ["scanners ann bob", each(sample_lines), each(sample_lines), "tick 1"]
  at = each(1..4)
  script = parse(lines[..at].join("\n") + end + lines[at..].join("\n")) catch _ {
    expect not end.ends_with("\n")
    return
  }

  expect script == parse(lines.join("\n"))
}

// The characters that README.md lists.
const invisible_codes = "00A0 00AD 2000 2001 2002 2003 2004 2005 2006 2007 2008 2009 200A 200B 200C 200D 202F 205F 2060 3000 FEFF"

fn char_for(code: Str) -> Char {
  number = code.parse_digits(16) else panic("a code is in hex")
  Char.of(u32(number)) else panic("a code is a character's")
}

test "an invisible character is refused and named anywhere in a line, unless it's a comment" {
  code = each(invisible_codes.words().list())
  lines = ["scanners ann bob"] + sample_lines + ["void bob late count ann A1 amox 40 09:00"]
  for at, line in lines {
    for column in 0..=line.size {
      var pasted = copy lines
      pasted[at].insert(column, "{char_for(code)}")
      is_comment = pasted[at].starts_with("#")
      is_byte_order_mark = code == "FEFF" and at == 0 and column == 0
      if is_comment or is_byte_order_mark {
        expect parse(pasted.join("\n")) == parse(lines.join("\n"))
      } else {
        expect problem_in(pasted.join("\n"))
          == "{at + 1}: the line has an invisible character, U+{code}"
      }
    }
  }
}

test "a line's first invisible character is named, whatever else is wrong with its words" {
  (text, code) = each(
    ("scanners ann a\u{200b}n\u{ad}n\ncount ann A1 x 40 08:00\n", "200B"),
    ("scanners a\u{3000} b\u{a0}", "3000"),
    ("scanners \u{1b} b\u{a0}", "00A0"),
    ("\u{feff}\u{feff}scanners ann", "FEFF"),
  )

  expect problem_in(text) == "1: the line has an invisible character, U+{code}"
}

test "a name may have any other character that's safe to print" {
  invisible = invisible_codes.words().map(char_for)
  var name = ""
  for number in 0x21..=0x10ffff {
    char = Char.of(u32(number)) else continue
    if not char.is_unsafe_to_print() and not invisible.has(char) { name.push_char(char) }
  }

  text = "scanners {name}\ncount {name} {name} {name} 40 09:00\n"
  expect parse(text).text() == text
}
