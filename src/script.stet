// Reads and writes the scripts that drive the simulation. README.md describes their lines.
import ./record { Boxes, Entry, Kind, Minute, Place, Scanner, Window }

pub type Action = offline | online | crash | restart | report

pub type Step =
  | enter(Scanner, Entry)
  | void(Scanner, Void)
  | act(Scanner, Action)
  | replace(Replacement)
  | tick(u16)
  | sync

pub data Script { names: List<Text>, steps: List<Step> }

// Which record to void. That there's none only shows as the script is played, so this keeps its
// line.
pub data Void { maker: Scanner, entry: Entry, line_number: Int }

// That a replacement loses a record only shows at the end, so this keeps its line too.
pub data Replacement { scanner: Scanner, line_number: Int }

pub fn Script.replacements(self) -> List<Replacement> {
  @steps.filter_map(step => if step is :replace(replacement) { replacement } else { none })
}

pub fn Script.text(self) -> Text {
  var text = "scanners {@names.join(" ")}\n"
  for step in @steps {
    text.add(match step {
      :enter(scanner, entry) => "{entry.line(@names[scanner])}\n"
      :void(scanner, void) => "void {@names[scanner]} {void.entry.line(@names[void.maker])}\n"
      :act(scanner, action) => "{action.name} {@names[scanner]}\n"
      :replace(replacement) => "replace {@names[replacement.scanner]}\n"
      :tick(ticks) => "tick {ticks}\n"
      :sync => "sync\n"
    })
  }

  text
}

pub data Invalid { line_number: Int, message: Text }
type Problem { message: Text }

spec fn is_visible(name: Str) -> Bool {
  every char in name.char_list() {
    Int(char) is not 0xa0 | 0xad | 0x2000..=0x200d | 0x202f | 0x205f | 0x2060 | 0x3000 | 0xfeff
  }
}

spec fn Step.has_visible_names(self) -> Bool {
  place = match self {
    :enter(_, entry) => entry.place
    :void(_, void) => void.entry.place
    :act(_, _) | :replace(_) | :tick(_) | :sync => return true
  }

  is_visible(place.shelf) and is_visible(place.lot)
}

spec fn Script.has_visible_names(self) -> Bool {
  (every name in @names { is_visible(name) }) and every step in @steps { step.has_visible_names() }
}

pub fn parse(text: Str) -> Script {
  // No invisible character gets into the name of a scanner, a shelf or a lot.
  claim if succeeds { result.has_visible_names() }

  var script = Script { names: [], steps: [] }, crashed = Set<Scanner>()
  for at, line in text.lines() {
    // Otherwise what looks like the next line would be taken for more names, or more of a comment.
    if line.trim().chars.any(is_line_break) {
      fail Invalid { line_number: at + 1, message: "a line has to end with LF or CR LF" }
    }

    words = line.words().list()
    if words.is_empty() or words[0].starts_with("#") { continue }
    script.add_line(words, at + 1, edit crashed) catch problem {
      fail Invalid { line_number: at + 1, message: problem.message }
    }
  }

  if script.names.is_empty() { fail Invalid { line_number: 1, message: no_scanners } }
  script
}

const no_scanners = "a script begins with: scanners NAME..."

fn is_line_break(char: Char) -> Bool {
  char is '\r' | '\u{b}' | '\u{c}' | '\u{85}' | '\u{2028}' | '\u{2029}'
}

// These print as a space or as nothing, so they could make two different names look the same.
fn is_invisible(char: Char) -> Bool {
  char is '\u{a0}' | '\u{ad}' | '\u{2000}'..='\u{200d}' | '\u{202f}' | '\u{205f}' | '\u{2060}'
    | '\u{3000}' | '\u{feff}'
}

fn refuse_invisible(word: Str) {
  claim succeeds == is_visible(word)

  for char in word.chars {
    if is_invisible(char) {
      code = Int(char).hex(4).upper_ascii()
      fail Problem { message: "the line has an invisible character, U+{code}" }
    }
  }
}

fn Script.add_line(edit self, words: [Str], line_number: Int, edit crashed: Set<Scanner>) {
  claim if succeeds and old @has_visible_names() { @has_visible_names() }

  for word in words { refuse_invisible(word) }
  if words.any(word => word.chars.any(char => char.is_unsafe_to_print())) {
    fail Problem { message: "the line has a control character" }
  }

  if @names.is_empty() {
    @names = parse_names(words)
    return
  }

  step = parse_step(words, line_number, @names)
  if step is :enter(scanner, _) | :void(scanner, _) | :act(scanner, :crash | :report)
      and crashed.has(scanner) {
    fail Problem { message: "{@names[scanner]} has crashed, and needs a restart first" }
  }

  if step is :act(scanner, :crash) { crashed.add(scanner) }
  if step is :act(scanner, :restart) { _ = crashed.swap_remove(scanner) }
  if step is :replace(replacement) { _ = crashed.swap_remove(replacement.scanner) }
  @steps.push(step)
}

fn parse_names(words: [Str]) -> List<Text> {
  claim if succeeds {
    every name in result { words.has(name) }
  }

  if words[0] != "scanners" or words.size < 2 { fail Problem { message: no_scanners } }
  var names = Set<Text>()
  for name in words[1..] {
    if names.has(name) { fail Problem { message: "two scanners are named {name}" } }
    names.add(name)
  }

  names.keys()
}

fn parse_step(words: [Str], line_number: Int, names: [Text]) -> Step {
  verb = words[0]
  if verb == "late" or Kind.from_name(verb) is not none {
    (scanner, entry) = parse_record(words, names)
    return :enter(scanner, entry)
  }

  if Action.from_name(verb) is some(action) {
    [_, name] = words else fail expected("{verb} SCANNER")
    return :act(parse_scanner(name, names), action)
  }

  match words {
    ["void", _, "void", ..] => fail Problem { message: "a void can't be voided" }
    ["void", name, _, ..] => {
      scanner = parse_scanner(name, names)
      (maker, entry) = parse_record(words[2..], names)
      :void(scanner, Void { maker, entry, line_number })
    }
    ["void", ..] => fail expected("void SCANNER, and then a record's line")
    ["replace", name] => :replace(Replacement { scanner: parse_scanner(name, names), line_number })
    ["replace", ..] => fail expected("replace SCANNER")
    ["sync"] => :sync
    ["sync", ..] => fail expected("nothing after sync")
    ["tick", digits] if digits.to_u64() is some(number) and u16.of(number) is some(ticks) =>
      :tick(ticks)
    ["tick", ..] => fail expected("a number of ticks from 0 to {u16.max_value()}")
    ["scanners", ..] => fail Problem { message: "the scanners are already named" }
    else => fail Problem { message: "no such step: {verb}" }
  }
}

fn parse_record(words: [Str], names: [Text]) -> (Scanner, Entry) {
  is_late = words is ["late", ..]
  (prefix, rest) = if is_late { ("late ", words[1..]) } else { ("", words) }
  kind = Kind.from_name(rest.first() else "") else fail expected("count, receive or withdraw")
  [_, name, shelf, lot, boxes, time] =
    rest else fail expected("{prefix}{kind.name} SCANNER SHELF LOT BOXES TIME")
  scanner = parse_scanner(name, names)
  place = Place { shelf, lot }
  (scanner, Entry { kind, place, boxes: parse_boxes(boxes), window: parse_window(time), is_late })
}

fn expected(form: Str) -> Problem { Problem { message: "expected {form}" } }

fn parse_scanner(word: Str, names: [Text]) -> Scanner {
  names.find_where(name => name == word) else fail Problem { message: "no such scanner: {word}" }
}

fn parse_boxes(word: Str) -> Boxes {
  if word.to_u64() is some(number) and Boxes.of(number) is some(boxes) { return boxes }
  fail expected("a number of boxes from 0 to {u32.max_value()}")
}

fn parse_window(word: Str) -> Window {
  (first, last) = word.cut_text("..")
  (some(earliest), some(latest)) = (parse_minute(first), parse_minute(last else first))
    else fail expected("a time such as 09:00 or 09:00..09:05")

  if latest < earliest { fail Problem { message: "{word} ends before it begins" } }
  Window { earliest, latest }
}

fn parse_minute(text: Str) -> Minute? {
  (hours_text, some(minutes_text)) = text.cut(':') else return none
  hours = try hours_text.to_u64()
  minutes = try minutes_text.to_u64()
  if minutes_text.size != 2 or minutes >= 60 { return none }
  Minute.of(i128(hours) * 60 + i128(minutes))
}
