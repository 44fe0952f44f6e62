// Reads a plan, which has a line `NAME PHASES TAPS WINDOW IN:OUT` for each table.
import system { unquoted_line }
import ./design { Count, Design, Ratio }
import ./window { Window }

const separators = ascii_set(" \t")
const name_chars = ascii_set_where(c => c is 'a'..='z' | 'A'..='Z' | '0'..='9' | '-' | '_' | '.')

// Only the table of a run without a plan has no name.
pub data Entry { name: Text?, design: Design }

// Each Text is the field as it was written.
pub type Mistake =
  | lone_cr
  | field_count(Size)
  | name(Text)
  | phases(Text)
  | taps(Text)
  | window(Text)
  | ratio(Text)
  | repeated_name(Text)

pub type Problem = wrong_line(number: Int, Mistake) | no_tables

// Returns the plan's tables in order, or fails at its first wrong line.
pub fn parse(text: Str) -> List<Entry> {
  // Each line that has a field gives one table, in order, and no two have the same name.
  claim if succeeds {
    not result.is_empty() and result == text.lines().filter_map(entry_on)
  }

  claim if succeeds {
    every line in text.lines() { fields_of(line).is_empty() or entry_on(line) is not none }
  }

  claim if succeeds {
    every at, entry in result {
      entry.name is not none and every earlier in 0..at { result[earlier].name != entry.name }
    }
  }

  // No comment hides a table: wherever an editor may end a line, there's an LF that ends it here.
  claim if succeeds { has_no_lone_cr(text) }

  var entries = List<Entry>(), names = Set<Text>()
  for at, line in text.lines() {
    invariant entries == text.lines()[..at].filter_map(entry_on)
    invariant every done in text.lines()[..at] {
      fields_of(done).is_empty() or entry_on(done) is not none
    }

    invariant every done, entry in entries {
      entry.name is some(name)
        and names.has(name)
        and every earlier in 0..done { entries[earlier].name != entry.name }
    }

    invariant every done in text.lines()[..at] { not done.has('\r') }

    number = at + 1
    if line.has('\r') { fail Problem.wrong_line(number, :lone_cr) }  // A CRLF's is gone already.
    fields = fields_of(line)
    name = fields.first() else continue
    entry = parse_entry(fields) catch mistake { fail Problem.wrong_line(number, mistake) }
    if names.has(name) { fail Problem.wrong_line(number, :repeated_name(name)) }
    names.add(name)
    entries.push(entry)
  }

  if entries.is_empty() { fail Problem.no_tables }
  proof lone_cr_stays_in_its_line(text)
  entries
}

spec fn has_no_lone_cr(text: [u8]) -> Bool {
  every at, byte in text {
    if byte == '\r' { text.get(at + 1) == '\n' }
  }
}

proof fn lone_cr_stays_in_its_line(text: [u8]) {
  decreases text.size
  claim has_no_lone_cr(text) or any line in text.lines() { line.has('\r') }

  end = text.find_or_end('\n')
  if end < text.size { lone_cr_stays_in_its_line(text[end + 1..]) }
}

spec fn entry_on(line: Str) -> Entry? {
  if parse_entry(fields_of(line)) returns entry { entry } else { none }
}

fn fields_of(line: Str) -> List<Str> {
  (before_comment, _) = line.cut('#')
  before_comment.split_in(separators).filter(field => not field.is_empty())
}

fn parse_entry(fields: [Str]) -> Entry {
  claim if succeeds { 4 <= fields.size <= 5 and result.name == fields[0] }
  claim if succeeds {
    parsed_int(fields[1]) == result.design.phases
      and parsed_int(fields[2]) == result.design.taps
      and fields[3] == result.design.window.name
      and result.design.ratio
        == if fields.size == 5 { Ratio.read(fields[4]) } else { Ratio { input: 1, output: 1 } }
  }

  if fields.size is not 4 | 5 { fail Mistake.field_count(fields.size) }
  name = fields[0]
  if not name.bytes.all(byte => name_chars.has(byte)) { fail Mistake.name(name) }

  phases = parse_signed_count(fields[1]) else fail Mistake.phases(fields[1])
  taps = parse_signed_count(fields[2]) else fail Mistake.taps(fields[2])
  window = Window.from_name(fields[3]) else fail Mistake.window(fields[3])
  var ratio = Ratio {}
  if fields.get(4) is some(field) { ratio = Ratio.read(field) else fail Mistake.ratio(field) }
  Entry { name, design: Design { phases, taps, window, ratio } }
}

// Like an option, and unlike a ratio's sizes, this may have a sign.
fn parse_signed_count(field: Str) -> Count? { Count.of(try field.to_int()) }

pub Problem is Shown {
  fn text(self) -> LogLine {
    match self {
      :wrong_line(number, mistake) => "line {number}: {mistake}"
      :no_tables => "it has no tables"
    }
  }
}

pub Mistake is Shown {
  fn text(self) -> LogLine {
    match self {
      :lone_cr => "a carriage return (CR) must be directly followed by a line feed (LF)"
      :field_count(count) => "expected NAME PHASES TAPS WINDOW and perhaps IN:OUT, but found {count.with_noun("field", "fields")}"
      :name(name) => "the name {name} may have only ASCII letters, digits, -, _ and ."
      :phases(field) => "PHASES must be an integer of at least 1, not {field}"
      :taps(field) => "TAPS must be an integer of at least 1, not {field}"
      :window(field) => "WINDOW must be {unquoted_line(window_choices())}, not {field}"
      :ratio(field) => "IN:OUT {unquoted_line(Ratio.misfit)}, not {field}"
      :repeated_name(name) => "the name {name} is already taken"
    }
  }
}

// Lists every window, as "a, b or c".
fn window_choices() -> Text {
  names = Window.all.map(window => window.name)
  last = names.size - 1
  "{names[..last].join(", ")} or {names[last]}"
}
