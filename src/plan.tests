test "a line gives a table's name and design, and the ratio is 1:1 if it's left out" {
  expect parse("a 2 4 hann 3:2\nZ-9_.z 1 3 lanczos\n") == [
    Entry {
      name: "a",
      design: Design { phases: 2, taps: 4, window: :hann, ratio: Ratio { input: 3, output: 2 } },
    },
    Entry { name: "Z-9_.z", design: Design { phases: 1, taps: 3, window: :lanczos } },
  ]
}

test "a wrong line is reported with its number, and with what's wrong" {
  (line, mistake): (Text, Mistake) = each(
    ("b", :field_count(1)),
    ("b 2 4 #hann", :field_count(3)),
    ("b 2 4 hann 2:1 sharp", :field_count(6)),
    ("b\u{c}2 4 hann", :field_count(3)),
    ("b\u{a0}2 4 hann", :field_count(3)),
    ("b 2 4 hann\rc 2 4 hann", :lone_cr),
    ("b/c 2 4 hann", :name("b/c")),
    ("é 2 4 hann", :name("é")),
    ("b 0 4 hann", :phases("0")),
    ("b 9223372036854775808 4 hann", :phases("9223372036854775808")),
    ("b 2 -4 hann", :taps("-4")),
    ("b 2 4.0 hann", :taps("4.0")),
    ("b 2 4 Hann", :window("Hann")),
    ("b 2 4 hann 2", :ratio("2")),
    ("b 2 4 hann 2:0", :ratio("2:0")),
    ("a 8 8 lanczos", :repeated_name("a")),
  )
  plan = "# Main\r\na 2 4 hann\n\n{line}\nalso wrong\n"
  expect parse(plan) fails :wrong_line(4, found) and found == mistake
}

test "a lone CR makes its line wrong wherever it stands, and lines are counted by LF" {
  plan = "\u{feff}# Main\r\na 2 4 hann # first\n\r\n \nb 2 4 hann #"
  for at in 3..=plan.size {
    (start, rest) = (plan[..at], plan[at..])
    edited = "{start}\r{rest}"
    if rest.starts_with("\n") and not start.ends_with("\r") {
      expect parse(edited) == parse(plan)
    } else {
      expect parse(edited) fails :wrong_line(number, :lone_cr) and number == start.count("\n") + 1
    }
  }

  expect parse("{plan}\n\r") fails :wrong_line(6, :lone_cr)
  expect parse("\r") fails :wrong_line(1, :lone_cr)
}

test "a plan needs a table" {
  expect parse(each("", "\n", " \t\r\n# a 2 4 hann\n", "\u{feff}")) fails :no_tables
}

test "a byte order mark is skipped" { expect parse("\u{feff}a 2 4 hann") == parse("a 2 4 hann") }

test "the message for a wrong window lists them all" {
  expect "{Mistake.window("x")}".contains(each(Window.all).name)
  expect "{Mistake.window("x")}"
    == "WINDOW must be lanczos, hann, hamming, blackman or rectangular, not x"
}

test "the message for a wrong ratio says what one must be" {
  expect "{Mistake.ratio("2:0")}"
    == "IN:OUT must be two sizes of at least 1, as in 1920:1280, not 2:0"
}

type FewNames = a | b | upper_a | dotted

table spelling(name: FewNames) -> Str {
  :a       => "a"
  :b       => "b"
  :upper_a => "A"
  :dotted  => "-1._"
}

data Line { table: (FewNames, Design)?, has_tabs: Bool, has_comment: Bool, has_cr: Bool }

fn Line.written(self) -> Text {
  gap = if @has_tabs { "\t \t" } else { " " }
  var text: Text = if @has_tabs { gap } else { "" }
  if @table is some((name, design)) {
    text.add("{spelling(name)}{gap}{design.phases}{gap}{design.taps}{gap}{design.window.name}")
    if design.ratio != Ratio {} { text.add("{gap}{design.ratio}") }
  }

  if @has_comment { text.add("#c 1 1 hann # é") }
  text + if @has_cr { "\r\n" } else { "\n" }
}

test "a plan reads back as it was written, up to its first repeated name" (lines: List<Line>) {
  plan = lines.map(line => line.written()).join("")
  var entries = List<Entry>()
  for at, line in lines {
    (name, design) = line.table else continue
    if entries.any(entry => entry.name == spelling(name)) {
      expect parse(plan) fails :wrong_line(number, :repeated_name(_)) and number == at + 1
      return
    }

    entries.push(Entry { name: spelling(name), design })
  }

  if entries.is_empty() {
    expect parse(plan) fails :no_tables
  } else {
    expect parse(plan) == entries
  }
}

type Piece = table | comment | space | lf | cr

// Editors end a line at LF, at CRLF and at a lone CR. A table is on one if it begins with its name.
fn names_an_editor_shows(plan: Str) -> List<Text> {
  plan.replace("\r", "\n").split('\n').filter_map(line => {
    word = try line.words().first()
    if word.starts_with("t") { "{word}" } else { none }
  })
}

test "a plan that's accepted has every table that an editor shows" (pieces: List<Piece>) {
  var plan = "t 1 1 hann\n"
  for at, piece in pieces {
    plan.add(match piece {
      :table => "t{at} 2 4 hann"
      :comment => "#"
      :space => " "
      :lf => "\n"
      :cr => "\r"
    })

    entries = parse(plan) catch _ { continue }
    expect entries.filter_map(entry => entry.name) == names_an_editor_shows(plan)
  }
}
