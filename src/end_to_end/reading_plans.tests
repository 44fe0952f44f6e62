// How a plan's file is read, and how a wrong one is refused.
import server/scenarios { CommandResult, Peers, run_command, write_file }
import ../main { FakeService, expect_bad_input, expect_bad_plan, run_plan, with_tool }

with scenarios
with Peers = FakeService {}

test "a plan may have comments, blank lines, tabs, CRLF and names that differ in case" {
  contents: Text = "# Enlarging ratios\r\n\r\n  up1.5\t2  4 blackman 720:1080   # broadcast\r\n"
    + " \t\r\nUP1.5 2 4 blackman 1080:1620#film\r\nbypass 1 1 rectangular"
  stdout: Text = "# up1.5\n0,16384,0,0\n-241,8433,8433,-241\n"
    + "# UP1.5\n0,16384,0,0\n-241,8433,8433,-241\n# bypass\n16384\n"
  with_tool(() => {
    expect run_plan(contents, "--activate UP1.5 --dry-run") == CommandResult { stdout }
  })
}

test "a plan may have a byte order mark, leading zeros and a count with a sign" {
  with_tool(() => {
    expect run_plan("\u{feff}sd +2 004 hann 003:2\n", "--dry-run")
      == CommandResult { stdout: "# sd\n2397,11591,2396,0\n0,8192,8192,0\n" }
  })
}

test "bytes that aren't UTF-8 only matter outside a comment" {
  with_tool(() => {
    expect run_plan(concat(["a 1 1 hann # caf", [0xe9]]), "--dry-run").stdout == "# a\n16384\n"
    expect run_plan(concat(["\ncaf", [0xe9], " 1 1 hann"]), "--dry-run").stderr.contains("line 2:")

    // Half of a character doesn't swallow the CR after it.
    expect run_plan(concat(["a 1 1 hann #", [0xe2], "\rb 1 1 hann"]), "--dry-run").exit_code == 2
  })
}

test "a rare line break, such as U+2028, is ordinary text in a comment" {
  line_break = each("\u{b}", "\u{c}", "\u{85}", "\u{2028}", "\u{2029}")
  with_tool(() => {
    expect run_plan("sd 2 2 hann # was{line_break}hd 2 4 lanczos\n", "--dry-run")
      == CommandResult { stdout: "# sd\n16384,0\n8192,8192\n" }
  })
}

test "a plan's fields are read as their options are" {
  number = each("3", "+3", "003", "0", "-3", "+", "3.0", "1_0", "0x3", "1e1", "٣")
  with_tool(() => {
    for fields in [
      [number, "4", "hann", "1:1"],
      ["2", number, "blackman", "3:2"],
      ["2", "4", number, "1:1"],
      ["2", "4", "lanczos", "{number}:2"],
    ] {
      [phases, taps, window, ratio] = fields
      alone =
        run_command("--phases={phases} --taps={taps} --window={window} --ratio={ratio} --dry-run")
      planned = run_plan("a {phases} {taps} {window} {ratio}", "--dry-run")
      expect planned.exit_code == alone.exit_code
      expect planned.stdout == if alone.exit_code == 0 { "# a\n{alone.stdout}" } else { "" }
    }
  })
}

// ## Wrong plans

test "a plan that isn't there is refused" {
  with_tool(() => {
    write_file("tv.plan", "native 4 4 lanczos\n")
    expect_bad_input("--plan other.plan", "can't be read")
  })
}

test "a wrong plan is refused at its first wrong line" {
  (contents, message) = each(
    (
      "# Main scaler\nnative 4 4 lanczos\n\nhalf 4 0 lanczos 2:1\nthird 4 8 kaiser 3:1\n",
      "line 4: TAPS must be an integer of at least 1, not 0",
    ),
    (
      "native 4 4 lanczos\nhalf 4 8 lanczos 2:1\nnative 4 4 lanczos\n",
      "line 3: the name native is already taken",
    ),
    ("native 4 4 lanczos\nhalf 4 8 lanczos 2:1 sharp\n", "line 2: expected NAME PHASES"),
    ("sd 2 4 hann\nhd 2 4 hann +3:2\n", "line 2: IN:OUT must be"),
    ("sd 4 0 kaiser # old\rhd 4 4 hann\n", "line 1: a carriage return"),
    ("# Nothing yet\n\n", "no tables"),
  )
  expect_bad_plan(contents, message)
}

test "a carriage return can't hide a table in a comment, and an earlier mistake comes first" {
  (contents, message) = each(
    ("sd 4 4 hann # first\rhd 4 6 lanczos 3:2\r", "line 1: a carriage return"),
    (
      "sd 4 4 hann\r\n\r\n# Broadcast\rhd 4 6 lanczos 3:2\r\nuhd 4 0 hann\r\n",
      "line 3: a carriage return",
    ),
    ("sd 4 4 hann\nhd 4 6 kaiser 3:2\n# Film\ruhd 4 8 hann 2:1\n", "line 2: WINDOW"),
  )
  expect_bad_plan(contents, message)
}

test "symmetry isn't a field of a plan" {
  expect_bad_plan("native 4 4 lanczos\nhalf 4 8 lanczos 2:1 symmetric\n", "line 2", "--symmetric")
}
