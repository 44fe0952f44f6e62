// How the command line is read, and how a wrong one is refused.
import server/scenarios { CommandResult, Peers, run_command, write_file }
import ../main {
  FakeService, average, expect_bad_input, expect_bad_plan, lanczos2, lanczos4, lanczos4_csv,
  run_plan, symmetric_average_csv, with_tool, with_unconfigured_tool,
}

with scenarios
with Peers = FakeService {}

test "--help says what --timeout covers" {
  with_tool(() => {
    expect run_command("--help").stdout.contains("each whole request, sending included (30s by")
  })
}

test "only a dry run can do without the configurator's address" {
  with_unconfigured_tool(() => {
    expect run_command(lanczos2)
      == CommandResult { exit_code: 2, stderr: "polytap: CONFIGURATOR_URL isn't set\n" }
    expect run_command("{lanczos2} --dry-run").exit_code == 0
  })
}

test "a flag may be repeated" {
  flags = "--symmetric --dry-run"
  with_tool(() => {
    expect run_command("{flags} {lanczos4} {flags}") == CommandResult { stdout: lanczos4_csv }
    expect run_command("{flags} {average} {flags}").stdout == symmetric_average_csv
  })
}

test "a name that's spelled like an option doesn't repeat it" {
  contents = "# Main scaler\r\n--plan 2 2 hann # an odd name\r\nhd 2 4 hamming 1920:1280 # last"
  stdout = "# --plan\n16384,0\n8192,8192\n# hd\n2529,11326,2529,0\n0,8192,8192,0\n"
  with_tool(() => {
    expect run_plan(contents, "--activate --plan --dry-run") == CommandResult { stdout }
  })
}

// ## Wrong options

test "a bad command line names the option at fault" {
  (arguments, option) = each(
    ("--taps 4 --window hann", "--phases"),
    ("--phases 0 --taps 4 --window hann", "--phases"),
    ("--phases 2 --taps -4 --window hann", "--taps"),
    ("--phases 2 --taps 4 --window bay", "--window"),
    ("--phases 2 --taps 4 --window hann --ratio 2:0", "--ratio"),
    ("--phases 2 --taps 4 --window hann --timeout 0s", "--timeout"),
  )
  with_tool(() => expect_bad_input(arguments, option))
}

test "without a plan, each of a table's size and window is needed" {
  (arguments, option) = each(
    ("", "--phases"),
    ("--phases 2 --window hann", "--taps"),
    ("--phases 2 --taps 4", "--window"),
  )
  with_tool(() => expect_bad_input(arguments, "polytap: {option} is needed (see --help)\n"))
}

test "--symmetric takes no value" {
  (flag, message) =
    each(("--symmetric=true", "--symmetric"), ("--symmetric true", "doesn't take any operands"))
  with_tool(() => expect_bad_input("{average} {flag}", message))
}

test "--activate needs a plan" {
  name = each("native", "sd")
  table = each("", lanczos4, "--phases 2 --taps 4 --window hann")
  with_tool(() => expect_bad_input("--activate {name} {table}", "{name} needs --plan"))
}

test "a plan is refused with a table's own options, or a name that it doesn't have" {
  (arguments, message) = each(
    ("--phases 4", "--phases"),
    ("--taps 4", "--taps"),
    ("--window hann", "--window"),
    ("--ratio 1:1", "--ratio"),
    ("--activate Native", "no table named Native"),
  )
  expect_bad_plan("native 4 4 lanczos\n", message, arguments)
}

test "an option that takes a value is refused if it's given twice, even with the same value" {
  (others, option, first, different) = each(
    ("--taps 4 --window hann", "--phases", "2", "3"),
    ("--phases 2 --window hann", "--taps", "4", "6"),
    ("--phases 2 --taps 4", "--window", "hann", "lanczos"),
    (lanczos4, "--ratio", "3:2", "2:1"),
    (lanczos2, "--timeout", "30s", "1s"),
    ("", "--plan", "tv.plan", "other.plan"),
    ("--plan tv.plan", "--activate", "sd", "hd"),
  )
  again = "{option}{each(" ", "=")}{each(first, different)}"
  with_tool(() => {
    write_file("tv.plan", "sd 4 4 hann\nhd 4 6 lanczos 3:2\n")
    write_file("other.plan", "hd 4 6 lanczos 3:2\n")
    expect_bad_input("{option} {first} {others} {again}", "{option} was given twice")
  })
}
