// These tests run the real main on a simulated machine.
import server/scenarios { CommandResult, run_command }

with scenarios

const lanczos2 = "--phases 2 --taps 4 --window lanczos"
const lanczos2_csv = "0,16384,0,0\n-1024,9216,9216,-1024\n"

fn with_tool(story: fn()) { scenarios.run(main, autostart: false, story) }

test "it prints a line for each phase" {
  with_tool(() => {
    expect run_command(lanczos2) == CommandResult { stdout: lanczos2_csv }
  })
}

test "a ratio that shrinks widens the filter" {
  with_tool(() => {
    // The weights are 1 in the middle and 1 / pi on each side.
    expect run_command("--phases 1 --taps 4 --window hann --ratio 2:1").stdout
      == "3187,10011,3186,0\n"
  })
}

test "a bad command line names the option at fault" {
  (arguments, option) = each(
    ("--taps 4 --window hann", "--phases"),
    ("--phases 0 --taps 4 --window hann", "--phases"),
    ("--phases 2 --taps -4 --window hann", "--taps"),
    ("--phases 2 --taps 4 --window bay", "--window"),
    ("--phases 2 --taps 4 --window hann --ratio 2:0", "--ratio"),
  )
  with_tool(() => {
    run = run_command(arguments)
    expect run.exit_code == 2 and run.stdout == "" and run.stderr.contains(option)
  })
}
