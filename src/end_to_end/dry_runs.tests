// The tables that a dry run prints.
import server/scenarios { CommandResult, Peers, checkpoint, run_command, write_file }
import ../main {
  FakeService, average, expect_nothing_sent, lanczos2, lanczos2_csv, lanczos4, lanczos4_csv,
  run_plan, symmetric_average_csv, tv_plan, with_tool,
}

with scenarios
with Peers = FakeService {}

test "a dry run prints a line for each phase, and sends nothing" {
  with_tool(() => {
    since = checkpoint()
    expect run_command("{lanczos2} --dry-run") == CommandResult { stdout: lanczos2_csv }
    expect_nothing_sent(since)
  })
}

test "a dry run prints each of a plan's tables under its name, and sends nothing" {
  stdout: Text = "# native\n{lanczos4_csv}"
    + "# uhd-to-hd\n8192,8192,0\n4477,10416,1491\n1491,10416,4477\n"
    + "# hd_to_720\n2529,11326,2529,0\n0,8192,8192,0\n"
  with_tool(() => {
    since = checkpoint()
    expect run_plan(tv_plan, "--dry-run") == CommandResult { stdout }
    expect run_plan(tv_plan, "--activate native --dry-run") == CommandResult { stdout }
    expect_nothing_sent(since)
  })
}

test "a ratio that shrinks widens the filter" {
  with_tool(() => {
    // The weights are 1 in the middle and 1 / pi on each side.
    expect run_command("--phases 1 --taps 4 --window hann --ratio 2:1 --dry-run").stdout
      == "3187,10011,3186,0\n"
  })
}

// ## Symmetric tables

test "--symmetric leaves a table alone that's symmetric already" {
  (arguments, stdout) = each(
    (lanczos4, lanczos4_csv),
    (
      "--phases 4 --taps 6 --window lanczos --ratio 1920:1280",
      """
        -926,3703,10830,3703,-926,0
        -689,1524,10211,6200,-778,-84
        -341,0,8533,8533,0,-341
        -84,-778,6200,10211,1524,-689

        """,
    ),
    (
      "--phases 4 --taps 5 --window hann --ratio 1920:1440",
      """
        -456,8648,8648,-456,0
        -505,5354,11180,402,-47
        -246,2380,12116,2380,-246
        -47,402,11180,5354,-505

        """,
    ),
  )
  with_tool(() => {
    expect run_command("{arguments} --dry-run") == CommandResult { stdout }
    expect run_command("{arguments} --symmetric --dry-run") == CommandResult { stdout }
  })
}

test "of two opposite phases the lower keeps its taps, and only --symmetric changes the other" {
  with_tool(() => {
    expect run_command("{average} --symmetric --dry-run")
      == CommandResult { stdout: symmetric_average_csv }
    expect run_command("{average} --dry-run")
      == CommandResult { stdout: "8192,8192,0\n5462,5461,5461\n5462,5461,5461\n" }
  })
}

test "--symmetric evens out a lopsided phase, alone or in a plan" {
  stdout: Text = "# three\n8192,8192,0\n2087,12210,2087\n"
    + "# seven\n-502,1737,6957,6957,1737,-502,0\n-274,0,4452,8028,4452,0,-274\n"
  with_tool(() => {
    expect run_command("--phases 2 --taps 4 --window hann --ratio 2:1 --symmetric --dry-run")
      == CommandResult { stdout: "3187,10010,3187,0\n443,7749,7749,443\n" }
    expect run_plan("three 2 3 lanczos 3:2\nseven 2 7 lanczos 2:1\n", "--symmetric --dry-run")
      == CommandResult { stdout }
  })
}

test "--symmetric applies to every table of a plan" {
  stdout: Text = "# bypass\n16384\n16384\n# linear\n16384,0\n15498,886\n8192,8192\n886,15498\n"
    + "# average\n4096,4096,4096,4096,0\n3277,3277,3277,3277,3276\n3277,3277,3277,3277,3276\n"
    + "3276,3277,3277,3277,3277\n3276,3277,3277,3277,3277\n"
  with_tool(() => {
    write_file(
      "tv.plan",
      "bypass 2 1 hann\nlinear 4 2 hann\naverage 5 5 rectangular 1000000000:1\n",
    )
    expect run_command("--symmetric --plan tv.plan --activate linear --dry-run")
      == CommandResult { stdout }
  })
}
