// Publishing a plan's tables.
import codec
import sha256
import tasks
import server/scenarios {
  Behavior, CommandResult, FakeResponse, Peers, checkpoint, run_command, set_peer,
  set_peer_behavior, start_command, wait, write_file,
}
import ../main { FakeService, lanczos2_csv, receipt_for, run_plan, tv_plan, with_tool }

with scenarios
with Peers = FakeService {}

// The line that's printed for a table of `tv_plan`, from what the fake configurator has stored.
fn stored_line(name: Str, id: Str) -> Text {
  "{name} {codec.hex(sha256.sha256(Peers.tables[id].csv))} {id}\n"
}

fn tv_lines() -> Text {
  stored_line("native", "t1") + stored_line("uhd-to-hd", "t2") + stored_line("hd_to_720", "t3")
}

test "a plan's tables are uploaded in order, and then the named one is made active" {
  (name, id) = each(("native", "t1"), ("uhd-to-hd", "t2"), ("hd_to_720", "t3"))
  with_tool(() => {
    run = run_plan(tv_plan, "--activate {name}")
    expect run == CommandResult { stdout: "{tv_lines()}Table {id} is active.\n" }
    expect Peers.activated == [id] and Peers.tables.size == 3
  })
}

test "without --activate, a plan leaves the active table alone" {
  with_tool(() => {
    run = run_plan(tv_plan)
    expect run == CommandResult { stdout: tv_lines() } and Peers.activated.is_empty()
  })
}

test "each of a plan's tables is what a run of its own uploads, with its name in the description" {
  with_tool(() => {
    expect run_plan(tv_plan).exit_code == 0
    expect run_command("--phases 3 --taps 3 --window lanczos --ratio 3840:1920").exit_code == 0
    (planned, alone) = (Peers.tables["t2"], Peers.tables["t4"])
    expect planned.csv == alone.csv and not alone.description.contains("name")
    expect planned.description == `{"name":"uhd-to-hd",` + alone.description[1..]
  })
}

test "two plans at once each make their own table active" {
  names = ["native", "hd_to_720"]
  with_tool(() => {
    write_file("tv.plan", tv_plan)
    runs = simulate(only: [], () => tasks.map_index(2, at => {
      run_command("--plan tv.plan --activate {names[at]}")
    }))

    expect Peers.activated.size == 2 and Peers.tables.size == 6
    for at, run in runs {
      expect Peers.activated.any(id => {
        run.stdout.ends_with("Table {id} is active.\n")
          and run.stdout.contains(stored_line(names[at], id))
      })
    }
  })
}

// ## The lines that are printed

test "a name is printed as it is, and an id as in the other messages" {
  name = each("-x", "--dry-run", "n".repeat(2000))
  with_tool(() => {
    Peers.answers[1] = FakeResponse { status: 200, body: receipt_for(lanczos2_csv, "a b\n") }
    set_peer_behavior("configurator", Behavior { path: "/active-table", response: :status(204) })
    sum = codec.hex(sha256.sha256(lanczos2_csv))
    id = `"a b\x0a"`
    expect run_plan("{name} 2 4 lanczos", "--activate {name}")
      == CommandResult { stdout: "{name} {sum} {id}\nTable {id} is active.\n" }
  })
}

test "each line is printed at once, and those that nobody reads go to standard error" {
  with_tool(() => {
    set_peer("configurator", :slow(10s))
    write_file("tv.plan", tv_plan)
    run = start_command("--plan tv.plan --activate native")
    wait(15s)
    expect run.stdout() == stored_line("native", "t1")
    run.close_output()
    expect run.wait_for_exit(1m) == 0 and Peers.activated == ["t1"]
    lost = stored_line("uhd-to-hd", "t2") + stored_line("hd_to_720", "t3") + "Table t1 is active.\n"
    expect run.stderr().starts_with(lost)
  })
}

// ## When the configurator misbehaves

test "the first upload that isn't acknowledged ends the run, and is named" {
  answer = each(
    FakeResponse { status: 422, body: "odd taps" },
    FakeResponse { status: 0 },
    FakeResponse { status: 201, body: receipt_for(lanczos2_csv, "t2") },
  )
  arguments = each("", "--activate native")
  with_tool(() => {
    Peers.answers[2] = answer
    since = checkpoint()
    run = run_plan(tv_plan, arguments)
    expect run.exit_code == 1 and run.stdout == stored_line("native", "t1")
    expect run.stderr.contains("the upload of uhd-to-hd wasn't acknowledged")
    expect run.stderr.contains("said: odd taps") == (answer.status == 422)
    expect since.outgoing_calls("POST").size == 2 and since.outgoing_calls("PUT").is_empty()
  })
}

test "only identical files may share an id" {
  contents = "up 2 4 lanczos 1:2\nother 1 1 hann\nsame 2 4 lanczos 2:3\nlast 1 1 hann\n"
  with_tool(() => {
    Peers.answers[3] = FakeResponse { status: 200, body: receipt_for(lanczos2_csv, "t1") }
    run = run_plan(contents, "--activate same")
    expect run.exit_code == 0 and run.stdout.contains(stored_line("same", "t1"))
    expect Peers.tables.size == 4 and Peers.activated == ["t1"]

    Peers.answers[7] = FakeResponse { status: 200, body: receipt_for(lanczos2_csv, "t6") }
    clash = run_plan(contents, "--activate up")
    expect clash.exit_code == 1
      and clash.stdout == stored_line("up", "t5") + stored_line("other", "t6")
    expect clash.stderr.contains("the upload of same") and clash.stderr.contains("as did other")
    expect Peers.tables.size == 7 and Peers.activated == ["t1"]
  })
}

test "a plan's activation fails as a lone table's does" {
  (status, exit_code, message) = each(
    (409, 3, "table t2 was uploaded, but not made active"),
    (503, 4, "table t2 may or may not be active"),
  )
  with_tool(() => {
    set_peer_behavior("configurator", Behavior { path: "/active-table", response: :status(status) })
    since = checkpoint()
    run = run_plan(tv_plan, "--activate uhd-to-hd")
    expect run.exit_code == exit_code and run.stdout == tv_lines() and run.stderr.contains(message)
    expect since.outgoing_calls("PUT").size == 1
  })
}

test "whatever fails, a plan's output and exit code are true to what the configurator did" {
  with_tool(() => {
    write_file("tv.plan", tv_plan)
    run = simulate(() => run_command("--plan tv.plan --activate uhd-to-hd"))
    wait(1m)  // A call may take effect late.
    expect Peers.activated.is_empty() or (Peers.activated == ["t2"] and Peers.tables.size == 3)
    match run.exit_code {
      0 => { expect Peers.activated == ["t2"] }
      1 | 3 => { expect Peers.activated.is_empty() }
      2 => {
        expect Peers.tables.is_empty() and run.stderr.contains("can't be read")
      }
      else => { expect run.exit_code is 4 | 137 }  // 137 means that it was killed.
    }

    // A table's line is true, and goes to standard error if it can't be printed.
    lines = run.stdout.lines() + run.stderr.lines()
    for at, name in ["native", "uhd-to-hd", "hd_to_720"] {
      reports = lines.filter(line => line.starts_with("{name} "))
      if run.exit_code is 0 | 3 | 4 or not reports.is_empty() {
        expect reports.map(line => "{line}\n") == [stored_line(name, "t{at + 1}")]
      }
    }
  })
}
