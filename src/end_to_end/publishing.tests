// Publishing the one table that the options give.
import tasks
import server/scenarios {
  Behavior, CommandResult, PeerResponse, Peers, checkpoint, run_command, set_peer,
  set_peer_behavior, start_command, wait,
}
import ../main {
  FakeService, Upload, average, lanczos2, lanczos2_csv, receipt_for, run_plan,
  symmetric_average_csv, with_tool,
}

with scenarios
with Peers = FakeService {}

test "it uploads the table and its description, and makes it active" {
  with_tool(() => {
    expect run_command(lanczos2) == CommandResult { stdout: "Table t1 is active.\n" }
    expect Peers.activated == ["t1"] and Peers.tables["t1"].csv == lanczos2_csv
    expect Peers.tables["t1"].description.starts_with(`{"phases":2,"taps":4,"window":"lanczos",`)
  })
}

test "a symmetric table is uploaded and described as one, alone or in a plan" {
  with_tool(() => {
    expect run_command("{average} --symmetric") == CommandResult { stdout: "Table t1 is active.\n" }
    alone = Peers.tables["t1"]
    expect alone.csv == symmetric_average_csv and alone.description.contains(`"symmetric":true`)

    contents = "first 1 1 hann\nlast 3 3 rectangular 1000000000:1\n"
    expect run_plan(contents, "--symmetric --activate last").exit_code == 0
    expect Peers.tables["t2"].description.contains(`"symmetric":true`)
    expect Peers.tables["t3"]
      == Upload { csv: alone.csv, description: `{"name":"last",` + alone.description[1..] }
    expect Peers.activated == ["t1", "t3"]

    expect run_command(average).exit_code == 0
    expect not Peers.tables["t4"].description.contains("symmetric")
  })
}

test "an active table exits with 0, even if nobody reads the output" {
  with_tool(() => {
    set_peer("configurator", :slow(1s))
    run = start_command(lanczos2)
    run.close_output()
    expect run.wait_for_exit(1m) == 0 and Peers.activated == ["t1"]
    expect run.stderr().starts_with("polytap: table t1 is active")
  })
}

test "two runs at once each make their own table active" {
  with_tool(() => {
    runs = simulate(only: [], () => tasks.map_index(2, at => {
      run_command("--phases {at + 1} --taps 4 --window hann")
    }))

    expect Peers.activated.sorted() == ["t1", "t2"]
    for id, upload in Peers.tables {
      expect runs[upload.csv.lines().size - 1].stdout == "Table {id} is active.\n"
    }
  })
}

// ## When the upload isn't acknowledged

fn expect_unacknowledged(upload: Behavior) {
  with_tool(() => {
    set_peer_behavior("configurator", Behavior { ..upload, path: "/tables" })
    since = checkpoint()
    run = run_command(lanczos2)
    expect run.exit_code == 1
      and run.stdout == ""
      and run.stderr.contains("nothing was made active")
    expect since.outgoing_calls("POST").size == 1 and since.outgoing_calls("PUT").is_empty()
  })
}

test "an upload that's lost or late isn't made active" {
  response: PeerResponse = each(:stall, :drop, :slow(31s), :late(1s))
  expect_unacknowledged(Behavior { response })
}

test "a receipt with any status but 200 or 201 isn't an acknowledgment" {
  status = each(202, 204, 303, 307, 400, 409, 500, 503)
  expect_unacknowledged(Behavior { response: :status(status), body: receipt_for(lanczos2_csv) })
}

test "an answer that isn't this table's receipt isn't an acknowledgment" {
  body: Text = each(
    "",
    "<html>",
    `{"id":"t1"}`,
    receipt_for(lanczos2_csv, id: ""),
    receipt_for("0,16384,0,0\n"),
  )
  expect_unacknowledged(Behavior { response: :status(201), body })
}

// ## When the activation fails

test "a refused activation names the table that was left inactive" {
  with_tool(() => {
    refusal = Behavior { path: "/active-table", response: :status(each(403, 404, 409)) }
    set_peer_behavior("configurator", refusal)
    run = run_command(lanczos2)
    expect run.exit_code == 3 and run.stdout == ""
    expect run.stderr.contains("table t1 was uploaded, but not made active")
  })
}

test "an activation that isn't confirmed is reported as in doubt" {
  response: PeerResponse = each(
    :stall,
    :drop,
    :late(1s),
    :status(202),
    :status(303),
    :status(500),
    :status(503),
    :status(504),
  )
  with_tool(() => {
    set_peer_behavior("configurator", Behavior { path: "/active-table", response })
    since = checkpoint()
    run = run_command(lanczos2)
    expect run.exit_code == 4 and run.stdout == "" and since.outgoing_calls("PUT").size == 1
    expect run.stderr.contains("table t1 may or may not be active")
  })
}

// ## When either request fails

test "a redirect isn't followed, since its target's answer would pass for this one's" {
  (path, exit_code, requests) = each(("/tables", 1, 1), ("/active-table", 4, 2))
  response: PeerResponse = :status(each(301, 302, 303, 307, 308))
  with_tool(() => {
    set_peer_behavior("configurator", Behavior {
      path,
      response,
      headers: [("location", "/login")],
    })

    since = checkpoint()
    expect run_command(lanczos2).exit_code == exit_code
    expect ["GET", "POST", "PUT"].sum(method => since.outgoing_calls(method).size) == requests
  })
}

test "--timeout gives a slow configurator longer" {
  with_tool(() => {
    set_peer("configurator", :slow(31s))
    expect run_command("{lanczos2} --timeout 1m").exit_code == 0 and Peers.activated == ["t1"]
  })
}

test "whatever fails, the exit code is true to what the configurator did" {
  with_tool(() => {
    run = simulate(() => run_command(lanczos2))
    wait(1m)  // A call may take effect late.
    match run.exit_code {
      0 => { expect Peers.activated == ["t1"] }
      1 | 3 => { expect Peers.activated.is_empty() }
      else => { expect run.exit_code is 4 | 137 }  // 137 means that it was killed.
    }

    expect run_command(lanczos2).exit_code == 0
    expect Peers.tables[Peers.activated.last() else panic("none is active")].csv == lanczos2_csv
  })
}

// ## What a failure's message says

// Standard error has nothing after a success. After a failure, it has one line that's the program's
// own, where the only numbers are an id and a status.
fn expect_only_own_message(run: CommandResult) {
  if run.exit_code == 0 {
    expect run.stderr == ""
    return
  }

  expect run.stderr.lines() is [line] and line.starts_with("polytap: ")
  expect run.stderr.words().all(word => {
    word == "t1"
      or word.trim_chars(ascii_set(".,")).to_int() is some(200..=599)
      or not word.bytes.any(byte => byte.is_digit())
  })
}

test "a configurator that's down is reported" {
  with_tool(() => {
    set_peer("configurator", :down)
    run = run_command(lanczos2)
    expect run.exit_code == 1 and run.stderr.contains("connection refused")
    expect_only_own_message(run)
  })
}

test "a timeout is reported in one line, with no limit but mine" {
  (behavior, reason) = each(
    (Behavior { delay: 2s }, "no response arrived in time"),
    (
      Behavior { send_duration: 2s },
      "the response was incomplete, because the rest didn't arrive in time",
    ),
  )
  with_tool(() => {
    set_peer_behavior("configurator", behavior)
    stderr = "polytap: the upload wasn't acknowledged, so nothing was made active: {reason}\n"
    expect run_command("{lanczos2} --timeout 1s") == CommandResult { exit_code: 1, stderr }
  })
}

test "wherever either request fails or stalls, the message is the program's own and names no limit" {
  path = each("/tables", "/active-table")
  response: PeerResponse =
    each(:ok, :stall, :drop, :status(200), :status(202), :status(409), :status(503))
  (delay, send_duration) = each((0s, 0s), (2s, 0s), (0s, 2s))
  with_tool(() => {
    set_peer_behavior("configurator", Behavior { path, response, delay, send_duration })
    expect_only_own_message(run_command("{lanczos2} --timeout 1s"))
  })
}

test "a refusal shows 200 characters of its body on one line, with control characters escaped" {
  (path, status, exit_code) = each(
    ("/tables", 422, 1),
    ("/tables", 500, 1),
    ("/active-table", 409, 3),
    ("/active-table", 503, 4),
  )
  (body, shown) = each(
    ("no\r\n\u{1b}[2Jroom\u{7f}", `no\x0d\x0a\x1b[2Jroom\x7f`),
    ("\u{9b}".repeat(201), `\xc2\x9b`.repeat(200)),
  )
  with_tool(() => {
    set_peer_behavior("configurator", Behavior { path, response: :status(status), body })
    run = run_command(lanczos2)
    expect run.exit_code == exit_code and run.stdout == "" and run.stderr.contains("{status}")
    expect run.stderr.ends_with("The configurator said: {shown}\n")
  })
}
