// These tests run the real main against a fake configurator, on a simulated network and clock.
import codec
import json
import multipart
import sha256
import tasks
import server/scenarios {
  Behavior, CommandResult, FakeResponse, PeerRequest, PeerResponse, Peers, checkpoint, peer_address,
  run_command, set_peer, set_peer_behavior, start_command, wait,
}

with scenarios

const lanczos2 = "--phases 2 --taps 4 --window lanczos"
const lanczos2_csv = "0,16384,0,0\n-1024,9216,9216,-1024\n"

data Upload { csv: Text, description: Text }

// Gives the tables the ids t1, t2 and so on.
shared type FakeService { tables: Map<Text, Upload> = Map(), activated: List<Text> = [] }

FakeService is Peers {
  fn respond(edit self, request: PeerRequest) -> FakeResponse {
    match request.route {
      ["POST", "tables"] => {
        upload = read_upload(request) catch e { panic("the form is malformed: {e}") }
        id = "t{@tables.size + 1}"
        @tables[id] = upload
        FakeResponse { status: 201, body: receipt_for(upload.csv, id) }
      }
      ["PUT", "active-table"] => {
        id = request.text_at("id")
        expect @tables.has(id)  // Only a table that's stored is ever made active.
        @activated.push(id)
        FakeResponse { status: 204 }
      }
      else => FakeResponse { status: 404 }
    }
  }
}

with Peers = FakeService {}

fn read_upload(request: PeerRequest) -> Upload {
  form = multipart.read_with_files(request.header("content-type"), request.body.bytes)
  file = form.file("coefficients") else panic("the form has no coefficients")
  description = form.fields.get("description") else panic("the form has no description")
  Upload { csv: file.content.utf8_lossy(), description }
}

fn with_tool(story: fn()) {
  variables: [Str] = ["CONFIGURATOR_URL={peer_address("configurator")}"]
  scenarios.run(main, autostart: false, settings: variables, story)
}

test "it uploads the table and its description, and makes it active" {
  with_tool(() => {
    expect run_command(lanczos2) == CommandResult { stdout: "Table t1 is active.\n" }
    expect Peers.activated == ["t1"] and Peers.tables["t1"].csv == lanczos2_csv
    expect Peers.tables["t1"].description.starts_with(`{"phases":2,"taps":4,"window":"lanczos",`)
  })
}

test "an active table exits with 0, even if nobody reads the output" {
  with_tool(() => {
    set_peer("configurator", :slow(1s))
    run = start_command(lanczos2)
    run.close_output()
    expect run.wait_for_exit(1m) == 0 and Peers.activated == ["t1"]
    expect run.stderr().contains("table t1 is active")
  })
}

test "a dry run prints a line for each phase, and sends nothing" {
  with_tool(() => {
    since = checkpoint()
    expect run_command("{lanczos2} --dry-run") == CommandResult { stdout: lanczos2_csv }
    expect since.outgoing_calls("POST").is_empty() and since.outgoing_calls("PUT").is_empty()
  })
}

test "a ratio that shrinks widens the filter" {
  with_tool(() => {
    // The weights are 1 in the middle and 1 / pi on each side.
    expect run_command("--phases 1 --taps 4 --window hann --ratio 2:1 --dry-run").stdout
      == "3187,10011,3186,0\n"
  })
}

test "a bad command line names the option at fault" {
  (arguments, option) = each(
    ("--taps 4 --window hann", "--phases"),
    ("--phases 0 --taps 4 --window hann", "--phases"),
    ("--phases 2 --taps -4 --window hann", "--taps"),
    ("--phases 2 --taps 4 --window bay", "--window"),
    ("--phases 2 --taps 4 --window hann --ratio 2:0", "--ratio"),
    ("--phases 2 --taps 4 --window hann --timeout 0s", "--timeout"),
  )
  with_tool(() => {
    run = run_command(arguments)
    expect run.exit_code == 2 and run.stdout == "" and run.stderr.contains(option)
  })
}

test "only a dry run can do without the configurator's address" {
  scenarios.run(main, autostart: false, () => {
    expect run_command(lanczos2)
      == CommandResult { exit_code: 2, stderr: "polytap: CONFIGURATOR_URL isn't set\n" }
    expect run_command("{lanczos2} --dry-run").exit_code == 0
  })
}

// ## When the configurator misbehaves

fn expect_unacknowledged(upload: Behavior) {
  with_tool(() => {
    set_peer_behavior("configurator", Behavior { ..upload, path: "/tables" })
    since = checkpoint()
    run = run_command(lanczos2)
    expect run.exit_code == 1
      and run.stdout == ""
      and run.stderr.contains("nothing was made active")
    expect since.outgoing_calls("POST").size == 1 and since.outgoing_calls("PUT").is_empty()
  })
}

fn receipt_for(csv: Str, id: Str = "t1") -> Text {
  json.object().put("id", id).put("sha256", codec.hex(sha256.sha256(csv))).finish()
}

test "an upload that's lost or late isn't made active" {
  response: PeerResponse = each(:stall, :drop, :slow(31s), :late(1s))
  expect_unacknowledged(Behavior { response })
}

test "a receipt with any status but 200 or 201 isn't an acknowledgment" {
  status = each(202, 204, 303, 307, 400, 409, 500, 503)
  expect_unacknowledged(Behavior { response: :status(status), body: receipt_for(lanczos2_csv) })
}

test "an answer that isn't this table's receipt isn't an acknowledgment" {
  body: Text = each(
    "",
    "<html>",
    `{"id":"t1"}`,
    receipt_for(lanczos2_csv, id: ""),
    receipt_for("0,16384,0,0\n"),
  )
  expect_unacknowledged(Behavior { response: :status(201), body })
}

test "a configurator that's down is reported" {
  with_tool(() => {
    set_peer("configurator", :down)
    expect run_command(lanczos2).exit_code == 1
  })
}

test "--timeout gives a slow configurator longer" {
  with_tool(() => {
    set_peer("configurator", :slow(31s))
    expect run_command("{lanczos2} --timeout 1m").exit_code == 0 and Peers.activated == ["t1"]
  })
}

test "a refused activation names the table that was left inactive" {
  with_tool(() => {
    refusal = Behavior { path: "/active-table", response: :status(each(403, 404, 409)) }
    set_peer_behavior("configurator", refusal)
    run = run_command(lanczos2)
    expect run.exit_code == 3 and run.stdout == ""
    expect run.stderr.contains("table t1 was uploaded, but not made active")
  })
}

test "an activation that isn't confirmed is reported as in doubt" {
  response: PeerResponse = each(
    :stall,
    :drop,
    :late(1s),
    :status(202),
    :status(303),
    :status(500),
    :status(503),
    :status(504),
  )
  with_tool(() => {
    set_peer_behavior("configurator", Behavior { path: "/active-table", response })
    since = checkpoint()
    run = run_command(lanczos2)
    expect run.exit_code == 4 and run.stdout == "" and since.outgoing_calls("PUT").size == 1
    expect run.stderr.contains("table t1 may or may not be active")
  })
}

test "a refusal shows 200 characters of its body on one line, with control characters escaped" {
  (path, status, exit_code) = each(
    ("/tables", 422, 1),
    ("/tables", 500, 1),
    ("/active-table", 409, 3),
    ("/active-table", 503, 4),
  )
  (body, shown) = each(
    ("no\r\n\u{1b}[2Jroom\u{7f}", `no\x0d\x0a\x1b[2Jroom\x7f`),
    ("\u{9b}".repeat(201), `\xc2\x9b`.repeat(200)),
  )
  with_tool(() => {
    set_peer_behavior("configurator", Behavior { path, response: :status(status), body })
    run = run_command(lanczos2)
    expect run.exit_code == exit_code and run.stdout == "" and run.stderr.contains("{status}")
    expect run.stderr.ends_with("The configurator said: {shown}\n")
  })
}

test "a redirect isn't followed, since its target's answer would pass for this one's" {
  (path, exit_code, requests) = each(("/tables", 1, 1), ("/active-table", 4, 2))
  response: PeerResponse = :status(each(301, 302, 303, 307, 308))
  with_tool(() => {
    set_peer_behavior("configurator", Behavior {
      path,
      response,
      headers: [("location", "/login")],
    })

    since = checkpoint()
    expect run_command(lanczos2).exit_code == exit_code
    expect ["GET", "POST", "PUT"].sum(method => since.outgoing_calls(method).size) == requests
  })
}

test "whatever fails, the exit code is true to what the configurator did" {
  with_tool(() => {
    run = simulate(() => run_command(lanczos2))
    wait(1m)  // A call may take effect late.
    match run.exit_code {
      0 => { expect Peers.activated == ["t1"] }
      1 | 3 => { expect Peers.activated.is_empty() }
      else => { expect run.exit_code is 4 | 137 }  // 137 means that it was killed.
    }

    expect run_command(lanczos2).exit_code == 0
    expect Peers.tables[Peers.activated.last() else panic("none is active")].csv == lanczos2_csv
  })
}

test "two runs at once each make their own table active" {
  with_tool(() => {
    runs = simulate(only: [], () => tasks.map_index(2, at => {
      run_command("--phases {at + 1} --taps 4 --window hann")
    }))

    expect Peers.activated.sorted() == ["t1", "t2"]
    for id, upload in Peers.tables {
      expect runs[upload.csv.lines().size - 1].stdout == "Table {id} is active.\n"
    }
  })
}
