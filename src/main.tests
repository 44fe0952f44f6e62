// What the tests in end_to_end/ share. They run the real main against a fake configurator, on a
// simulated network and clock.
import codec
import json
import multipart
import sha256
import tasks
import server/scenarios {
  Behavior, Checkpoint, CommandResult, FakeResponse, PeerRequest, PeerResponse, Peers, checkpoint,
  peer_address, run_command, set_peer, set_peer_behavior, start_command, wait, write_file,
}

with scenarios
with Peers = FakeService {}

// ## The configurator

pub data Upload { csv: Text, description: Text }

// Gives the tables the ids t1, t2 and so on.
pub shared type FakeService {
  pub tables: Map<Text, Upload> = Map(),
  pub activated: List<Text> = [],
  // These replace the receipts of uploads 1, 2 and so on.
  pub answers: Map<Int, FakeResponse> = Map(),
}

pub FakeService is Peers {
  fn respond(edit self, request: PeerRequest) -> FakeResponse {
    match request.route {
      ["POST", "tables"] => {
        upload = read_upload(request) catch e { panic("the form is malformed: {e}") }
        id = "t{@tables.size + 1}"
        @tables[id] = upload
        @answers.get(@tables.size)
          else FakeResponse { status: 201, body: receipt_for(upload.csv, id) }
      }
      ["PUT", "active-table"] => {
        id = request.text_at("id")
        expect @tables.has(id)  // Only a table that's stored is ever made active.
        @activated.push(id)
        FakeResponse { status: 204 }
      }
      else => FakeResponse { status: 404 }
    }
  }
}

fn read_upload(request: PeerRequest) -> Upload {
  form = multipart.read_with_files(request.header("content-type"), request.body.bytes)
  file = form.file("coefficients") else panic("the form has no coefficients")
  description = form.fields.get("description") else panic("the form has no description")
  Upload { csv: file.content.utf8_lossy(), description }
}

pub fn receipt_for(csv: Str, id: Str = "t1") -> Text {
  json.object().put("id", id).put("sha256", codec.hex(sha256.sha256(csv))).finish()
}

// ## Running the command

pub fn with_tool(story: fn()) {
  variables: [Str] = ["CONFIGURATOR_URL={peer_address("configurator")}"]
  scenarios.run(main, autostart: false, settings: variables, story)
}

// CONFIGURATOR_URL isn't set.
pub fn with_unconfigured_tool(story: fn()) { scenarios.run(main, autostart: false, story) }

pub fn run_plan(contents: [u8], arguments: Str = "") -> CommandResult {
  write_file("tv.plan", contents)
  run_command("--plan tv.plan {arguments}")
}

pub fn expect_nothing_sent(since: Checkpoint) {
  expect since.outgoing_calls("POST").is_empty() and since.outgoing_calls("PUT").is_empty()
}

// The command line is refused with this in its message, whether or not it's a dry run.
pub fn expect_bad_input(arguments: Str, message: Str) {
  since = checkpoint()
  run = run_command("{arguments} {each("", "--dry-run")}")
  expect run.exit_code == 2 and run.stdout == "" and run.stderr.contains(message)
  expect_nothing_sent(since)
}

pub fn expect_bad_plan(contents: Str, message: Str, arguments: Str = "") {
  with_tool(() => {
    write_file("tv.plan", contents)
    expect_bad_input("--plan tv.plan {arguments}", message)
  })
}

// ## Sample tables

pub const lanczos2 = "--phases 2 --taps 4 --window lanczos"
pub const lanczos2_csv = "0,16384,0,0\n-1024,9216,9216,-1024\n"

pub const lanczos4 = "--phases 4 --taps 4 --window lanczos"

pub const lanczos4_csv =
  "0,16384,0,0\n-1374,14231,3817,-290\n-1024,9216,9216,-1024\n-290,3817,14231,-1374\n"

pub const average = "--phases 3 --taps 3 --window rectangular --ratio 1000000000:1"
pub const symmetric_average_csv = "8192,8192,0\n5462,5461,5461\n5461,5461,5462\n"

pub const tv_plan =
  "native 4 4 lanczos\nuhd-to-hd 3 3 lanczos 3840:1920\nhd_to_720 2 4 hamming 1920:1280\n"

// ## Publishing

test "it uploads the table and its description, and makes it active" {
  with_tool(() => {
    expect run_command(lanczos2) == CommandResult { stdout: "Table t1 is active.\n" }
    expect Peers.activated == ["t1"] and Peers.tables["t1"].csv == lanczos2_csv
    expect Peers.tables["t1"].description.starts_with(`{"phases":2,"taps":4,"window":"lanczos",`)
  })
}

test "an active table exits with 0, even if nobody reads the output" {
  with_tool(() => {
    set_peer("configurator", :slow(1s))
    run = start_command(lanczos2)
    run.close_output()
    expect run.wait_for_exit(1m) == 0 and Peers.activated == ["t1"]
    expect run.stderr().starts_with("polytap: table t1 is active")
  })
}

fn expect_unacknowledged(upload: Behavior) {
  with_tool(() => {
    set_peer_behavior("configurator", Behavior { ..upload, path: "/tables" })
    since = checkpoint()
    run = run_command(lanczos2)
    expect run.exit_code == 1
      and run.stdout == ""
      and run.stderr.contains("nothing was made active")
    expect since.outgoing_calls("POST").size == 1 and since.outgoing_calls("PUT").is_empty()
  })
}

test "an upload that's lost or late isn't made active" {
  response: PeerResponse = each(:stall, :drop, :slow(31s), :late(1s))
  expect_unacknowledged(Behavior { response })
}

test "a receipt with any status but 200 or 201 isn't an acknowledgment" {
  status = each(202, 204, 303, 307, 400, 409, 500, 503)
  expect_unacknowledged(Behavior { response: :status(status), body: receipt_for(lanczos2_csv) })
}

test "an answer that isn't this table's receipt isn't an acknowledgment" {
  body: Text = each(
    "",
    "<html>",
    `{"id":"t1"}`,
    receipt_for(lanczos2_csv, id: ""),
    receipt_for("0,16384,0,0\n"),
  )
  expect_unacknowledged(Behavior { response: :status(201), body })
}

test "a configurator that's down is reported" {
  with_tool(() => {
    set_peer("configurator", :down)
    run = run_command(lanczos2)
    expect run.exit_code == 1 and run.stderr.contains("connection refused")
    expect_only_own_message(run)
  })
}

test "--timeout gives a slow configurator longer" {
  with_tool(() => {
    set_peer("configurator", :slow(31s))
    expect run_command("{lanczos2} --timeout 1m").exit_code == 0 and Peers.activated == ["t1"]
  })
}

test "a timeout is reported in one line, with no limit but mine" {
  (behavior, reason) = each(
    (Behavior { delay: 2s }, "no response arrived in time"),
    (
      Behavior { send_duration: 2s },
      "the response was incomplete, because the rest didn't arrive in time",
    ),
  )
  with_tool(() => {
    set_peer_behavior("configurator", behavior)
    stderr = "polytap: the upload wasn't acknowledged, so nothing was made active: {reason}\n"
    expect run_command("{lanczos2} --timeout 1s") == CommandResult { exit_code: 1, stderr }
  })
}

// Standard error has nothing after a success. After a failure, it has one line that's the program's
// own, where the only numbers are an id and a status.
fn expect_only_own_message(run: CommandResult) {
  if run.exit_code == 0 {
    expect run.stderr == ""
    return
  }

  expect run.stderr.lines() is [line] and line.starts_with("polytap: ")
  expect run.stderr.words().all(word => {
    word == "t1"
      or word.trim_chars(ascii_set(".,")).to_int() is some(200..=599)
      or not word.bytes.any(byte => byte.is_digit())
  })
}

test "wherever either request fails or stalls, the message is the program's own and names no limit" {
  path = each("/tables", "/active-table")
  response: PeerResponse =
    each(:ok, :stall, :drop, :status(200), :status(202), :status(409), :status(503))
  (delay, send_duration) = each((0s, 0s), (2s, 0s), (0s, 2s))
  with_tool(() => {
    set_peer_behavior("configurator", Behavior { path, response, delay, send_duration })
    expect_only_own_message(run_command("{lanczos2} --timeout 1s"))
  })
}

test "a refused activation names the table that was left inactive" {
  with_tool(() => {
    refusal = Behavior { path: "/active-table", response: :status(each(403, 404, 409)) }
    set_peer_behavior("configurator", refusal)
    run = run_command(lanczos2)
    expect run.exit_code == 3 and run.stdout == ""
    expect run.stderr.contains("table t1 was uploaded, but not made active")
  })
}

test "an activation that isn't confirmed is reported as in doubt" {
  response: PeerResponse = each(
    :stall,
    :drop,
    :late(1s),
    :status(202),
    :status(303),
    :status(500),
    :status(503),
    :status(504),
  )
  with_tool(() => {
    set_peer_behavior("configurator", Behavior { path: "/active-table", response })
    since = checkpoint()
    run = run_command(lanczos2)
    expect run.exit_code == 4 and run.stdout == "" and since.outgoing_calls("PUT").size == 1
    expect run.stderr.contains("table t1 may or may not be active")
  })
}

test "a refusal shows 200 characters of its body on one line, with control characters escaped" {
  (path, status, exit_code) = each(
    ("/tables", 422, 1),
    ("/tables", 500, 1),
    ("/active-table", 409, 3),
    ("/active-table", 503, 4),
  )
  (body, shown) = each(
    ("no\r\n\u{1b}[2Jroom\u{7f}", `no\x0d\x0a\x1b[2Jroom\x7f`),
    ("\u{9b}".repeat(201), `\xc2\x9b`.repeat(200)),
  )
  with_tool(() => {
    set_peer_behavior("configurator", Behavior { path, response: :status(status), body })
    run = run_command(lanczos2)
    expect run.exit_code == exit_code and run.stdout == "" and run.stderr.contains("{status}")
    expect run.stderr.ends_with("The configurator said: {shown}\n")
  })
}

test "a redirect isn't followed, since its target's answer would pass for this one's" {
  (path, exit_code, requests) = each(("/tables", 1, 1), ("/active-table", 4, 2))
  response: PeerResponse = :status(each(301, 302, 303, 307, 308))
  with_tool(() => {
    set_peer_behavior("configurator", Behavior {
      path,
      response,
      headers: [("location", "/login")],
    })

    since = checkpoint()
    expect run_command(lanczos2).exit_code == exit_code
    expect ["GET", "POST", "PUT"].sum(method => since.outgoing_calls(method).size) == requests
  })
}

test "whatever fails, the exit code is true to what the configurator did" {
  with_tool(() => {
    run = simulate(() => run_command(lanczos2))
    wait(1m)  // A call may take effect late.
    match run.exit_code {
      0 => { expect Peers.activated == ["t1"] }
      1 | 3 => { expect Peers.activated.is_empty() }
      else => { expect run.exit_code is 4 | 137 }  // 137 means that it was killed.
    }

    expect run_command(lanczos2).exit_code == 0
    expect Peers.tables[Peers.activated.last() else panic("none is active")].csv == lanczos2_csv
  })
}

test "two runs at once each make their own table active" {
  with_tool(() => {
    runs = simulate(only: [], () => tasks.map_index(2, at => {
      run_command("--phases {at + 1} --taps 4 --window hann")
    }))

    expect Peers.activated.sorted() == ["t1", "t2"]
    for id, upload in Peers.tables {
      expect runs[upload.csv.lines().size - 1].stdout == "Table {id} is active.\n"
    }
  })
}

// The line that's printed for a table of `tv_plan`, from what the fake configurator has stored.
fn stored_line(name: Str, id: Str) -> Text {
  "{name} {codec.hex(sha256.sha256(Peers.tables[id].csv))} {id}\n"
}

fn tv_lines() -> Text {
  stored_line("native", "t1") + stored_line("uhd-to-hd", "t2") + stored_line("hd_to_720", "t3")
}

test "a plan's tables are uploaded in order, and then the named one is made active" {
  (name, id) = each(("native", "t1"), ("uhd-to-hd", "t2"), ("hd_to_720", "t3"))
  with_tool(() => {
    run = run_plan(tv_plan, "--activate {name}")
    expect run == CommandResult { stdout: "{tv_lines()}Table {id} is active.\n" }
    expect Peers.activated == [id] and Peers.tables.size == 3
  })
}

test "without --activate, a plan leaves the active table alone" {
  with_tool(() => {
    run = run_plan(tv_plan)
    expect run == CommandResult { stdout: tv_lines() } and Peers.activated.is_empty()
  })
}

test "each of a plan's tables is what a run of its own uploads, with its name in the description" {
  with_tool(() => {
    expect run_plan(tv_plan).exit_code == 0
    expect run_command("--phases 3 --taps 3 --window lanczos --ratio 3840:1920").exit_code == 0
    (planned, alone) = (Peers.tables["t2"], Peers.tables["t4"])
    expect planned.csv == alone.csv and not alone.description.contains("name")
    expect planned.description == `{"name":"uhd-to-hd",` + alone.description[1..]
  })
}

test "a name is printed as it is, and an id as in the other messages" {
  name = each("-x", "--dry-run", "n".repeat(2000))
  with_tool(() => {
    Peers.answers[1] = FakeResponse { status: 200, body: receipt_for(lanczos2_csv, "a b\n") }
    set_peer_behavior("configurator", Behavior { path: "/active-table", response: :status(204) })
    sum = codec.hex(sha256.sha256(lanczos2_csv))
    id = `"a b\x0a"`
    expect run_plan("{name} 2 4 lanczos", "--activate {name}")
      == CommandResult { stdout: "{name} {sum} {id}\nTable {id} is active.\n" }
  })
}

test "the first upload that isn't acknowledged ends the run, and is named" {
  answer = each(
    FakeResponse { status: 422, body: "odd taps" },
    FakeResponse { status: 0 },
    FakeResponse { status: 201, body: receipt_for(lanczos2_csv, "t2") },
  )
  arguments = each("", "--activate native")
  with_tool(() => {
    Peers.answers[2] = answer
    since = checkpoint()
    run = run_plan(tv_plan, arguments)
    expect run.exit_code == 1 and run.stdout == stored_line("native", "t1")
    expect run.stderr.contains("the upload of uhd-to-hd wasn't acknowledged")
    expect run.stderr.contains("said: odd taps") == (answer.status == 422)
    expect since.outgoing_calls("POST").size == 2 and since.outgoing_calls("PUT").is_empty()
  })
}

test "only identical files may share an id" {
  contents = "up 2 4 lanczos 1:2\nother 1 1 hann\nsame 2 4 lanczos 2:3\nlast 1 1 hann\n"
  with_tool(() => {
    Peers.answers[3] = FakeResponse { status: 200, body: receipt_for(lanczos2_csv, "t1") }
    run = run_plan(contents, "--activate same")
    expect run.exit_code == 0 and run.stdout.contains(stored_line("same", "t1"))
    expect Peers.tables.size == 4 and Peers.activated == ["t1"]

    Peers.answers[7] = FakeResponse { status: 200, body: receipt_for(lanczos2_csv, "t6") }
    clash = run_plan(contents, "--activate up")
    expect clash.exit_code == 1
      and clash.stdout == stored_line("up", "t5") + stored_line("other", "t6")
    expect clash.stderr.contains("the upload of same") and clash.stderr.contains("as did other")
    expect Peers.tables.size == 7 and Peers.activated == ["t1"]
  })
}

test "a plan's activation fails as a lone table's does" {
  (status, exit_code, message) = each(
    (409, 3, "table t2 was uploaded, but not made active"),
    (503, 4, "table t2 may or may not be active"),
  )
  with_tool(() => {
    set_peer_behavior("configurator", Behavior { path: "/active-table", response: :status(status) })
    since = checkpoint()
    run = run_plan(tv_plan, "--activate uhd-to-hd")
    expect run.exit_code == exit_code and run.stdout == tv_lines() and run.stderr.contains(message)
    expect since.outgoing_calls("PUT").size == 1
  })
}

test "each line is printed at once, and those that nobody reads go to standard error" {
  with_tool(() => {
    set_peer("configurator", :slow(10s))
    write_file("tv.plan", tv_plan)
    run = start_command("--plan tv.plan --activate native")
    wait(15s)
    expect run.stdout() == stored_line("native", "t1")
    run.close_output()
    expect run.wait_for_exit(1m) == 0 and Peers.activated == ["t1"]
    lost = stored_line("uhd-to-hd", "t2") + stored_line("hd_to_720", "t3") + "Table t1 is active.\n"
    expect run.stderr().starts_with(lost)
  })
}

test "whatever fails, a plan's output and exit code are true to what the configurator did" {
  with_tool(() => {
    write_file("tv.plan", tv_plan)
    run = simulate(() => run_command("--plan tv.plan --activate uhd-to-hd"))
    wait(1m)  // A call may take effect late.
    expect Peers.activated.is_empty() or (Peers.activated == ["t2"] and Peers.tables.size == 3)
    match run.exit_code {
      0 => { expect Peers.activated == ["t2"] }
      1 | 3 => { expect Peers.activated.is_empty() }
      2 => {
        expect Peers.tables.is_empty() and run.stderr.contains("can't be read")
      }
      else => { expect run.exit_code is 4 | 137 }  // 137 means that it was killed.
    }

    // A table's line is true, and goes to standard error if it can't be printed.
    lines = run.stdout.lines() + run.stderr.lines()
    for at, name in ["native", "uhd-to-hd", "hd_to_720"] {
      reports = lines.filter(line => line.starts_with("{name} "))
      if run.exit_code is 0 | 3 | 4 or not reports.is_empty() {
        expect reports.map(line => "{line}\n") == [stored_line(name, "t{at + 1}")]
      }
    }
  })
}

test "two plans at once each make their own table active" {
  names = ["native", "hd_to_720"]
  with_tool(() => {
    write_file("tv.plan", tv_plan)
    runs = simulate(only: [], () => tasks.map_index(2, at => {
      run_command("--plan tv.plan --activate {names[at]}")
    }))

    expect Peers.activated.size == 2 and Peers.tables.size == 6
    for at, run in runs {
      expect Peers.activated.any(id => {
        run.stdout.ends_with("Table {id} is active.\n")
          and run.stdout.contains(stored_line(names[at], id))
      })
    }
  })
}

test "a symmetric table is uploaded and described as one, alone or in a plan" {
  with_tool(() => {
    expect run_command("{average} --symmetric") == CommandResult { stdout: "Table t1 is active.\n" }
    alone = Peers.tables["t1"]
    expect alone.csv == symmetric_average_csv and alone.description.contains(`"symmetric":true`)

    contents = "first 1 1 hann\nlast 3 3 rectangular 1000000000:1\n"
    expect run_plan(contents, "--symmetric --activate last").exit_code == 0
    expect Peers.tables["t2"].description.contains(`"symmetric":true`)
    expect Peers.tables["t3"]
      == Upload { csv: alone.csv, description: `{"name":"last",` + alone.description[1..] }
    expect Peers.activated == ["t1", "t3"]

    expect run_command(average).exit_code == 0
    expect not Peers.tables["t4"].description.contains("symmetric")
  })
}
