// These tests run the real main against a fake configurator, on a simulated network and clock.
import codec
import json
import multipart
import sha256
import server/scenarios {
  CommandResult, FakeResponse, PeerRequest, Peers, checkpoint, peer_address, run_command,
}

with scenarios

const lanczos2 = "--phases 2 --taps 4 --window lanczos"
const lanczos2_csv = "0,16384,0,0\n-1024,9216,9216,-1024\n"

data Upload { csv: Text, description: Text }

// Gives the tables the ids t1, t2 and so on.
shared type FakeService { tables: Map<Text, Upload> = Map(), activated: List<Text> = [] }

FakeService is Peers {
  fn respond(edit self, request: PeerRequest) -> FakeResponse {
    match request.route {
      ["POST", "tables"] => {
        upload = read_upload(request) catch e { panic("the form is malformed: {e}") }
        id = "t{@tables.size + 1}"
        receipt = json.object().put("id", id).put("sha256", codec.hex(sha256.sha256(upload.csv)))
        @tables[id] = upload
        FakeResponse { status: 201, body: receipt.finish() }
      }
      ["PUT", "active-table"] => {
        id = request.text_at("id")
        expect @tables.has(id)  // Only a table that's stored is ever made active.
        @activated.push(id)
        FakeResponse { status: 204 }
      }
      else => FakeResponse { status: 404 }
    }
  }
}

with Peers = FakeService {}

fn read_upload(request: PeerRequest) -> Upload {
  form = multipart.read_with_files(request.header("content-type"), request.body.bytes)
  file = form.file("coefficients") else panic("the form has no coefficients")
  description = form.fields.get("description") else panic("the form has no description")
  Upload { csv: file.content.utf8_lossy(), description }
}

fn with_tool(story: fn()) {
  variables: [Str] = ["CONFIGURATOR_URL={peer_address("configurator")}"]
  scenarios.run(main, autostart: false, settings: variables, story)
}

test "it uploads the table and its description, and makes it active" {
  with_tool(() => {
    expect run_command(lanczos2) == CommandResult { stdout: "Table t1 is active.\n" }
    expect Peers.activated == ["t1"] and Peers.tables["t1"].csv == lanczos2_csv
    expect Peers.tables["t1"].description.starts_with(`{"phases":2,"taps":4,"window":"lanczos",`)
  })
}

test "a dry run prints a line for each phase, and sends nothing" {
  with_tool(() => {
    since = checkpoint()
    expect run_command("{lanczos2} --dry-run") == CommandResult { stdout: lanczos2_csv }
    expect since.outgoing_calls("POST").is_empty() and since.outgoing_calls("PUT").is_empty()
  })
}

test "a ratio that shrinks widens the filter" {
  with_tool(() => {
    // The weights are 1 in the middle and 1 / pi on each side.
    expect run_command("--phases 1 --taps 4 --window hann --ratio 2:1 --dry-run").stdout
      == "3187,10011,3186,0\n"
  })
}

test "a bad command line names the option at fault" {
  (arguments, option) = each(
    ("--taps 4 --window hann", "--phases"),
    ("--phases 0 --taps 4 --window hann", "--phases"),
    ("--phases 2 --taps -4 --window hann", "--taps"),
    ("--phases 2 --taps 4 --window bay", "--window"),
    ("--phases 2 --taps 4 --window hann --ratio 2:0", "--ratio"),
    ("--phases 2 --taps 4 --window hann --timeout 0s", "--timeout"),
  )
  with_tool(() => {
    run = run_command(arguments)
    expect run.exit_code == 2 and run.stdout == "" and run.stderr.contains(option)
  })
}

test "only a dry run can do without the configurator's address" {
  scenarios.run(main, autostart: false, () => {
    expect run_command(lanczos2)
      == CommandResult { exit_code: 2, stderr: "polytap: CONFIGURATOR_URL isn't set\n" }
    expect run_command("{lanczos2} --dry-run").exit_code == 0
  })
}
