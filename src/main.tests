// What the tests in end_to_end/ share. They run the real main against a fake configurator, on a
// simulated network and clock.
import codec
import json
import multipart
import sha256
import server/scenarios {
  Checkpoint, CommandResult, FakeResponse, PeerRequest, Peers, checkpoint, peer_address,
  run_command, write_file,
}

// ## The configurator

pub data Upload { csv: Text, description: Text }

// Gives the tables the ids t1, t2 and so on.
pub shared type FakeService {
  pub tables: Map<Text, Upload> = Map(),
  pub activated: List<Text> = [],
  // These replace the receipts of uploads 1, 2 and so on.
  pub answers: Map<Int, FakeResponse> = Map(),
}

pub FakeService is Peers {
  fn respond(edit self, request: PeerRequest) -> FakeResponse {
    match request.route {
      ["POST", "tables"] => {
        upload = read_upload(request) catch e { panic("the form is malformed: {e}") }
        id = "t{@tables.size + 1}"
        @tables[id] = upload
        @answers.get(@tables.size)
          else FakeResponse { status: 201, body: receipt_for(upload.csv, id) }
      }
      ["PUT", "active-table"] => {
        id = request.text_at("id")
        expect @tables.has(id)  // Only a table that's stored is ever made active.
        @activated.push(id)
        FakeResponse { status: 204 }
      }
      else => FakeResponse { status: 404 }
    }
  }
}

fn read_upload(request: PeerRequest) -> Upload {
  form = multipart.read_with_files(request.header("content-type"), request.body.bytes)
  file = form.file("coefficients") else panic("the form has no coefficients")
  description = form.fields.get("description") else panic("the form has no description")
  Upload { csv: file.content.utf8_lossy(), description }
}

pub fn receipt_for(csv: Str, id: Str = "t1") -> Text {
  json.object().put("id", id).put("sha256", codec.hex(sha256.sha256(csv))).finish()
}

// ## Running the command

pub fn with_tool(story: fn()) {
  variables: [Str] = ["CONFIGURATOR_URL={peer_address("configurator")}"]
  scenarios.run(main, autostart: false, settings: variables, story)
}

// CONFIGURATOR_URL isn't set.
pub fn with_unconfigured_tool(story: fn()) { scenarios.run(main, autostart: false, story) }

pub fn run_plan(contents: [u8], arguments: Str = "") -> CommandResult {
  write_file("tv.plan", contents)
  run_command("--plan tv.plan {arguments}")
}

pub fn expect_nothing_sent(since: Checkpoint) {
  expect since.outgoing_calls("POST").is_empty() and since.outgoing_calls("PUT").is_empty()
}

// The command line is refused with this in its message, whether or not it's a dry run.
pub fn expect_bad_input(arguments: Str, message: Str) {
  since = checkpoint()
  run = run_command("{arguments} {each("", "--dry-run")}")
  expect run.exit_code == 2 and run.stdout == "" and run.stderr.contains(message)
  expect_nothing_sent(since)
}

pub fn expect_bad_plan(contents: Str, message: Str, arguments: Str = "") {
  with_tool(() => {
    write_file("tv.plan", contents)
    expect_bad_input("--plan tv.plan {arguments}", message)
  })
}

// ## Sample tables

pub const lanczos2 = "--phases 2 --taps 4 --window lanczos"
pub const lanczos2_csv = "0,16384,0,0\n-1024,9216,9216,-1024\n"

pub const lanczos4 = "--phases 4 --taps 4 --window lanczos"

pub const lanczos4_csv =
  "0,16384,0,0\n-1374,14231,3817,-290\n-1024,9216,9216,-1024\n-290,3817,14231,-1374\n"

pub const average = "--phases 3 --taps 3 --window rectangular --ratio 1000000000:1"
pub const symmetric_average_csv = "8192,8192,0\n5462,5461,5461\n5461,5461,5462\n"

pub const tv_plan =
  "native 4 4 lanczos\nuhd-to-hd 3 3 lanczos 3840:1920\nhd_to_720 2 4 hamming 1920:1280\n"
