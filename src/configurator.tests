import ./design { Design }

const csv = "0,16384,0,0\n-1024,9216,9216,-1024\n"
const receipt_json = `{"id":"t1","sha256":"abc"}`

fn sample() -> TapTable { TapTable(Design { phases: 2, taps: 4, window: :lanczos }) }

fn remote() -> HttpConfigurator {
  HttpConfigurator { api: web.Client { site: web.site("https://configurator.example/v1") } }
}

fn upload_answered_by(answer: web.SendResult) -> Configurator.upload {
  with Http = web.FakeHttp { replies: [answer] }, Configurator = remote() {
    Configurator.upload(sample())
  }
}

fn activation_answered_by(answer: web.SendResult) -> Configurator.activate {
  with Http = web.FakeHttp { replies: [answer] }, Configurator = remote() {
    Configurator.activate("t1")
  }
}

// ## The upload

test "the upload is a form with the description and a CSV file" {
  var http = web.FakeHttp { replies: [web.reply(201, receipt_json)] }
  with Http = edit http, Configurator = remote() { _ = Configurator.upload(sample()) }

  [sent] = http.sent else panic("there's one request")
  expect sent.method == "POST" and sent.url == "https://configurator.example/v1/tables"
  form = multipart.read_with_files(sent.header("content-type"), sent.body)
  expect form.fields.all == [("description", json.encode(sample().description))]

  [file] = form.files else panic("there's one file")
  expect file.header.field_name == "coefficients" and file.content == csv.bytes
  expect file.header.client_file_name == "coefficients.csv"
  expect file.header.client_content_type == "text/csv"
}

test "a receipt acknowledges the upload with a 200 or a 201, and no other status" {
  for status in 200..600 {
    answer = upload_answered_by(web.reply(u16(status), receipt_json))
    if status is 200 | 201 {
      expect answer == :stored(Receipt { id: "t1", sha256: "abc" })
    } else {
      expect answer is :failed(_)
    }
  }
}

test "a receipt for an upload that wasn't all taken isn't an acknowledgment" {
  // The description comes first and has the checksum, so this can be written without the file.
  early = web.Response { status: each(200, 201), body: receipt_json.bytes, upload_incomplete: true }
  expect upload_answered_by(:response(early)) is :failed(_)
}

test "a receipt may have other fields" {
  body = `{ "size": 34, "sha256": "abc", "id": "t1" }`
  expect upload_answered_by(web.reply(200, body)) == :stored(Receipt { id: "t1", sha256: "abc" })
}

// ## The activation

test "the activation names the table in JSON" {
  var http = web.FakeHttp { replies: [web.reply(204)] }
  with Http = edit http, Configurator = remote() { _ = Configurator.activate(`a "b"/c`) }

  [sent] = http.sent else panic("there's one request")
  expect sent.method == "PUT" and sent.url == "https://configurator.example/v1/active-table"
  expect sent.header("content-type") == "application/json"
  expect sent.body == `{"id":"a \"b\"/c"}`.bytes
}

test "every status says that the table is active, was refused or is in doubt" {
  for status in 200..600 {
    answer = activation_answered_by(web.reply(u16(status)))
    match status {
      200 | 201 | 204 => { expect answer is :active }
      408 | 499 => { expect answer is :unconfirmed(_) }  // Someone stopped waiting.
      400..=498 => { expect answer is :refused(_) }
      else => { expect answer is :unconfirmed(_) }
    }
  }
}

test "an activation with no answer is in doubt, unless it was never sent" {
  expect activation_answered_by(:timed_out) is :unconfirmed(_)
  expect activation_answered_by(:canceled(none)) is :unconfirmed(_)
  expect activation_answered_by(:not_sent(each(:timed_out, :peer_closed))) is :refused(_)
}

test "a server error leaves the activation in doubt, even if it asks for a retry" {
  // A gateway can answer this way after it has passed the request on.
  for status in 500..600 {
    busy = web.reply(u16(status), headers: [("retry-after", "5")])
    expect activation_answered_by(busy) is :unconfirmed(_)
  }
}

test "the status decides an activation whose answer has too long a body" {
  body = " ".repeat(17 << 20)
  expect activation_answered_by(web.reply(200, body)) is :active
  expect activation_answered_by(web.reply(403, body)) is :refused(_)
  expect activation_answered_by(web.reply(503, body)) is :unconfirmed(_)
}

// ## What's shown of a refusal

fn reasons_for(answer: web.SendResult) -> List<Text> {
  :failed(upload) = upload_answered_by(answer) else panic("the upload was acknowledged")
  match activation_answered_by(answer) {
    :refused(activation) | :unconfirmed(activation) => [upload, activation]
    else => panic("the activation has no reason")
  }
}

test "both requests show the body of every 4xx and 5xx, and of no other status" {
  for status in 205..600 {
    for reason in reasons_for(web.reply(u16(status), "too many taps")) {
      expect reason.ends_with("said: too many taps") == (status >= 400)
    }
  }
}

test "a body is cut after 200 characters, however many bytes they take" {
  char = each("a", "é", "€", "😀")
  size = each(199, 200, 201, 1000)
  for reason in reasons_for(web.reply(422, char.repeat(size))) {
    expect reason.ends_with("said: {char.repeat(min(size, 200))}")
  }
}

test "a body that's too long to read still shows its start" {
  reasons = reasons_for(web.reply(500, "x".repeat(17 << 20)))
  expect reasons.all(reason => reason.ends_with("said: {"x".repeat(200)}"))
}

test "a body needn't be UTF-8, and an empty one isn't mentioned" {
  latin1 = web.Response { status: 400, body: ['c', 'a', 'f', 0xe9, '!'] }
  expect reasons_for(:response(latin1)).all(reason => reason.ends_with("said: caf\u{fffd}!"))
  expect reasons_for(web.reply(400)).all(reason => not reason.contains("said"))
}

test "a body that broke off is told apart from an empty one" {
  broken = web.Response { status: 422, truncated: true, truncation_accepted: true }
  expect reasons_for(:response(broken)).all(reason => reason.ends_with("Its body broke off"))
  expect reasons_for(web.reply(422)).all(reason => reason.ends_with("422"))
}

// ## A conflict that says the work was already done

test "a conflict that says the work was already done isn't a refusal" {
  conflict = web.reply(409, headers: [("x-already-done", "true")])
  expect activation_answered_by(conflict) is :unconfirmed(_)
}

test "a conflict that says the work was done isn't a refusal, however long its body" {
  conflict = web.reply(409, " ".repeat(17 << 20), headers: [("x-already-done", "true")])
  expect activation_answered_by(conflict) is :unconfirmed(_)
}

test "a conflict that says the work was already done shows its body too" {
  conflict = web.reply(409, "seen before", headers: [("x-already-done", "true")])
  expect reasons_for(conflict).all(reason => reason.ends_with("said: seen before"))
}
