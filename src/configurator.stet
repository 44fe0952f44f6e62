// The display configurator's HTTP API.
import error
import json { Json }
import multipart
import settings
import web
import ./publish { Configurator, Receipt }
import ./tap_table { TapTable }

// No call is retried, since the configurator isn't known to recognize a repeat.
pub type HttpConfigurator { api: web.Client }
  claim @api.retry is none

const explanation_chars = 200

data Activation is Json { id: Text }

pub fn from_env(timeout: Duration) -> HttpConfigurator {
  url = settings.url("CONFIGURATOR_URL") else fail error.other("CONFIGURATOR_URL isn't set")

  // A request is lost if the server closes a reused connection just as it's sent.
  network = web.Network { reuse: :never }
  HttpConfigurator { api: web.Client { site: web.site(url), timeout, network } }
}

pub HttpConfigurator is Configurator {
  fn upload(self, table: TapTable) -> Configurator.upload {
    // The one request is a form with this table's file and description, and nothing else.
    claim never uses network except [web.Client.send]
    claim web.Client.send called and web.Http.send.calls.size <= 1
    claim before web.Http.send(url, _, request) {
      @api.site.has_address("/tables", url)
        and request.method == "POST"
        and is_sent_once(request)
        and any multipart.encode(parts) returned form {
          are_parts_of(parts, table) and request.body == :bytes(form.content_type, form.body)
        }
    }

    // A receipt is what the whole body of a 200 or a 201 says, in answer to the whole form.
    claim if result is :stored(receipt) {
      any web.Http.send(_, _, _) returned :ok(:response(response)) {
        response.status is 200 | 201
          and not response.upload_incomplete
          and not response.truncated
          and json.means(response.body.strip_prefix("\u{feff}") else response.body, receipt)
      }
    }

    form = upload_form(table)
    call = build_request("POST", :bytes(form.content_type, form.body))
    outcome = @api.send("/tables", call)
    if outcome.status() is not some(200 | 201) { return :failed(setback_in(outcome, call).reason) }

    :stored(receipt_in(outcome, call) catch e { return :failed(e.operator_message()) })
  }

  fn activate(self, id: Str) -> Configurator.activate {
    // The one request names this table.
    claim never uses network except [web.Client.send]
    claim web.Client.send called and web.Http.send.calls.size <= 1
    claim before web.Http.send(url, _, request) {
      @api.site.has_address("/active-table", url)
        and request.method == "PUT"
        and is_sent_once(request)
        and request.body is :json(body)
        and json.spells(body, Activation { id })
    }

    // The table is active only if the configurator said so, and a whole answer is believed.
    claim if result is :active {
      any web.Http.send(_, _, _) returned :ok(answer) { answer.status() is some(200 | 201 | 204) }
    }

    claim every web.Http.send(_, _, _) returned answer {
      if answer is :ok(:response(response)) and response.status is 200 | 201 | 204 {
        result is :active
      }
    }

    // It's refused only if the request never left, or got a client error that isn't a timeout.
    claim if result is :refused(_) {
      every web.Http.send(_, _, _) returned answer {
        answer is :ok(outcome) and is_certain_refusal(outcome)
      }
    }

    call = build_request("PUT", :json(json.encode(Activation { id })))
    outcome = @api.send("/active-table", call)
    if outcome.status() is some(200 | 201 | 204) { return :active }

    setback = setback_in(outcome, call)
    if setback.had_no_effect { :refused(setback.reason) } else { :unconfirmed(setback.reason) }
  }
}

// One send can make several requests, by following a redirect, or by repeating a request that it
// takes to be repeatable.
spec fn is_sent_once(request: web.Request) -> Bool {
  request.effect is :once and request.max_redirects == 0
}

spec fn is_certain_refusal(outcome: web.SendResult) -> Bool {
  outcome is :not_sent(_) | :invalid(_)
    or (outcome.status() is some(status) and 400 <= status <= 498 and status != 408)
}

spec fn are_parts_of(parts: [multipart.Part], table: TapTable) -> Bool {
  parts is [
    :field("description", description),
    :file("coefficients", "coefficients.csv", "text/csv", file),
  ]
    and json.spells(description, table.description)
    and file == table.csv.bytes
}

// Without `truncate_body`, the client drops all of a body that's too long, and its start may be a
// refusal's explanation. `allow_close_delimited` lets an answer end with its connection over HTTPS,
// as it may over plain HTTP. That can't pass off part of a receipt, which wouldn't be whole JSON.
fn build_request(method: Str, take body: web.Body) -> web.Request {
  web.Request { method, body, effect: :once, truncate_body: true, allow_close_delimited: true }
}

fn upload_form(table: TapTable) -> multipart.EncodedForm {
  description = json.encode(table.description)
  multipart.encode([
    :field("description", description),
    :file("coefficients", "coefficients.csv", "text/csv", table.csv.bytes),
  ]) catch e {
    panic("a form can hold these fixed names: {e}")
  }
}

// Reads the answer to an upload that got a 200 or a 201.
fn receipt_in(take outcome: web.SendResult, call: web.Request) -> Receipt {
  response = outcome.require_success(call)
  if response.upload_incomplete {
    fail error.other("the configurator didn't take the whole file")
  }

  // `parse_json` would refuse this too, but it names the client's default limit, and not the
  // user's.
  if response.end is :broke_off(:timed_out) {
    fail error.other("the response was incomplete, because the rest didn't arrive in time")
  }

  response.parse_json<Receipt>()
}

// What came of a request that got no answer, or a status that doesn't say that it's done.
data Setback { reason: Text, had_no_effect: Bool }

fn setback_in(take outcome: web.SendResult, call: web.Request) -> Setback {
  status = outcome.status()
  said = explanation(outcome)
  response = outcome.require_success(call) catch e {
    // The client also takes a 503 or a 507 with Retry-After to have had no effect. But a gateway
    // can answer that way after it has passed the request on.
    had_no_effect = e.had_no_effect() and status is not some(500..=599)
    return Setback { reason: e.operator_message() + said, had_no_effect }
  }

  // Not every 2xx means that the work is done. A 202 only says that it may be done later.
  Setback {
    reason: "the configurator answered {response.status}, which doesn't say that it's done{said}",
    had_no_effect: false,
  }
}

// Returns the start of a 4xx's or a 5xx's body, worded to follow a reason, or else nothing. Control
// characters are left for whoever prints it to escape.
fn explanation(outcome: web.SendResult) -> Text {
  :response(response) = outcome else return ""
  if response.status is not 400..=599 { return "" }

  // The client keeps none of a body that broke off.
  if response.body.is_empty() {
    return if response.truncated { ". Its body broke off" } else { "" }
  }

  // No character takes more than four bytes.
  start = response.body.first_items(4 * explanation_chars).utf8_lossy()
  var text = ". The configurator said: "
  for char in start.char_list().first_items(explanation_chars) { text.push_char(char) }
  text
}
