// The display configurator's HTTP API.
import error
import json { Json }
import multipart
import settings
import web
import ./publish { Configurator, Receipt }
import ./tap_table { TapTable }

// No call is retried, since the configurator isn't known to recognize a repeat.
pub type HttpConfigurator { api: web.Client }

data Activation is Json { id: Text }

pub fn from_env(timeout: Duration) -> HttpConfigurator {
  url = settings.url("CONFIGURATOR_URL") else fail error.other("CONFIGURATOR_URL isn't set")
  HttpConfigurator { api: web.Client { site: web.site(url), timeout } }
}

pub HttpConfigurator is Configurator {
  fn upload(self, table: TapTable) -> Configurator.upload {
    form = upload_form(table)
    call = web.Request { method: "POST", body: :bytes(form.content_type, form.body) }
    response = @api.request("/tables", call) catch e { return :failed(e.operator_message()) }
    if response.status is not 200 | 201 { return :failed(unexpected_status(response)) }
    :stored(response.parse_json<Receipt>() catch e { return :failed(e.operator_message()) })
  }

  fn activate(self, id: Str) -> Configurator.activate {
    // Without :once, the client may send a PUT again if its connection closes.
    call = web.Request { method: "PUT", body: :json(json.encode(Activation { id })), effect: :once }
    outcome = @api.send("/active-table", call)
    status = outcome.status()
    if status is some(200 | 201 | 204) { return :active }

    response = outcome.require_success(call) catch e {
      // The client also takes a 503 or a 507 with Retry-After to have had no effect. But a gateway
      // can answer that way after it has passed the request on.
      is_refused = e.had_no_effect() and status is not some(500..=599)
      reason = e.operator_message()
      return if is_refused { :refused(reason) } else { :unconfirmed(reason) }
    }

    :unconfirmed(unexpected_status(response))
  }
}

fn upload_form(table: TapTable) -> multipart.EncodedForm {
  description = json.encode(table.description)
  multipart.encode([
    :field("description", description),
    :file("coefficients", "coefficients.csv", "text/csv", table.csv.bytes),
  ]) catch e {
    panic("a form can hold these fixed names: {e}")
  }
}

// Not every 2xx means that the work is done. A 202 only says that it may be done later.
fn unexpected_status(response: web.Response) -> Text {
  "the configurator answered {response.status}, which doesn't say that it's done"
}
