// Reaches the calendars over HTTP. README.md describes the protocol.
import json { Json }
import web
import ./calendars { Calendars, HoldId }
import ./plan { Slot }
import ./visit { Period }

pub type Servers { clients: Map<Text, web.Client> }

// `sites` has each technician's server, and `timeout` limits each try of a call.
pub fn Servers.new(sites: Map<Text, web.Site>, timeout: Duration) -> Servers {
  // Every call names its hold, so repeating one does no harm.
  retry = web.Retry {
    max_attempts: 3,
    statuses: [408, 429, 500, 502, 503, 504],
    first_delay: 500ms,
  }

  var clients = Map<Text, web.Client>()
  for technician, site in sites { clients[technician] = web.Client { site, timeout, retry } }
  Servers { clients }
}

fn Servers.client(self, technician: Str) -> read web.Client {
  @clients.get(technician) else panic("a visit's technicians are looked up before any call")
}

data FreeList is Json { free: List<Period> }
data HoldRequest is Json { start: Moment, end: Moment, address: Text, task: Text }

// The status is the whole answer, even if a body after it broke off. A 202 only says that the
// server will get to it, which isn't enough.
fn is_done(sent: web.SendResult) -> Bool { sent.status() is some(200 | 201 | 204) }

// The client counts the earlier tries too, so a refusal after a lost reply is still in doubt. It
// also takes a 503 with Retry-After as a refusal, but a calendar only promises that of a 4xx.
fn is_refused(sent: web.SendResult) -> Bool {
  sent.shows_not_done() and sent.status() is none | some(400..=499)
}

fn explain(sent: web.SendResult) -> Text {
  if sent.status() is some(status) { "the calendar answered {status}" } else { sent.describe() }
}

pub Servers is Calendars {
  fn free_periods(self, technician: Str, window: Period) -> Calendars.free_periods {
    path: Url = "/free?start={window.start}&end={window.end}"
    list = @client(technician).get_json<FreeList>(path) catch e {
      return :failed(e.operator_message())
    }

    :listed(list.free)
  }

  fn hold(self, id: HoldId, slot: Slot, address: Str) -> Calendars.hold {
    body =
      json.encode(HoldRequest { start: slot.start, end: slot.end(), address, task: slot.job.task })
    call = web.Request { method: "PUT", body: :json(body) }
    sent = @client(id.technician).send("/holds/{id.name}", call)
    if is_done(sent) { return :granted }
    if is_refused(sent) { :not_held(explain(sent)) } else { :in_doubt(explain(sent)) }
  }

  fn confirm(self, id: HoldId) -> Calendars.confirm {
    call = web.Request { method: "POST", effect: :repeatable }
    sent = @client(id.technician).send("/holds/{id.name}/confirm", call)
    if is_done(sent) { :confirmed } else { :failed(explain(sent)) }
  }

  // A 404 isn't a release: a server that doesn't know the id could still grant a late request for
  // it.
  fn release(self, id: HoldId) -> Calendars.release {
    sent = @client(id.technician).send("/holds/{id.name}", web.Request { method: "DELETE" })
    if is_done(sent) { :released } else { :failed(explain(sent)) }
  }
}
