// Reaches the calendars over HTTP. README.md describes the protocol.
import json { Json }
import web
import ./calendars { Calendars, HoldId }
import ./plan { Slot }
import ./visit { Period }

pub type Servers { clients: Map<Text, web.Client> }

// `sites` has each technician's server, and `timeout` limits each try of a call.
pub fn Servers.new(sites: Map<Text, web.Site>, timeout: Duration) -> Servers {
  claim every technician, site in sites {
    result.clients.get(technician) is some(client)
      and client.site == site
      and client.timeout == timeout
  }

  // Every call names its hold, so repeating one does no harm. A budget would be shared by all of a
  // server's calls, and so could leave a release with a single try.
  retry = web.Retry {
    max_attempts: 3,
    statuses: [408, 429, 500, 502, 503, 504],
    first_delay: 500ms,
    budget: false,
  }

  var clients = Map<Text, web.Client>()
  for technician, site in sites { clients[technician] = web.Client { site, timeout, retry } }
  Servers { clients }
}

fn Servers.client(self, technician: Str) -> read web.Client {
  @clients.get(technician) else panic("a visit's technicians are looked up before any call")
}

fn hold_path(id: HoldId) -> Url { "/holds/{id.name}" }
fn confirm_path(id: HoldId) -> Url { "/holds/{id.name}/confirm" }

// Unlike a Period, this may be empty, as it is between two appointments that touch.
data ListedPeriod is Json { start: Moment, end: Moment }
  where start <= end, "can't end before it starts"

data FreeList is Json { free: List<ListedPeriod> }
data HoldRequest is Json { start: Moment, end: Moment, address: Text, task: Text }

// Whether `periods` has every listed period that isn't empty, and no other.
spec fn are_all_but_empty(periods: [Period], free: [ListedPeriod]) -> Bool {
  (every listed in free {
    listed.start == listed.end
      or any period in periods { period.start == listed.start and period.end == listed.end }
  })
    and every period in periods {
      any listed in free { period.start == listed.start and period.end == listed.end }
    }
}

fn FreeList.periods(self) -> List<Period> {
  claim are_all_but_empty(result, @free)

  @free
    .filter(listed => listed.start < listed.end)
    .map(listed => Period { start: listed.start, end: listed.end })
}

// The status is the whole answer, even if a body after it broke off. A 202 only says that the
// server will get to it, which isn't enough.
fn is_done(sent: web.SendResult) -> Bool { sent.status() is some(200 | 201 | 204) }

// The client counts the earlier tries too, so a refusal after a lost reply is still in doubt. It
// also takes a 503 with Retry-After as a refusal, but a calendar only promises that of a 4xx.
fn is_refused(sent: web.SendResult) -> Bool {
  if sent is :response(reply) and (reply.maybe_duplicate or reply.already_done) { return false }
  sent.shows_not_done() and sent.status() is none | some(400..=499)
}

fn explain(sent: web.SendResult) -> Text {
  if sent.status() is some(status) { "the calendar answered {status}" } else { sent.describe() }
}

// Whether a call goes to this technician's own server and no further, within its client's timeout.
spec fn Servers.is_call_to(self, technician: Str, client: web.Client, call: web.Request) -> Bool {
  @clients.get(technician) == client and call.max_redirects == 0 and call.timeout is none
}

// Whether a server answered some try of the call with one of README.md's three statuses.
spec fn was_acknowledged() -> Bool {
  any web.Http.send(_, _, _) returned :ok(sent) { sent.status() is some(200 | 201 | 204) }
}

// Each operation sends just the one kind of request that its claims describe.
pub Servers is Calendars {
  fn free_periods(self, technician: Str, window: Period) -> Calendars.free_periods {
    claim never uses network except [web.Client.get_json]

    // The periods are those in a response of the technician's own server, with just the empty ones
    // left out.
    claim before web.Client.request(client, _, call) {
      @is_call_to(technician, client, call) and call.method == "GET"
    }

    claim if result is :listed(periods) {
      any web.Response.parse_json<FreeList>(_) returned list {
        are_all_but_empty(periods, list.free)
      }
    }

    path: Url = "/free?start={window.start}&end={window.end}"
    list = @client(technician).get_json<FreeList>(path) catch e {
      return :failed(e.operator_message())
    }

    :listed(list.periods())
  }

  fn hold(self, id: HoldId, slot: Slot, address: Str) -> Calendars.hold {
    claim never uses network except [web.Client.send]

    // The technician's own server is told this slot's times, address and task.
    claim before web.Client.send(client, path, call) {
      told = HoldRequest { start: slot.start, end: slot.end(), address, task: slot.job.task }
      @is_call_to(id.technician, client, call)
        and (call.method, path) == ("PUT", hold_path(id))
        and call.body is :json(body)
        and json.spells(body, told)
    }

    claim if result is :granted { was_acknowledged() }

    // A hold is never written off if some try of it may have been granted.
    claim if result is :taken(_) | :not_held(_) {
      every web.Http.send(_, _, _) returned answer { web.outcome_of(answer).denies_effect() }
    }

    // A slot only counts as taken if the calendar said so.
    claim if result is :taken(_) {
      any web.Client.send(_, _, _) returned sent { sent.status() is some(409) }
    }

    body =
      json.encode(HoldRequest { start: slot.start, end: slot.end(), address, task: slot.job.task })
    call = web.Request { method: "PUT", body: :json(body) }
    sent = @client(id.technician).send(hold_path(id), call)
    if is_done(sent) { return :granted }
    if not is_refused(sent) { return :in_doubt(explain(sent)) }
    if sent.status() is some(409) { :taken(explain(sent)) } else { :not_held(explain(sent)) }
  }

  fn confirm(self, id: HoldId) -> Calendars.confirm {
    claim never uses network except [web.Client.send]
    claim before web.Client.send(client, path, call) {
      @is_call_to(id.technician, client, call) and (call.method, path) == ("POST", confirm_path(id))
    }

    claim if result is :confirmed { was_acknowledged() }

    call = web.Request { method: "POST", effect: :repeatable }
    sent = @client(id.technician).send(confirm_path(id), call)
    if is_done(sent) { :confirmed } else { :failed(explain(sent)) }
  }

  // A 404 isn't a release: a server that doesn't know the id could still grant a late request for
  // it.
  fn release(self, id: HoldId) -> Calendars.release {
    claim never uses network except [web.Client.send]
    claim web.Client.send called
    claim before web.Client.send(client, path, call) {
      @is_call_to(id.technician, client, call) and (call.method, path) == ("DELETE", hold_path(id))
    }

    claim if result is :released { was_acknowledged() }

    sent = @client(id.technician).send(hold_path(id), web.Request { method: "DELETE" })
    if is_done(sent) { :released } else { :failed(explain(sent)) }
  }
}
