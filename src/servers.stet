// Reaches the calendars over HTTP. README.md describes the protocol.
import error
import gzip
import json { Json }
import web
import ./calendars { Calendars, HoldId }
import ./deadline { Deadline }
import ./plan { Slot }
import ./visit { Period }

pub type Servers { clients: Map<Text, web.Client> }

// Every call names its hold, so repeating one does no harm. A budget would be shared by all of a
// server's calls, and so could leave a release with a single try.
const retry = web.Retry {
  max_attempts: 3,
  statuses: [408, 429, 500, 502, 503, 504],
  first_delay: 500ms,
  budget: false,
  retry_truncated: true,
}

// `sites` has each technician's server, and `timeout` limits each try of a call.
pub fn Servers.new(sites: Map<Text, web.Site>, timeout: Duration) -> Servers {
  claim every technician, site in sites {
    result.clients.get(technician) is some(client)
      and client.site == site
      and client.timeout == timeout
  }

  var clients = Map<Text, web.Client>()
  for technician, site in sites {
    // A server may be closing the connection that an earlier call left, which would use up a try.
    network = web.Network { reuse: :never }
    clients[technician] = web.Client { site, timeout, network }
  }

  Servers { clients }
}

fn Servers.client(self, technician: Str) -> read web.Client {
  @clients.get(technician) else panic("a visit's technicians are looked up before any call")
}

fn hold_path(id: HoldId) -> Url { "/holds/{id.name}" }
fn confirm_path(id: HoldId) -> Url { "/holds/{id.name}/confirm" }

// Unlike a Period, this may be empty, as it is between two appointments that touch.
data ListedPeriod is Json { start: Moment, end: Moment }
  where start <= end, "can't end before it starts"

data FreeList is Json { free: List<ListedPeriod> }
data HoldRequest is Json { start: Moment, end: Moment, address: Text, task: Text }

// Whether `periods` has every listed period that isn't empty, and no other.
spec fn are_all_but_empty(periods: [Period], free: [ListedPeriod]) -> Bool {
  (every listed in free {
    listed.start == listed.end
      or any period in periods { period.start == listed.start and period.end == listed.end }
  })
    and every period in periods {
      any listed in free { period.start == listed.start and period.end == listed.end }
    }
}

fn FreeList.periods(self) -> List<Period> {
  claim are_all_but_empty(result, @free)

  @free
    .filter(listed => listed.start < listed.end)
    .map(listed => Period { start: listed.start, end: listed.end })
}

const max_list_bytes = 16 << 20

// The client could unpack gzip itself, but not on another thread.
fn decode(response: web.Response) -> List<Period> {
  if response.header("content-encoding")?.lower_ascii() is some("gzip" | "x-gzip") {
    body = gzip.decompress(response.body, max_output: max_list_bytes)
    return web.Response { status: response.status, body }.parse_json<FreeList>().periods()
  }

  response.parse_json<FreeList>().periods()
}

// The client also takes a 503 with Retry-After as a refusal, but a calendar only promises that of a
// 4xx.
fn is_refusal(sent: web.SendResult) -> Bool {
  if sent is :response(reply) and (reply.maybe_duplicate or reply.already_done) { return false }
  sent.shows_not_done() and sent.status() is none | some(400..=499)
}

// How a hold, a confirmation or a release ended.
data Ending {
  status: u16?,      // the last try's
  is_refused: Bool,  // Every try was refused or unsent, and the last response didn't break off.
  reason: Text,
}

// The status is the whole answer, even if a body after it broke off. A 202 only says that the
// server will get to it, which isn't enough.
fn Ending.is_done(self) -> Bool { @status is some(200 | 201 | 204) }

// Makes the tries of a call, and passes each one's result through `judge`. A client's own retries
// would hide the last try's status.
fn Servers.send(
  self,
  technician: Str,
  path: Url,
  call: web.Request,
  judge: fn(take web.SendResult) -> web.SendResult,
) -> web.SendResult {
  client = @client(technician)
  web.with_retries(web.Request { ..call, timeout: client.timeout }, retry, () => {
    judge(client.send(path, web.Request { ..call, truncate_body: true }))
  })
}

fn Servers.write(self, technician: Str, path: Url, call: web.Request) -> Ending {
  var status: u16? = none, are_refusals = true, broke_off = false
  sent = @send(technician, path, web.Request { ..call, effect: :repeatable }, tried => {
    status = tried.status()
    broke_off = tried is :truncated(_, _) or (tried is :response(reply) and reply.truncated)
    answer = as_response(tried)
    are_refusals = are_refusals and is_refusal(answer)
    answer
  })

  reason = if status is some(number) { "the calendar answered {number}" } else { sent.describe() }
  Ending { status, is_refused: are_refusals and not broke_off, reason }
}

// Otherwise a 429 or a 503 whose headers broke off wouldn't be tried again.
fn as_response(take sent: web.SendResult) -> web.SendResult {
  if sent is :truncated(status, _) and status >= 400 {
    :response(web.Response { status })
  } else {
    sent
  }
}

// Whether a call goes to this technician's own server and no further, within its client's timeout.
spec fn Servers.is_call_to(self, technician: Str, client: web.Client, call: web.Request) -> Bool {
  @clients.get(technician) == client and call.max_redirects == 0 and call.timeout is none
}

// Whether a server answered some try of the call with one of README.md's three statuses.
spec fn was_acknowledged() -> Bool {
  any web.Http.send(_, _, _) returned :ok(sent) { sent.status() is some(200 | 201 | 204) }
}

spec fn was_last_answered(status: u16) -> Bool {
  last web.Client.send returned sent and sent.status() == some(status)
}

// Each operation sends just the one kind of request that its claims describe.
pub Servers is Calendars {
  fn free_periods(
    self,
    technician: Str,
    window: Period,
    decode_by: Deadline,
  ) -> Calendars.free_periods {
    claim never uses network except [web.Client.send]

    // The periods are those in a response of the technician's own server, with just the empty ones
    // left out.
    claim before web.Client.send(client, _, call) {
      @is_call_to(technician, client, call) and call.method == "GET"
    }

    claim if result is :listed(periods) {
      any web.Response.parse_json<FreeList>(_) returned list {
        are_all_but_empty(periods, list.free)
      }
    }

    path: Url = "/free?start={window.start}&end={window.end}"
    call = web.Request {
      headers: [("accept", "application/json"), ("accept-encoding", "gzip")],
      max_body: max_list_bytes,
      allow_close_delimited: true,
    }

    var answer: Calendars.free_periods? = none
    sent = @send(technician, path, call, tried => {
      :response(response) = tried else return as_response(tried)
      if not response.ok() { return tried }
      if response.truncated { return :too_large(response.status, :body) }

      periods = decode_by.compute(() => decode(response)) catch e {
        match e {
          gzip.Error(:too_big) => return :too_large(response.status, :decompressed)
          gzip.Error(_) => return :truncated(response.status, :bad_gzip)
          error.Error(fault) => {
            answer = :failed(fault.operator_message())
            return tried
          }
        }
      }

      answer = if periods is some(listed) { :listed(listed) } else { :unfinished }
      tried
    })

    if answer is some(decoded) { return decoded }
    if sent is :canceled(_) { return :unfinished }
    _ = sent.require_success(call) catch e { return :failed(e.operator_message()) }
    :failed("the response has no list")
  }

  fn hold(self, id: HoldId, slot: Slot, address: Str) -> Calendars.hold {
    claim never uses network except [web.Client.send]

    // The technician's own server is told this slot's times, address and task.
    claim before web.Client.send(client, path, call) {
      told = HoldRequest { start: slot.start, end: slot.end(), address, task: slot.job.task }
      @is_call_to(id.technician, client, call)
        and (call.method, path) == ("PUT", hold_path(id))
        and call.body is :json(body)
        and json.spells(body, told)
    }

    claim if result is :granted { was_acknowledged() }

    // A hold is never written off if some try of it may have been granted.
    claim if result is :taken(_) | :not_held(_) {
      every web.Http.send(_, _, _) returned answer { web.outcome_of(answer).denies_effect() }
    }

    // A slot counts as taken just if the calendar said so in answer to the last try.
    claim (result is :taken(_) | :taken_in_doubt(_)) == was_last_answered(409)

    body =
      json.encode(HoldRequest { start: slot.start, end: slot.end(), address, task: slot.job.task })
    ending = @write(id.technician, hold_path(id), web.Request { method: "PUT", body: :json(body) })
    if ending.is_done() { return :granted }
    match (ending.status, ending.is_refused) {
      (some(409), true) => :taken(ending.reason)
      (some(409), false) => :taken_in_doubt(ending.reason)
      (_, true) => :not_held(ending.reason)
      (_, false) => :in_doubt(ending.reason)
    }
  }

  fn confirm(self, id: HoldId) -> Calendars.confirm {
    claim never uses network except [web.Client.send]
    claim before web.Client.send(client, path, call) {
      @is_call_to(id.technician, client, call) and (call.method, path) == ("POST", confirm_path(id))
    }

    claim if result is :confirmed { was_acknowledged() }

    ending = @write(id.technician, confirm_path(id), web.Request { method: "POST" })
    if ending.is_done() { :confirmed } else { :failed(ending.reason) }
  }

  // A 404 isn't a release: a server that doesn't know the id could still grant a late request for
  // it.
  fn release(self, id: HoldId) -> Calendars.release {
    claim never uses network except [web.Client.send]
    claim web.Client.send called
    claim before web.Client.send(client, path, call) {
      @is_call_to(id.technician, client, call) and (call.method, path) == ("DELETE", hold_path(id))
    }

    claim if result is :released { was_acknowledged() }

    ending = @write(id.technician, hold_path(id), web.Request { method: "DELETE" })
    if ending.is_done() { :released } else { :failed(ending.reason) }
  }
}
