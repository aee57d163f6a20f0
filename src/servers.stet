// Reaches the calendars over HTTP. README.md describes the protocol.
import error
import gzip
import json { Json }
import web
import ./calendars { Calendars, HoldFailure, HoldId }
import ./deadline { Deadline }
import ./plan { Slot }
import ./stopping { Stopped }
import ./visit { Period }

pub type Servers { clients: Map<Text, web.Client> }

// Every call names its hold, so repeating one does no harm. A budget would be shared by all of a
// server's calls, and so could leave a release with a single try.
const retry = web.Retry {
  max_attempts: 3,
  statuses: [408, 429, 500, 502, 503, 504],
  first_delay: 500ms,
  budget: false,
  retry_truncated: true,
}

// `sites` has each technician's server, and `timeout` limits each try of a call.
pub fn Servers.new(sites: Map<Text, web.Site>, timeout: Duration) -> Servers {
  claim every technician, site in sites {
    result.clients.get(technician) is some(client)
      and client.site == site
      and client.timeout == timeout
  }

  var clients = Map<Text, web.Client>()
  for technician, site in sites {
    // A server may be closing the connection that an earlier call left, which would use up a try.
    network = web.Network { reuse: :never }
    clients[technician] = web.Client { site, timeout, network }
  }

  Servers { clients }
}

fn Servers.client(self, technician: Str) -> read web.Client {
  @clients.get(technician) else panic("a visit's technicians are looked up before any call")
}

fn hold_path(id: HoldId) -> Url { "/holds/{id.name}" }
fn confirm_path(id: HoldId) -> Url { "/holds/{id.name}/confirm" }

// ## A call and its tries

// A call that has ended. `tries` has what each try came to, and `ending` is the HTTP client's
// account of the whole call, which also covers one that was canceled between two tries.
data Call<T> { tries: List<T>, ending: web.SendResult }

// Makes the tries of a call, which a client's own retries would hide. For each try, `judge` returns
// what it came to, and the result that decides whether there's another.
fn Servers.call<T>(
  self,
  technician: Str,
  path: Url,
  request: web.Request,
  judge: fn(take web.SendResult) -> (T, web.SendResult),
) -> Call<T> {
  client = @client(technician)
  var tries = List<T>()
  ending = web.with_retries(web.Request { ..request, timeout: client.timeout }, retry, () => {
    (tried, counts_as) = judge(client.send(path, web.Request { ..request, truncate_body: true }))
    tries.push(take tried)
    counts_as
  })

  Call { tries, ending }
}

// Turns an error response that broke off into a whole one with the same status, since the client
// wouldn't try a broken 429 or 503 again. Any other result is returned as it is.
fn with_error_made_whole(take sent: web.SendResult) -> web.SendResult {
  if sent is :truncated(status, _) and status >= 400 {
    :response(web.Response { status })
  } else {
    sent
  }
}

// ## Reading free time

// Unlike a Period, this may be empty, as it is between two appointments that touch.
data ListedPeriod is Json { start: Moment, end: Moment }
  where start <= end, "can't end before it starts"

data FreeList is Json { free: List<ListedPeriod> }

// Whether `periods` has every listed period that isn't empty, and no other.
spec fn are_all_but_empty(periods: [Period], free: [ListedPeriod]) -> Bool {
  (every listed in free {
    listed.start == listed.end
      or any period in periods { period.start == listed.start and period.end == listed.end }
  })
    and every period in periods {
      any listed in free { period.start == listed.start and period.end == listed.end }
    }
}

fn FreeList.periods(self) -> List<Period> {
  claim are_all_but_empty(result, @free)

  @free
    .filter(listed => listed.start < listed.end)
    .map(listed => Period { start: listed.start, end: listed.end })
}

const max_list_bytes = 16 << 20

// The client could unpack gzip itself, but not on another thread.
fn decode(response: web.Response) -> List<Period> {
  if response.header("content-encoding")?.lower_ascii() is some("gzip" | "x-gzip") {
    body = gzip.decompress(response.body, max_output: max_list_bytes)
    return web.Response { status: response.status, body }.parse_json<FreeList>().periods()
  }

  response.parse_json<FreeList>().periods()
}

// What one try at reading a list came to.
type ReadTry =
  | listed(List<Period>)
  | malformed(reason: Text)  // A whole body came, which isn't a list. Another try wouldn't help.
  | stopped                  // The deadline passed while the body was being decoded.
  | no_body                  // There was no 2xx with a usable body. The call's ending says why.

// The client passes on a long body cut short, and a gzipped one still packed, so it never sees
// their faults. Such a try counts as the :too_large or :truncated that the client would have given.
// That way it asks again for damaged gzip but not for a list that's too large, and words the
// reason.
fn judge_read(take sent: web.SendResult, decode_by: Deadline) -> (ReadTry, web.SendResult) {
  :response(response) = sent else return (:no_body, with_error_made_whole(sent))
  if not response.ok() { return (:no_body, sent) }
  if response.truncated { return (:no_body, :too_large(response.status, :body)) }

  periods = stopping.compute_until_limit(decode_by, () => decode(response)) catch e {
    return match e {
      Stopped(_) => (:stopped, sent)
      gzip.Error(:too_big) => (:no_body, :too_large(response.status, :decompressed))
      gzip.Error(_) => (:no_body, :truncated(response.status, :bad_gzip))
      error.Error(fault) => (:malformed(fault.operator_message()), sent)
    }
  }

  (:listed(periods), sent)
}

// Says why a read that ended like this got no body to decode.
fn why_no_body(take ending: web.SendResult, request: web.Request) -> Text {
  _ = ending.require_success(request) catch e { return e.operator_message() }

  // Nothing should reach this. `judge_read` decodes every 2xx or gives it a fault, and the client's
  // only other success is a 409 for an idempotency key that was used before, which no read sends.
  "the response has no list"
}

// ## Holding, confirming and releasing

data HoldRequest is Json { start: Moment, end: Moment, address: Text, task: Text }

// What one try of a hold, a confirmation or a release came to.
data WriteTry {
  status: u16?,
  was_refused_or_unsent: Bool,
  broke_off: Bool,  // Its response began, but didn't come whole.
}

fn judge_write(take sent: web.SendResult) -> (WriteTry, web.SendResult) {
  status = sent.status()
  broke_off = sent is :truncated(_, _) or (sent is :response(reply) and reply.truncated)
  whole = with_error_made_whole(sent)
  (WriteTry { status, was_refused_or_unsent: is_refused_or_unsent(whole), broke_off }, whole)
}

// The client also takes a 503 with Retry-After as a refusal, but a calendar only promises that of a
// 4xx.
fn is_refused_or_unsent(sent: web.SendResult) -> Bool {
  if sent is :response(reply) and (reply.maybe_duplicate or reply.already_done) { return false }
  sent.shows_not_done() and sent.status() is none | some(400..=499)
}

// What all the tries of a hold, a confirmation or a release came to.
type Write = Call<WriteTry>

fn Servers.write(self, technician: Str, path: Url, request: web.Request) -> Write {
  @call(technician, path, web.Request { ..request, effect: :repeatable }, judge_write)
}

fn last_status(write: Write) -> u16? { write.tries.last()?.status }

// The status is the whole answer, even if a body after it broke off. A 202 only says that the
// server will get to it, which isn't enough.
fn is_done(write: Write) -> Bool { last_status(write) is some(200 | 201 | 204) }

fn may_have_had_effect(write: Write) -> Bool {
  write.tries.any(tried => not tried.was_refused_or_unsent)
    or (write.tries.last() is some(tried) and tried.broke_off)
}

fn why_not_done(write: Write) -> Text {
  status = last_status(write) else return write.ending.describe()
  "the calendar answered {status}"
}

// ## The port's operations

// Whether a call goes to this technician's own server and no further, within its client's timeout.
spec fn Servers.is_call_to(self, technician: Str, client: web.Client, call: web.Request) -> Bool {
  @clients.get(technician) == client and call.max_redirects == 0 and call.timeout is none
}

// Whether a server answered some try of the call with one of README.md's three statuses.
spec fn was_acknowledged() -> Bool {
  any web.Http.send(_, _, _) returned :ok(sent) { sent.status() is some(200 | 201 | 204) }
}

spec fn was_last_answered(status: u16) -> Bool {
  last web.Client.send returned sent and sent.status() == some(status)
}

// Each operation sends just the one kind of request that its claims describe.
pub Servers is Calendars {
  fn free_periods(
    self,
    technician: Str,
    window: Period,
    decode_by: Deadline,
  ) -> Calendars.free_periods {
    claim never uses network except [web.Client.send]

    // The periods are those in a response of the technician's own server, with just the empty ones
    // left out.
    claim before web.Client.send(client, _, call) {
      @is_call_to(technician, client, call) and call.method == "GET"
    }

    claim if result is :listed(periods) {
      any web.Response.parse_json<FreeList>(_) returned list {
        are_all_but_empty(periods, list.free)
      }
    }

    path: Url = "/free?start={window.start}&end={window.end}"
    request = web.Request {
      headers: [("accept", "application/json"), ("accept-encoding", "gzip")],
      max_body: max_list_bytes,
      allow_close_delimited: true,
    }

    var read = @call(technician, path, request, sent => judge_read(sent, decode_by))
    match read.tries.pop() else :no_body {
      :listed(periods) => :listed(periods)
      :malformed(reason) => :failed(reason)
      :stopped => :canceled
      :no_body if read.ending is :canceled(_) => :canceled
      :no_body => :failed(why_no_body(read.ending, request))
    }
  }

  fn hold(self, id: HoldId, slot: Slot, address: Str) -> Calendars.hold {
    claim never uses network except [web.Client.send]

    // The technician's own server is told this slot's times, address and task.
    claim before web.Client.send(client, path, call) {
      told = HoldRequest { start: slot.start, end: slot.end(), address, task: slot.job.task }
      @is_call_to(id.technician, client, call)
        and (call.method, path) == ("PUT", hold_path(id))
        and call.body is :json(body)
        and json.spells(body, told)
    }

    claim if result is :granted { was_acknowledged() }

    // A hold is never written off if some try of it may have been granted.
    claim if calendars.rules_out_a_hold(result) {
      every web.Http.send(_, _, _) returned answer { web.outcome_of(answer).denies_effect() }
    }

    // A slot counts as taken just if the calendar said so in answer to the last try.
    claim calendars.says_taken(result) == was_last_answered(409)

    body =
      json.encode(HoldRequest { start: slot.start, end: slot.end(), address, task: slot.job.task })
    write = @write(id.technician, hold_path(id), web.Request { method: "PUT", body: :json(body) })
    if is_done(write) { return :granted }
    :failed(HoldFailure {
      reason: why_not_done(write),
      is_taken: last_status(write) is some(409),
      may_be_held: may_have_had_effect(write),
    })
  }

  fn confirm(self, id: HoldId) -> Calendars.confirm {
    claim never uses network except [web.Client.send]
    claim before web.Client.send(client, path, call) {
      @is_call_to(id.technician, client, call) and (call.method, path) == ("POST", confirm_path(id))
    }

    claim if result is :confirmed { was_acknowledged() }

    write = @write(id.technician, confirm_path(id), web.Request { method: "POST" })
    if is_done(write) { :confirmed } else { :failed(why_not_done(write)) }
  }

  // A 404 isn't a release: a server that doesn't know the id could still grant a late request for
  // it.
  fn release(self, id: HoldId) -> Calendars.release {
    claim never uses network except [web.Client.send]
    claim web.Client.send called
    claim before web.Client.send(client, path, call) {
      @is_call_to(id.technician, client, call) and (call.method, path) == ("DELETE", hold_path(id))
    }

    claim if result is :released { was_acknowledged() }

    write = @write(id.technician, hold_path(id), web.Request { method: "DELETE" })
    if is_done(write) { :released } else { :failed(why_not_done(write)) }
  }
}
