// Books a visit through the real HTTP client, against scripted servers on a simulated network.
import client
import fake_net
import test_peers { with_peers }
import ./booking { Outcome }
import ./deadline { no_deadline }
import ./samples { at, job, period }

const ann = 81
const bob = 82

fn two_servers() -> Servers {
  sites: Map<Text, web.Site> =
    Map.of_pairs([("ann", web.site("http://ann:81")), ("bob", web.site("http://bob:82/cal"))])
  Servers(sites, 5s)
}

with fake_net, Http = client.new_pool(quiet: true), Calendars = two_servers()

// With `raw`, the server sends just that text, and closes the connection 20 ms later.
type Reply = status(Int) | body(Text) | raw(Text) | silence | hang_up

// A whole response, which doesn't say that its connection is about to be closed.
fn unannounced(status: Int) -> Reply { :raw("HTTP/1.1 {status} X\r\ncontent-length: 0\r\n\r\n") }

// `lines` has the method and path of each request, in the order that they arrived.
data Run<R> { result: R, lines: List<Text>, requests: List<Text> }

// Runs `work` while the servers on `ports` answer each request as `script` says for its line.
fn run<R: Owned>(ports: [Int], script: fn(Str) -> Reply, work: concurrent fn() -> R) -> Run<R> {
  var lines = List<Text>(), requests = List<Text>(), used = Set<Text>()
  outcome = with_peers(
    10m,
    ports.map(port => test_peers.Server { port }),
    [],
    (event, received) => {
      request = test_peers.read_http_message(edit received) else return []
      if not used.add(event.peer) { return [] }  // A server reads one request from each connection.
      line = request.cut_text(" HTTP/1.1").0
      lines.push(line)
      requests.push(request)
      match script(line) {
        :status(status) => test_peers.response_steps(10, status, "")
        :body(body) => test_peers.response_steps(10, 200, body)
        :raw(text) => [test_peers.send(10, text), test_peers.Step { after_ms: 20, action: :close }]
        :silence => []
        :hang_up => [test_peers.Step { action: :reset }]
      }
    },
    work,
  )

  Run { result: take outcome.result else panic("the work didn't end"), lines, requests }
}

fn book_both() -> Outcome {
  slots = [Slot { job: job("ann", 60), start: at(0) }, Slot { job: job("bob", 30), start: at(75) }]
  booking.book("b", "1 Quay Street", slots)
}

// Books with servers that agree to everything but one request.
fn book_with(failing: Str, reply: Reply) -> Run<Outcome> {
  run([ann, bob], line => if line == failing { reply } else { :status(200) }, book_both)
}

const both_releases: List<Text> = ["DELETE /cal/holds/b-2", "DELETE /holds/b-1"]

fn releases(lines: [Text]) -> List<Text> {
  lines.filter(line => line.starts_with("DELETE")).sorted()
}

test "servers that grant get their holds, and then their confirmations" {
  done = run([ann, bob], _ => :status(201), book_both)
  expect done.result == :booked
  expect done.lines == [
    "PUT /holds/b-1",
    "PUT /cal/holds/b-2",
    "POST /holds/b-1/confirm",
    "POST /cal/holds/b-2/confirm",
  ]
  expect done.requests[1].ends_with(
    `{"start":"2030-05-06T09:15:00.000Z","end":"2030-05-06T09:45:00.000Z",`
      + `"address":"1 Quay Street","task":"Repair"}`
  )
  expect before Calendars.confirm(_) {
    Calendars.hold.calls.size == 2
      and every Calendars.hold(_, _, _) returned answer { answer is :granted }
  }
}

test "a hold that's refused, broken off or never answered is released" {
  reply: Reply = each(:status(409), :status(202), :status(302), :status(500), :silence, :hang_up)
  done = book_with("PUT /cal/holds/b-2", reply)
  expect done.result is :failed(failure, [], _)
    and failure.call is :hold(_)
    and failure.technician == "bob"
  expect releases(done.lines) == both_releases
  expect Calendars.confirm never called
  expect before Calendars.release(_) {
    any Calendars.hold(_, _, _) returned answer { answer is not :granted }
  }
}

test "a confirmation that's refused, broken off or never answered releases both holds" {
  reply: Reply = each(:status(410), :status(202), :status(500), :silence, :hang_up)
  done = book_with("POST /cal/holds/b-2/confirm", reply)
  expect done.result is :failed(failure, [], _) and failure.call is :confirm(_)
  expect releases(done.lines) == both_releases
  expect before Calendars.release(_) { last Calendars.confirm returned :failed(_) }
}

test "a call whose reply is lost is sent again for the same hold" {
  var seen = Set<Text>()
  done = run([ann, bob], line => if seen.add(line) { :silence } else { :status(200) }, book_both)
  expect done.result == :booked and done.lines.size == 8 and seen.size == 4
}

test "a hold is left only if some try of it may have been granted" {
  first_reply: Reply = each(:status(409), :silence, :status(500), :status(202))
  var replies: List<Reply> = [:status(409), first_reply]
  release_reply: Reply = each(:status(404), :status(503), :silence)
  done = run([ann, bob], line => {
    if line.starts_with("PUT") { replies.pop() else panic("a 409 is final") } else { release_reply }
  }, book_both)

  expect done.lines.has("DELETE /holds/b-1")
  expect done.result is :failed(_, leftovers, _)
    and leftovers.is_empty() == (first_reply == :status(409))
}

test "a 409 from a server that closes its connections unannounced is a taken slot" {
  done = run(
    [ann, bob],
    line => unannounced(if line.starts_with("PUT") { 409 } else { 200 }),
    () => {
      _ = Calendars.free_periods("ann", period(0, 240), no_deadline)
      book_both()
    },
  )

  expect done.result is :failed(failure, [], _) and failure.is_taken()
}

test "a server that's down was never asked, so it can't be holding anything" {
  done = run([ann], _ => :status(200), book_both)
  expect done.result is :failed(failure, [], _) and failure.technician == "bob"
  expect done.lines == ["PUT /holds/b-1", "DELETE /holds/b-1"]
}

test "a silent server doesn't hold up another's release" {
  done = run([ann, bob], line => {
    if line.starts_with("PUT") or line.contains("/cal/") { :status(200) } else { :silence }
  }, book_both)

  expect done.result is :failed(_, [leftover], _) and leftover.id.technician == "ann"
  expect done.lines.last_items(2) == ["DELETE /holds/b-1", "DELETE /holds/b-1"]
}

test "releases go out 32 at a time" {
  count = each(32, 33)
  slots = List.filled_by(count, i => Slot { job: job("ann", 1), start: at(i) })
  done = run(
    [ann],
    line => {
      if line.starts_with("PUT") {
        :status(200)
      } else if line.starts_with("POST") {
        :status(410)
      } else {
        :silence
      }
    },
    () => booking.book("b", "1 Quay Street", slots),
  )

  // No release is answered, so a 33rd has to wait until another has used up its tries.
  sent = done.lines.filter(line => line.starts_with("DELETE"))
  expect Set.of(sent[..64]).size == 32 and Set.of(sent).size == count
}

fn ask_free(reply: Reply) -> Run<Calendars.free_periods> {
  run([ann], _ => reply, () => Calendars.free_periods("ann", period(0, 240), no_deadline))
}

test "free periods are asked for within the window" {
  done =
    ask_free(:body(`{"free":[{"start":"2030-05-06T11:00:00+02:00","end":"2030-05-06T10:00:00Z"}]}`))
  expect done.result == :listed([period(60, 120)])
  expect done.lines
    == ["GET /free?start=2030-05-06T08%3A00%3A00.000Z&end=2030-05-06T12%3A00%3A00.000Z"]
}

test "a bad list of free periods isn't taken for an empty one" {
  backward = `{"free":[{"start":"2030-05-06T10:00:00Z","end":"2030-05-06T09:00:00Z"}]}`
  reply: Reply = each(:status(404), :body("<html>"), :body(`{}`), :body(backward), :silence)
  expect ask_free(reply).result is :failed(_)
}

// ## Every call has its own tries

type Operation = read_free | hold | confirm | release

// Makes a call whose line is different for each `number`, and returns whether it succeeded.
fn Operation.succeeds(self, number: Int) -> Bool {
  id = HoldId { technician: "ann", name: "b-{number}" }
  slot = Slot { job: job("ann", 60), start: at(0) }
  match self {
    :read_free => Calendars.free_periods("ann", period(-number, 240), no_deadline) is :listed(_)
    :hold => Calendars.hold(id, slot, "1 Quay Street") is :granted
    :confirm => Calendars.confirm(id) is :confirmed
    :release => Calendars.release(id) is :released
  }
}

test "every call gets its three tries, however many earlier calls needed theirs" {
  operation = each(Operation.all)
  setback: Reply = each(:status(408), :status(429), :status(500), :status(503), :silence, :hang_up)
  var tries = Map<Text, Int>()
  done = run(
    [ann],
    line => {
      tries.increment(line)
      if tries[line] < 3 { setback } else { :body(`{"free":[]}`) }
    },
    () => List.filled_by(40, number => operation.succeeds(number)),
  )

  expect done.result.all(has_succeeded => has_succeeded)
  expect tries.all((_, count) => count == 3)
}

test "no try is lost on a connection that an earlier call left, and its server is closing" {
  earlier = each(Operation.all)
  later = each(Operation.all)
  var replies: List<Reply> = [:body(`{"free":[]}`), :status(429), :status(429), unannounced(200)]
  done = run(
    [ann],
    _ => replies.pop() else panic("there are no more tries"),
    () => {
      _ = earlier.succeeds(1)
      later.succeeds(2)
    },
  )

  expect done.result and replies.is_empty()
}

// ## Every way that a call's tries can go

type Cut = whole | in_body | in_headers
type Try = unanswered(Reply) | answered(status: Int, Cut)

fn each_try() -> Try {
  if each(true, false) { return :unanswered(each(:silence, :hang_up)) }
  :answered(each(200, 403, 409, 429, 503), each(Cut.all))
}

fn Try.reply(self) -> Reply {
  match self {
    :unanswered(reply) => reply
    :answered(status, :whole) => :status(status)
    :answered(status, :in_body) => :raw("HTTP/1.1 {status} X\r\ncontent-length: 9\r\n\r\nab")
    :answered(status, :in_headers) => :raw("HTTP/1.1 {status} X\r\n")
  }
}

fn Try.may_pass(self) -> Bool { self is :unanswered(_) | :answered(429 | 503, _) }

// Returns the tries that a server gets if each one that may pass is followed by another, up to
// three.
fn each_script() -> List<Try> {
  var tries: List<Try> = [each_try()]
  while tries.size < 3 and tries[tries.size - 1].may_pass() { tries.push(each_try()) }
  tries
}

// Books one slot of Ann's. Requests with this method go as `tries` say, and those with `refused`
// get a 410.
fn book_one(method: Str, tries: [Try], refused: Str) -> Outcome {
  var replies = tries.reversed().map(one => one.reply())
  done = run(
    [ann],
    line => {
      if line.starts_with(method) { return replies.pop() else panic("there are no more tries") }
      :status(if line.starts_with(refused) { 410 } else { 200 })
    },
    () => booking.book("b", "1 Quay Street", [Slot { job: job("ann", 60), start: at(0) }]),
  )

  expect replies.is_empty()
  done.result
}

fn expect_last_status(reason: Str, tries: [Try]) {
  if tries.last() is some(:answered(status, _)) {
    expect reason == "the calendar answered {status}"
  } else {
    expect not reason.contains("the calendar answered")
  }
}

test "a hold goes by its last try's status, and may be held unless every try was refused" {
  tries = each_script()
  last = tries[tries.size - 1]
  :failed(failure, leftovers, _) = book_one("PUT", tries, refused: "DELETE") else {
    expect last is :answered(200, _)
    return
  }

  :hold(hold) = failure.call else panic("the confirmation is granted")
  expect_last_status(hold.reason, tries)
  expect last is not :answered(200, _) and failure.is_taken() == (last is :answered(409, _))
  expect leftovers.is_empty()
    == (tries.all(one => one is :answered(400..=499, _)) and last is :answered(_, :whole))
}

test "a confirmation or a release goes by its last try's status" {
  tries = each_script()
  failed_for: Text? = if each(true, false) {
    if book_one("POST", tries, refused: "none") is :failed(failure, _, _) {
      :confirm(reason) = failure.call else panic("the hold is granted")
      reason
    } else {
      none
    }
  } else {
    if book_one("DELETE", tries, refused: "POST") is :failed(_, [left], _) {
      left.reason
    } else {
      none
    }
  }

  expect (failed_for is none) == (tries.last() is some(:answered(200, _)))
  if failed_for is some(said) { expect_last_status(said, tries) }
}

// ## Every status that a server can send

const bobs_hold = HoldId { technician: "bob", name: "b-2" }

// A server that answers all three tries of a call alike.
fn always_answering(status: Int, headers: [(Str, Str)] = []) -> web.FakeHttp {
  web.FakeHttp { replies: List.filled(3, web.reply(u16(status), "", headers)) }
}

fn hold_at(edit server: web.FakeHttp) -> Calendars.hold {
  slot = Slot { job: job("bob", 30), start: at(0) }
  with Http = edit server { two_servers().hold(bobs_hold, slot, "1 Quay Street") }
}

fn has_failed(answer: Calendars.hold, is_taken: Bool, may_be_held: Bool) -> Bool {
  answer is :failed(failure) and (failure.is_taken, failure.may_be_held) == (is_taken, may_be_held)
}

test "only a 4xx shows that a hold wasn't granted, even if the server says to try again later" {
  retry_after: Str? = each(none, "1", "3600")
  for status in 200..600 {
    var server = if retry_after is some(seconds) {
      always_answering(status, [("retry-after", seconds)])
    } else {
      always_answering(status)
    }

    answer = hold_at(edit server)
    match status {
      200 | 201 | 204 => expect answer is :granted
      // These say that the request was cut off.
      408 | 499 => expect has_failed(answer, is_taken: false, may_be_held: true)
      409 => expect has_failed(answer, is_taken: true, may_be_held: false)
      400..=499 => expect has_failed(answer, is_taken: false, may_be_held: false)
      else => expect has_failed(answer, is_taken: false, may_be_held: true)
    }
  }
}

test "a refusal doesn't clear an earlier try that was put off with a 503" {
  var server = web.FakeHttp {
    replies: [web.reply(503, "", [("retry-after", "1")]), web.reply(409)],
  }

  expect has_failed(hold_at(edit server), is_taken: true, may_be_held: true)
  expect server.sent.size == 2
}

test "a slot is taken if a 409 follows a try that was certainly refused too" {
  var server = web.FakeHttp { replies: [web.reply(429), web.reply(409)] }
  expect has_failed(hold_at(edit server), is_taken: true, may_be_held: false)
}

test "only a 200, 201 or 204 confirms or releases a hold" {
  for status in 200..600 {
    var confirming = always_answering(status), releasing = always_answering(status)
    confirmation = with Http = edit confirming { two_servers().confirm(bobs_hold) }
    release = with Http = edit releasing { two_servers().release(bobs_hold) }
    expect (confirmation is :confirmed) == (status is 200 | 201 | 204)
    expect (release is :released) == (status is 200 | 201 | 204)
  }
}

test "a call is tried three times if its status may pass, and otherwise once" {
  for status in 200..600 {
    var server = always_answering(status)
    with Http = edit server {
      _ = two_servers().free_periods("bob", period(0, 240), no_deadline)
    }

    expect server.sent.size == if status is 408 | 429 | 500 | 502 | 503 | 504 { 3 } else { 1 }
  }
}

test "a list of free periods may be 16 MiB, and a longer one isn't read in part" {
  list = `{"free":[{"start":"2030-05-06T09:00:00Z","end":"2030-05-06T10:00:00Z"}]}`
  extra_bytes = each(0, 1)
  body = list + " ".repeat((16 << 20) - list.size + extra_bytes)
  var server = web.FakeHttp { replies: [web.reply(200, body)] }
  answer = with Http = edit server {
    two_servers().free_periods("bob", period(0, 240), no_deadline)
  }

  if extra_bytes == 0 {
    expect answer == :listed([period(60, 120)])
  } else {
    expect answer is :failed(_)
  }
}

// Returns what's read of a list that's sent like this, and how many tries that took.
fn read_encoded(encoding: Str, body: [u8]) -> (Calendars.free_periods, Int) {
  headers = web.Headers.of([("content-encoding", encoding)])
  reply: web.SendResult = :response(web.Response { status: 200, headers, body: copy body })
  var server = web.FakeHttp { replies: List.filled(3, reply) }
  answer = with Http = edit server {
    two_servers().free_periods("bob", period(0, 240), no_deadline)
  }

  (answer, server.sent.size)
}

test "a gzipped list may be 16 MiB once it's unpacked, and a damaged one is asked for again" {
  list = `{"free":[{"start":"2030-05-06T09:00:00Z","end":"2030-05-06T10:00:00Z"}]}`
  packed = gzip.compress(list)
  for encoding in ["gzip", "GZIP", "x-gzip"] {
    expect read_encoded(encoding, packed) == (:listed([period(60, 120)]), 1)
  }

  expect read_encoded("gzip", packed[..packed.size - 1]) is (:failed(_), 3)
  expect read_encoded("gzip", list) is (:failed(_), 3)
  expect read_encoded("gzip", gzip.compress("<html>")) is (:failed(_), 1)
  expect read_encoded("gzip", gzip.compress(list.pad_end(16 << 20))) is (:listed([_]), 1)
  expect read_encoded("gzip", gzip.compress(list.pad_end((16 << 20) + 1))) is (:failed(_), 1)
}

test "a list is asked for again if its response breaks off, unless that's a refusal" {
  status = each(200, 404, 429, 503)
  done = ask_free(Try.answered(status, :in_body).reply())
  expect done.result is :failed(_) and done.lines.size == if status == 404 { 1 } else { 3 }
}

test "a list that can't be used is reported with its own fault" {
  too_long = " ".repeat((16 << 20) + 1)
  expect read_encoded("gzip", "not gzip").0 is :failed(reason) and reason.contains("is damaged")
  expect read_encoded("gzip", gzip.compress(too_long)).0 is :failed(reason)
    and reason.ends_with("is over max_body once it's decompressed")
  expect read_encoded("identity", "<html>").0 is :failed(reason)
    and reason.starts_with("the response isn't the expected JSON")
  expect ask_free(:body(too_long)).result is :failed(reason)
    and reason.ends_with("is over the call's max_body")
}
