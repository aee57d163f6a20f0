// The fake calendar servers.
import json
import server/scenarios { FakeResponse, PeerRequest, Peers }
import ../samples { at }
import ../visit { Period }

pub data Entry {
  technician: Text,
  period: Period,
  address: Text,
  task: Text,
  is_confirmed: Bool = false,
}

// Servers that keep to README.md's protocol. Ann and Cy are free from 08:00 and Bob from 10:00,
// until 16:00.
pub shared type Diaries {
  pub entries: Map<Text, Entry> = Map(),
  pub released: Set<Text> = Set(),
  pub jobs_per_visit: Size = 2,
  pub is_confirming: Bool = true,
  pub is_releasing: Bool = true,
  // A rival gets in just ahead of this many of the holds that Bob is asked for.
  pub thefts: Size = 0,
  // The next holds and confirmations get these statuses, and have no effect.
  pub next_statuses: List<Int> = [],
  pub throttle: Throttle = :open,
}

// Which requests get a 429, with no Retry-After.
pub type Throttle = open | first_tries(seen: Set<Text>) | one_each_half_second(next: Moment)

fn Throttle.refuses(edit self, request: PeerRequest) -> Bool {
  match edit self {
    :open => false
    :first_tries(seen) => request.route[0] != "GET" and seen.add(request.route.join("/"))
    :one_each_half_second(next) => {
      if request.at < next { return true }
      next = request.at + 500ms
      false
    }
  }
}

pub Diaries is Peers {
  fn respond(edit self, request: PeerRequest) -> FakeResponse {
    if @throttle.refuses(request) { return FakeResponse { status: 429 } }
    match request.route {
      ["GET", "free"] => FakeResponse { body: "\{\"free\":{json.encode(@free(request.peer))}\}" }
      ["PUT" | "POST", ..] if not @next_statuses.is_empty() => FakeResponse {
        status: @next_statuses.remove(0),
      }
      ["PUT", "holds", id] => FakeResponse { status: @hold(id, request) }
      ["POST", "holds", _, "confirm"] if not @is_confirming => FakeResponse { status: 410 }
      ["POST", "holds", id, "confirm"] => FakeResponse { status: @confirm(id) }
      ["DELETE", "holds", _] if not @is_releasing => FakeResponse { status: 403 }
      ["DELETE", "holds", id] => {
        @entries.swap_remove(id)
        @released.add(id)
        FakeResponse { status: 204 }
      }
      else => FakeResponse { status: 404 }
    }
  }
}

fn Diaries.is_taken(self, technician: Str, wanted: Period) -> Bool {
  @entries.any(
    (_, entry) => entry.technician == technician
      and entry.period.start < wanted.end
      and wanted.start < entry.period.end
  )
}

fn Diaries.free(self, technician: Str) -> List<Period> {
  quarters = List.filled_by(32, i => samples.period(15 * i, 15 * i + 15))
  opens = at(if technician == "bob" { 120 } else { 0 })
  quarters.filter(quarter => quarter.start >= opens and not @is_taken(technician, quarter))
}

fn Diaries.hold(edit self, id: Str, request: PeerRequest) -> Int {
  if @released.has(id) { return 410 }
  if @entries.has(id) { return 200 }
  period = json.try_decode<Period>(request.body) else return 400
  if request.peer == "bob" and @thefts > 0 {
    @entries["rival-{@thefts}"] = Entry { technician: "bob", period, address: "", task: "" }
    @thefts -= 1
  }

  if @is_taken(request.peer, period) { return 409 }
  @entries[id] = Entry {
    technician: request.peer,
    period,
    address: request.text_at("address"),
    task: request.text_at("task"),
  }

  201
}

fn Diaries.confirm(edit self, id: Str) -> Int {
  // No confirmation ever comes before all of its booking's holds were granted.
  booking_id = id.cut_last('-').0
  names = List.filled_by(@jobs_per_visit, i => "{booking_id}-{i + 1}")
  expect names.all(name => @entries.has(name) or @released.has(name))

  edit entry = @entries.get(id) else return 410
  entry.is_confirmed = true
  204
}
