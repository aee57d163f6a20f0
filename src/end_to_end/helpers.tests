// The tests in this folder run the real main against fake calendar servers, on a simulated network
// and clock. Each file has one subject, and what they share is here.
import json
import server/scenarios { CommandResult, Peers, move_clock, peer_address, run_command, write_file }
import ../main
import ../samples { at }
import ../visit { Period, Visit }
import ./diaries { Diaries }

with scenarios
with Peers = Diaries {}

// ## The files and the clock

pub const heater_visit: Str = `
  {
    "address": "1 Quay Street",
    "window": {"start": "2030-05-06T08:00:00Z", "end": "2030-05-06T13:00:00Z"},
    "jobs": [
      {"technician": "ann", "task": "Make the panel safe", "minutes": 60},
      {"technician": "bob", "task": "Replace the heater", "minutes": 90,
        "min_gap_minutes": 15, "max_gap_minutes": 30}
    ]
  }
  `

pub const crew: List<Text> = ["ann", "bob", "cy"]

fn calendars_file(urls: [(Text, Text)]) -> Text {
  "\{\"calendars\": {json.encode(Map.of_pairs(urls))}\}"
}

// Runs `scene` with the heater visit in visit.json, and the whole crew in calendars.json.
pub fn with_calendars(scene: fn()) {
  calendars = calendars_file(crew.map(name => (copy name, "{peer_address(name)}")))
  files: [(Str, [u8])] = [("calendars.json", calendars), ("visit.json", heater_visit)]
  scenarios.run(main.main, autostart: false, files: files, scene)
}

pub fn write_calendars(urls: [(Text, Text)]) { write_file("calendars.json", calendars_file(urls)) }

pub fn write_visit(jobs: [visit.Job], window: Period = samples.period(0, 480)) {
  Peers.jobs_per_visit = jobs.size
  write_file("visit.json", json.encode(Visit { address: "1 Quay Street", window, jobs }))
}

pub fn set_clock(to: Moment) { move_clock(to - Clock.now()) }

// ## Commands

pub const book: Str = "--calendars calendars.json book visit.json"
pub const book_from_input: Str = "--calendars calendars.json book -"
pub const some_booking: Str = "0b8f6c1e-5a52-4c3b-9d57-6f2a41c7e9d0"
pub const some_hold: Text = "{some_booking}-12"

pub fn release_command(technician: Str, hold: Str, options: Str = "") -> CommandResult {
  run_command("{options} --calendars calendars.json release {technician} {hold}")
}

// ## What a run printed, and what it left

pub const bobs_was_taken: Str = "book-visit: the slot for bob was taken by someone else"

// Returns the word that follows `words` in what a run printed.
pub fn word_after(words: Str, printed: Str) -> Text? {
  rest = try printed.cut_text(words).1
  (try rest.words().first()).trim_suffix(":")
}

// The id of each attempt that came as far as holding.
pub fn booking_ids(printed: Str) -> List<Text> {
  printed.lines().filter_map(line => word_after("holding slots for booking ", line))
}

pub fn only_booking_id(printed: Str) -> Text {
  [id] = booking_ids(printed) else panic("there's one attempt")
  id
}

// Who has each slot that's held for the visit, and the minute that it starts.
pub fn held_slots() -> List<(Text, Int)> {
  entries = Peers.entries.values().filter(entry => entry.address != "")
  entries.map(entry => (copy entry.technician, (entry.period.start - at(0)).seconds() / 60))
}

// Checks that what a run told its dispatcher is true of the servers.
pub fn expect_truthful(run: CommandResult) {
  ids = booking_ids(run.stderr)
  id = ids.last() else {
    expect run.exit_code != 0
    return
  }

  // Only the last attempt can have left anything.
  expect not Peers.entries.any((name, _) => ids[..ids.size - 1].has(name.cut_last('-').0))

  held = Peers.entries.keys().filter(name => name.starts_with(id))
  match run.exit_code {
    // 4 says that the visit is booked although standard output failed.
    0 | 4 => expect held.size == 2 and held.all(name => Peers.entries[name].is_confirmed)
    1 => expect held.is_empty()
    3 => expect held.all(name => run.stderr.contains("may still have the hold {name}"))
    else => {
      // It was killed, so the dispatcher releases the holds by the id that it printed.
      expect run.exit_code == 137
      expect release_command("ann", "{id}-1").exit_code == 0
      expect release_command("bob", "{id}-2").exit_code == 0
      expect not Peers.entries.any((name, _) => name.starts_with(id))
    }
  }
}
