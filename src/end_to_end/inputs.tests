// Files and options that are refused, and what is said of them.
import server/scenarios { CommandResult, Peers, checkpoint, peer_address, run_command, write_file }
import ../samples { job }
import ./diaries { Diaries }
import ./helpers {
  book, book_from_input, heater_visit, held_slots, release_command, some_hold, with_calendars,
  write_calendars, write_visit,
}

with scenarios
with Peers = Diaries {}

// ## Files and options

test "a missing file or a bad option is refused" {
  with_calendars(() => {
    expect run_command("--calendars calendars.json book nowhere.json").exit_code == 2
    expect run_command("--calendars nowhere.json book visit.json").exit_code == 2
    expect run_command("--timeout 0s {book}").exit_code == 2
  })
}

// The heater visit, with this for the first job's technicians.
fn listing(technicians: Str) -> Text {
  heater_visit.replace(`"technician": "ann"`, "\"technicians\": {technicians}")
}

test "bad input is refused before any call" {
  with_calendars(() => {
    (file, text, message) = each(
      ("visit.json", "\{", "visit.json"),
      ("visit.json", heater_visit.replace("bob", "eve")[..], "there's no calendar for eve"),
      (
        "visit.json",
        heater_visit.replace("2030-05-06T13:00:00Z", "9999-12-31T23:59:59-05:00")[..],
        "must end in the years 0 to 9999",
      ),
      (
        "visit.json",
        heater_visit.replace("T13:", "T08:")[..],
        `"window": must end after it starts`,
      ),
      ("calendars.json", `{"calendars": {"ann": "ftp://x"}}`, "for ann isn't an http or https URL"),
      ("visit.json", listing(`["ann", "zelda"]`)[..], "there's no calendar for zelda"),
      ("visit.json", listing(`["ann", "cy", "ann"]`)[..], "twice"),
      ("visit.json", listing("[]")[..], "technicians"),
      ("visit.json", listing(`["cy"], "technician": "ann"`)[..], "technician or technicians"),
      ("calendars.json", `{"calendar": {}}`, "calendars.json"),
      ("calendars.json", `{"calendars": {}, "calenders": {"cy": "http://x"}}`, "calenders"),
      ("calendars.json", `{"calendars": {}, "timeout": 5}`, "column 19 isn't allowed"),
      ("visit.json", heater_visit.replace(`"jobs"`, `"notes": "", "jobs"`)[..], "isn't allowed"),
    )
    write_file(file, text)
    since = checkpoint()
    run = run_command(book)
    expect run.exit_code == 2 and run.stderr.contains(message)
    expect since.outgoing_calls("GET").is_empty()
  })
}

test "a gap that makes no sense is refused, from a file or from standard input" {
  with_calendars(() => {
    (wrong, message) = each(
      (
        heater_visit.replace(": 60", `: 60, "max_gap_minutes": 0`),
        "the first job can't have a gap",
      ),
      (heater_visit.replace(": 15", ": 31"), "max_gap_minutes is less than min_gap_minutes"),
    )
    write_file("visit.json", wrong)
    run = run_command(each(book, book_from_input), input: wrong)
    expect run.exit_code == 2 and run.stdout == "" and run.stderr.contains(message)
  })
}

// ## Calendar URLs

// Returns what a booking and a release both say of this URL for Ann's calendar.
fn complaint_about(url: Str) -> Text {
  write_calendars([("ann", url)])
  run = run_command(book)
  expect run.exit_code == 2 and run.stdout == "" and release_command("ann", some_hold) == run
  run.stderr.trim_prefix("book-visit: calendars.json: the calendar for ann ").trim_end()
}

test "a URL with a password or a fragment is refused for that, and isn't printed" {
  with_calendars(() => {
    expect complaint_about("http://dispatch:secret@calendar.invalid/ann")
      == "is refused: a calendar's URL can't have a user name or a password"
    expect complaint_about("http://calendar.invalid/ann#today")
      == "is refused: a calendar's URL can't have a fragment"
    expect complaint_about("http://dispatch:secret@calendar.invalid/ann#today")
      == "is refused: a calendar's URL can't have a user name or a password, or a fragment"
  })
}

test "a URL with port 0 is refused as one that can't be called" {
  with_calendars(() => {
    expect complaint_about("http://calendar.invalid:0/ann")
      == "isn't an http or https URL that can be called: check its host, port, path and query"
  })
}

test "a refused URL gets just the reasons that are true of it, and none of it is printed" {
  scheme = each("http", "HTTPS", "ftp")
  user = each("", "@", "secret@", ":secret@", "a:my secret@é@")
  (place, is_callable) = each(
    ("secret.invalid", true),
    ("secret.invalid/a@b", true),
    ("secret.invalid?a@b", true),
    ("secret.invalid:0", false),
    ("secret.invalid/../ann", false),
  )
  fragment = each("", "#", "#secret@b")
  is_http = scheme != "ftp"
  if is_http and user == "" and is_callable and fragment == "" { return }  // It isn't refused.

  with_calendars(() => {
    said = complaint_about("{scheme}://{user}{place}{fragment}")
    expect (said == "isn't an http or https URL") == (not is_http)
    expect said.contains("a user name or a password") == (is_http and user != "")
    expect said.contains("fragment") == (is_http and fragment != "")
    expect not said.contains("secret")
  })
}

test "a ws URL is called as http, and if it's refused, that's for not being http" {
  with_calendars(() => {
    write_calendars([("ann", "{peer_address("ann")}".replace("http://", "ws://"))])
    expect release_command("ann", some_hold) == CommandResult {}

    wrong = each("ws://a:b@calendar.invalid", "wss://calendar.invalid#a", "ws://calendar.invalid:0")
    expect complaint_about(wrong) == "isn't an http or https URL"
  })
}

test "a wrong URL for one technician doesn't send another's calls astray" {
  with_calendars(() => {
    wrong: Text = each("", "\n", "{peer_address("bob")}\n{peer_address("cy")}")
    write_calendars([("bob", wrong), ("ann", "{peer_address("ann")}")])
    write_visit([job("ann", 60)])
    expect run_command(book).exit_code == 0 and held_slots() == [("ann", 0)]
    expect release_command("bob", some_hold).exit_code == 2
  })
}
