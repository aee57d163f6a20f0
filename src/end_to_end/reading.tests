// Reading the calendars' free time.
import json
import server/scenarios {
  Behavior, CommandResult, Peers, checkpoint, run_command, set_peer, set_peer_behavior,
}
import ../samples { at, job }
import ./diaries { Diaries }
import ./helpers { book, held_slots, with_calendars, word_after, write_visit }

with scenarios
with Peers = Diaries {}

// ## Empty free periods

// Books an hour of Ann's, whose calendar lists as free the times between these pairs of minutes.
fn book_an_hour(free: [(Int, Int)]) -> CommandResult {
  listed =
    free.map(((start, end)) => json.object().put("start", at(start)).put("end", at(end)).finish())
  set_peer_behavior("ann", Behavior { path: "/free", body: "\{\"free\": [{listed.join(",")}]\}" })
  write_visit([job("ann", 60)], samples.period(0, 300))
  run_command(book)
}

test "an empty free period doesn't keep a technician from being booked" {
  with_calendars(() => {
    expect book_an_hour([(0, 0), (60, 240)]).exit_code == 0
    expect Peers.entries.values().map(entry => entry.period) == [samples.period(60, 120)]
  })
}

test "a calendar with only empty free periods is busy, and one with a backward period is unreadable" {
  with_calendars(() => {
    busy = book_an_hour([(0, 0), (60, 60)])
    expect busy.exit_code == 1 and busy.stderr.contains("the jobs don't fit")

    backward = book_an_hour([(1, 0), (60, 240)])
    expect backward.exit_code == 1 and backward.stderr.contains("can't read the calendar for ann")
  })
}

type Quarter = Int where -2 <= it <= 22
type Quarters = Int where -1 <= it <= 6

// Each period that's drawn has a start and a length, and may be empty, backward or outside the
// window.
test "empty free periods never change the answer" (drawn: List<(Quarter, Quarters)>) {
  with_calendars(() => {
    free = drawn.map(((start, length)) => (15 * start, 15 * (start + length)))
    answers = [free, free.filter(((start, end)) => start != end)].map(listed => {
      Peers.entries.clear()
      run = book_an_hour(listed)
      expect run.stderr.contains("can't read") == listed.any(((start, end)) => end < start)
      (run.exit_code, Peers.entries.values())
    })

    expect answers[0] == answers[1]
  })
}

// ## Calendars that can't be read

test "a calendar that can't be read is named, and nothing is held" {
  with_calendars(() => {
    set_peer("bob", each(:down, :stall, :status(500)))
    run = run_command("{each("", "--notice 0s ")}{book}")
    expect run.exit_code == 1 and run.stderr.contains("can't read the calendar for bob")
    expect Peers.entries.is_empty()
  })
}

test "a calendar that can't be read is named, and the visit is booked among the rest" {
  with_calendars(() => {
    write_visit([job("ann,cy", 60), job("bob", 60)])
    set_peer("ann", each(:down, :stall, :status(500)))
    run = run_command(book)
    expect run.exit_code == 0 and held_slots() == [("cy", 0), ("bob", 120)]
    expect run.stderr.lines() is [warning, _]
      and warning.starts_with("book-visit: can't read the calendar for ann: ")
  })
}

test "if the rest can't do the visit, every unread calendar is named, and it isn't said not to fit" {
  with_calendars(() => {
    write_visit([job("ann,bob,cy", 60)], samples.period(0, 120))
    set_peer("ann", :status(404))
    set_peer("cy", each(:down, :stall))
    run = run_command(book)
    expect run.exit_code == 1 and run.stdout == "" and Peers.entries.is_empty()
    expect run.stderr.lines() is [first, second]
      and first.starts_with("book-visit: not booked: can't read the calendar for ann: ")
      and first.contains("404")
      and second.starts_with("book-visit: not booked: can't read the calendar for cy: ")
  })
}

test "if every calendar in a job's list is down, each is named, and none is read again" {
  with_calendars(() => {
    write_visit([job("ann,cy", 60)])
    for name in ["ann", "cy"] { set_peer(name, :down) }
    run = run_command(book)
    expect run.exit_code == 1 and run.stdout == ""
    expect run.stderr.lines().map(line => word_after("can't read the calendar for ", line))
      == [some("ann"), some("cy")]
  })
}

test "a redirect isn't followed to another list of free periods" {
  with_calendars(() => {
    headers: List<(Text, Text)> = [("location", "/moved")]
    set_peer_behavior("bob", Behavior { path: "/free", response: :status(302), headers })
    since = checkpoint()
    expect run_command(book).stderr.contains("can't read the calendar for bob")
    expect since.outgoing_calls("GET /moved").is_empty()
  })
}
