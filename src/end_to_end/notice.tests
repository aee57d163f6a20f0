// The clock, the customer's window and --notice.
import server/scenarios {
  Behavior, CommandResult, Peers, checkpoint, run_command, set_peer, set_peer_behavior,
  start_command, wait, write_file,
}
import ../samples { at, job }
import ./diaries { Diaries }
import ./helpers {
  book, book_from_input, heater_visit, held_slots, release_command, set_clock, some_hold,
  with_calendars, write_visit,
}

with scenarios
with Peers = Diaries {}

// Ann's job then doesn't have to wait for Bob, so only the clock decides when it starts.
fn drop_max_gap() {
  write_file("visit.json", heater_visit.replace(`, "max_gap_minutes": 30`, ""))
}

// ## A window that has begun, or is over

test "in a window that has begun, no slot is in the past" {
  with_calendars(() => {
    // The visit is slow to come, and the time that counts is when it has.
    booker = start_command("--notice 0s {book_from_input}")
    wait(1s)
    set_clock(at(70) + 20s)
    booker.type_text(heater_visit)
    booker.close_input()
    expect booker.wait_for_exit(1m) == 0
    expect Peers.entries.values().map(entry => entry.period)
      == [samples.period(71, 131), samples.period(146, 236)]
  })
}

test "no slot is in time that passed while a slow calendar was being read" {
  with_calendars(() => {
    set_peer_behavior("bob", Behavior { path: "/free", delay: 10m })
    drop_max_gap()
    minute = each(-5, 60)  // The window begins during the wait, or had begun before it.
    set_clock(at(minute) + 20s)
    expect run_command("--notice 0s --timeout 11m {book}").exit_code == 0
    expect Peers.entries.values()[0].period.start == at(minute + 11)
  })
}

test "a window that ends while a slow calendar is being read isn't booked" {
  with_calendars(() => {
    set_peer_behavior("bob", Behavior { path: "/free", delay: 4h })
    set_clock(at(70))
    expect run_command("--timeout 5h {book}") == CommandResult {
      exit_code: 1,
      stderr: "book-visit: not booked: the customer's window is over\n",
    }

    expect Peers.entries.is_empty()
  })
}

test "a window that's over is refused as that, before any call" {
  with_calendars(() => {
    set_clock(at(300))
    since = checkpoint()
    expect run_command("{each("", "--notice 2h ", "--attempts 20 ", "--limit 20s ")}{book}")
      == CommandResult {
        exit_code: 1,
        stderr: "book-visit: not booked: the customer's window is over\n",
      }

    expect since.outgoing_calls("GET").is_empty()
  })
}

// ## The notice

test "in a window that has begun, the first technician has half an hour to get there" {
  with_calendars(() => {
    drop_max_gap()
    set_clock(at(63) + 20s)
    expect run_command(book).exit_code == 0
    expect Peers.entries.values()[0].period.start == at(94)
  })
}

type SecondsIntoWindow = Int where -3600 <= it <= 3600
type DelaySeconds = Int where 0 <= it <= 1800

test "whenever the calendars answer, the first slot gives the notice, and wastes no more" (
  asked: SecondsIntoWindow,
  delay: DelaySeconds,
) {
  with_calendars(() => {
    drop_max_gap()
    set_peer_behavior("bob", Behavior { path: "/free", delay: 1s * delay })
    set_clock(at(0) + 1s * asked)
    expect run_command("--timeout 1h {book}").exit_code == 0

    // The calls themselves take less than a second.
    ready = at(0) + 1s * (asked + delay) + 30m
    start = Peers.entries.values()[0].period.start
    expect ready <= start and (start == at(0) or start < ready + 1m + 1s)
  })
}

test "the notice counts from when the last calendar has failed" {
  with_calendars(() => {
    write_visit([job("ann,cy", 60)])
    set_peer("ann", :stall)
    set_clock(at(0) + 20s)
    expect run_command("--timeout 10m {book}").exit_code == 0 and held_slots() == [("cy", 61)]
  })
}

const too_little_notice = CommandResult {
  exit_code: 1,
  stderr: "book-visit: not booked: there isn't enough notice: "
    + "--notice leaves none of the customer's window\n",
}

test "a notice that leaves none of the window is refused as that, before any call" {
  with_calendars(() => {
    (option, now) = each(("", at(270)), ("--notice 100000d ", at(-9000)))
    set_clock(now)
    since = checkpoint()
    expect run_command("{option}{book}") == too_little_notice
    expect since.outgoing_calls("GET").is_empty()
  })
}

test "a slow calendar can leave too little notice" {
  with_calendars(() => {
    set_peer_behavior("bob", Behavior { path: "/free", delay: 4h })
    set_clock(at(40))
    expect run_command("--timeout 5h {book}") == too_little_notice
    expect Peers.entries.is_empty()
  })
}

test "if the notice leaves too little room, the dispatcher is told, and can try with less" {
  with_calendars(() => {
    set_peer_behavior("bob", Behavior { path: "/free", delay: 5m })
    set_clock(at(110) + 20s)
    run = run_command("--timeout 6m {book}")
    expect run.exit_code == 1 and run.stdout == "" and Peers.entries.is_empty()
    expect run.stderr.lines() == [
      "book-visit: not booked: the jobs don't fit the technicians' free time in the window, "
        + "from 2030-05-06T10:26:00Z, the first start that --notice allows",
    ]

    expect run_command("--notice 10m --timeout 6m {book}").exit_code == 0
  })
}

test "slow holds and confirmations don't fail a booking for want of notice" {
  with_calendars(() => {
    set_peer_behavior("bob", Behavior { path: "/holds", delay: 3h })
    set_clock(at(10) + 20s)
    expect run_command("--timeout 4h {book}").exit_code == 0
    expect Peers.entries.values().map(entry => (entry.period.start, entry.is_confirmed))
      == [(at(41), true), (at(120), true)]
  })
}

// ## The option

test "--notice is written as --timeout is, and may be zero" {
  with_calendars(() => {
    (notice, minute) = each(("0s", 1), ("100s", 2), ("1h15m", 76))
    drop_max_gap()
    set_clock(at(0) + 10s)
    expect run_command("--notice {notice} {book}").exit_code == 0
    expect Peers.entries.values()[0].period.start == at(minute)
  })
}

test "a --notice that isn't a length of time is refused" {
  with_calendars(() => {
    run = run_command("--notice={each("soon", "30", "-5m", "")} {book}")
    expect run.exit_code == 2 and run.stderr.contains("--notice")
  })
}

test "--notice has no effect on a release" {
  with_calendars(() => {
    expect release_command("ann", some_hold, "--notice 100000d") == CommandResult {}
    expect Peers.released.keys() == [some_hold]
  })
}
