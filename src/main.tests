// These tests run the real main against fake calendar servers, on a simulated network and clock.
import tasks
import server/scenarios {
  Behavior, CommandResult, HostProcess, Peers, checkpoint, run_command, set_peer, set_peer_behavior,
  start_command, wait, write_file,
}
import ./samples { job }
import ./end_to_end/diaries { Diaries, Entry }
import ./end_to_end/helpers {
  book, book_from_input, booking_ids, crew, expect_truthful, heater_visit, held_slots,
  only_booking_id, release_command, some_hold, with_calendars, write_visit,
}

with scenarios
with Peers = Diaries {}

// ## Tests

test "a visit is booked, and its slots are printed" {
  with_calendars(() => {
    run = run_command(book)
    id = Peers.entries.keys()[0].cut_last('-').0
    expect run.exit_code == 0
    expect run.stdout.lines() == [
      "Booked {id}",
      "2030-05-06T08:30:00Z to 2030-05-06T09:30:00Z  ann: Make the panel safe",
      "2030-05-06T10:00:00Z to 2030-05-06T11:30:00Z  bob: Replace the heater",
    ]
    expect Peers.entries.values() == [
      Entry {
        technician: "ann",
        period: samples.period(30, 90),
        address: "1 Quay Street",
        task: "Make the panel safe",
        is_confirmed: true,
      },
      Entry {
        technician: "bob",
        period: samples.period(120, 210),
        address: "1 Quay Street",
        task: "Replace the heater",
        is_confirmed: true,
      },
    ]
  })
}

test "visits go around earlier ones until the window is full" {
  with_calendars(() => {
    expect run_command(book).exit_code == 0
    second = run_command(book_from_input, input: heater_visit)
    expect second.stdout.contains("2030-05-06T11:30:00Z to 2030-05-06T13:00:00Z  bob")

    since = checkpoint()
    expect run_command(book) == CommandResult {
      exit_code: 1,
      stderr: "book-visit: not booked: the jobs don't fit the technicians' free time in the window\n",
    }

    expect since.outgoing_calls("PUT").is_empty()
  })
}

test "a job goes to whoever in its list is free first, and only they are asked for a hold" {
  with_calendars(() => {
    write_visit([job("bob,cy,ann", 60)])
    since = checkpoint()
    run = run_command(book)
    expect run.exit_code == 0
      and run.stdout.lines()[1..] == ["2030-05-06T08:00:00Z to 2030-05-06T09:00:00Z  cy: Repair"]
    expect since.outgoing_calls("GET").size == 3 and since.outgoing_calls("PUT").size == 1

    for _ in 0..4 { expect run_command(book).exit_code == 0 }
    expect held_slots() == [("cy", 0), ("ann", 0), ("cy", 60), ("ann", 60), ("bob", 120)]
  })
}

test "a visit whose slots can't be printed stays booked, and the exit code says so" {
  with_calendars(() => {
    booker = start_command(book_from_input)
    booker.close_output()
    booker.type_text(heater_visit)
    booker.close_input()
    expect booker.wait_for_exit(1m) == 4 and booker.stderr().contains("slots can't be printed")
    expect Peers.entries.count((_, entry) => entry.is_confirmed) == 2
  })
}

test "a release that was only queued or sent elsewhere leaves its hold on the list" {
  with_calendars(() => {
    status = each(202, 307)
    headers: List<(Text, Text)> = [("location", "/moved")]
    set_peer_behavior("bob", Behavior { path: "/holds", response: :status(status), headers })
    since = checkpoint()
    run = run_command(book)
    id = only_booking_id(run.stderr)
    expect run.exit_code == 3
      and run.stderr.lines()[1..] == [
        "book-visit: not booked: can't hold the slot for bob: the calendar answered {status}",
        "book-visit: the calendar for bob may still have the hold {id}-2: the calendar answered {status}",
        "book-visit: to try again, use: book-visit --calendars FILE release TECHNICIAN HOLD",
      ]
    expect since.outgoing_calls("PUT").size == 2 and since.outgoing_calls("DELETE").size == 2
  })
}

test "a hold that can't be released is named, with its own exit code" {
  with_calendars(() => {
    set_peer_behavior("bob", Behavior { path: "/holds", response: :stall })
    run = run_command(book)
    expect run.exit_code == 3 and run.stdout == "" and Peers.entries.is_empty()
    expect run.stderr.contains("can't hold the slot for bob")
    expect run.stderr.contains("bob may still have the hold")
      and not run.stderr.contains("no slots")
  })
}

test "after a failed confirmation, the dispatcher gets each hold that's left, or hears that none is" {
  with_calendars(() => {
    is_releasing = each(true, false)
    Peers.is_confirming = false
    Peers.is_releasing = is_releasing
    run = run_command(book)
    id = only_booking_id(run.stderr)
    expect run.stdout == ""
    expect run.stderr.lines()[1]
      == "book-visit: not booked: can't confirm the slot for ann: the calendar answered 410"

    if is_releasing {
      expect run.exit_code == 1 and run.stderr.lines()[2..] == ["book-visit: no slots are held"]
    } else {
      expect run.exit_code == 3
        and run.stderr.lines()[2..] == [
          "book-visit: the calendar for ann may still have the hold {id}-1: the calendar answered 403",
          "book-visit: the calendar for bob may still have the hold {id}-2: the calendar answered 403",
          "book-visit: to try again, use: book-visit --calendars FILE release TECHNICIAN HOLD",
        ]
    }
  })
}

test "a task can't add a line to the printed slots" {
  with_calendars(() => {
    write_file("visit.json", heater_visit.replace("Replace the", `Replace\nthe\u001b[2J`))
    run = run_command(book)
    expect run.exit_code == 0 and run.stdout.lines().size == 3 and not run.stdout.contains("\u{1b}")
  })
}

// ## A limit on the whole booking

const out_of_time: Str = "book-visit: not booked: out of time"

// Expects standard error to get these words after this long, give or take a tenth of a second.
fn expect_to_hear(booker: HostProcess, words: Str, delay: Duration) {
  wait(delay - 100ms)
  expect not booker.stderr().contains(words)
  wait(200ms)
  expect booker.stderr().contains(words)
}

test "a calendar that's still being read at half of --limit is too slow, and the rest are booked" {
  with_calendars(() => {
    write_visit([job("ann,cy", 60)])
    cy: Behavior = each(
      Behavior { response: :stall },
      Behavior { delay: 10500ms },
      Behavior { send_duration: 15s },
      Behavior { response: :status(503), headers: [("retry-after", "15")] },
    )
    set_peer_behavior("cy", cy)
    booker = start_command("--limit 20s {each("", "--timeout 1m ")}{book}")
    expect_to_hear(booker, "can't read the calendar for cy: too slow for --limit\n", 10s)
    expect booker.wait_for_exit(1s) == 0 and held_slots() == [("ann", 0)]
  })
}

test "a calendar that answers within half of --limit is used" {
  with_calendars(() => {
    write_visit([job("cy,ann", 60)])
    set_peer_behavior("cy", Behavior { path: "/free", delay: 9900ms })
    expect run_command("--limit 20s {book}").exit_code == 0 and held_slots() == [("cy", 0)]
  })
}

test "if the rest can't do the visit, each unread calendar is named with its own reason" {
  with_calendars(() => {
    write_visit([job("ann,bob,cy", 60)], samples.period(0, 120))
    set_peer("ann", :status(404))
    set_peer("cy", :stall)
    booker = start_command("--limit 4s {book}")
    expect_to_hear(booker, "not booked", 2s)
    expect booker.wait_for_exit(1s) == 1
    expect booker.stderr().lines() is [first, second]
      and first.starts_with("book-visit: not booked: can't read the calendar for ann: ")
      and first.contains("404")
      and second == "book-visit: not booked: can't read the calendar for cy: too slow for --limit"
  })
}

test "calendars that are down are too slow only if their tries outlast half of --limit" {
  with_calendars(() => {
    write_visit([job("ann,cy", 60)])
    for name in ["ann", "cy"] { set_peer(name, :down) }
    (limit, reason) = each(("1m", "refused"), ("1s", "too slow for --limit"))
    run = run_command("--limit {limit} {book}")
    expect run.exit_code == 1 and run.stdout == ""
    expect run.stderr.lines() is [ann, cy] and ann.contains(reason) and cy.contains(reason)
  })
}

test "with every calendar down, a short --limit is the reason that's given" {
  with_calendars(() => {
    for name in crew { set_peer(name, :down, optional: true) }  // Not all of them get a call.
    (limit, said) = each(
      ("1us", "not booked: out of time"),
      ("1s", "not booked: can't read the calendar for ann: too slow for --limit"),
    )
    run = run_command("--limit {limit} {book}")
    expect run.exit_code == 1 and run.stdout == "" and run.stderr.lines()[0] == "book-visit: {said}"
  })
}

test "each attempt waits for half of the time that's left when it starts" {
  with_calendars(() => {
    write_visit([job("ann,cy", 60), job("bob", 60)])
    Peers.thefts = 2
    set_peer("cy", :stall)
    booker = start_command("--limit 40s {book}")
    for earlier, delay in [20s, 10s, 5s] {
      wait(delay - 200ms)
      expect booking_ids(booker.stderr()).size == earlier
      wait(200ms + if earlier == 0 { 100ms } else { 0s })
    }

    expect booker.wait_for_exit(1s) == 0 and booking_ids(booker.stderr()).size == 3
  })
}

test "if the limit passes during a hold or a confirmation, that's said at once, and all is released" {
  with_calendars(() => {
    (limit, step) = each((5s, "hold"), (12s, "confirm"))
    set_peer_behavior("bob", Behavior { path: "/holds", delay: 8s })
    booker = start_command("--limit {limit} {book}")
    expect_to_hear(booker, out_of_time, limit)
    expect not booker.stderr().contains("no slots are held")

    // Bob's release takes as long as his other calls, and is waited for.
    expect_to_hear(booker, "no slots are held", 7900ms)
    expect booker.wait_for_exit(1s) == 1 and booker.stdout() == ""
    expect booker.stderr().lines()[1..] is [first, second, _]
      and first == out_of_time
      and second.starts_with("book-visit: can't {step} the slot for bob: ")
    expect Peers.entries.is_empty() and Peers.released.size == 2
  })
}

test "after the limit, a hold whose release fails is still named, with its own exit code" {
  with_calendars(() => {
    set_peer_behavior("bob", Behavior { path: "/holds", response: :stall })
    booker = start_command("--limit 3s {book}")
    expect_to_hear(booker, out_of_time, 3s)
    expect booker.wait_for_exit(1m) == 3 and Peers.entries.is_empty()
    expect booker.stderr().contains("bob may still have the hold")
      and not booker.stderr().contains("no slots")
  })
}

test "if the limit passes during the releases, that's said at once, and no attempt starts" {
  with_calendars(() => {
    (status, attempts) = each((409, 5), (409, 1), (403, 5))
    Peers.next_statuses = [status]
    set_peer_behavior("ann", Behavior { path: "/holds", delay: 4s })
    since = checkpoint()
    booker = start_command("--limit 5s --attempts {attempts} {book}")
    expect_to_hear(booker, out_of_time, 5s)
    expect booker.wait_for_exit(1m) == 1 and since.outgoing_calls("GET").size == 2
    expect booker.stderr().lines()[1..] == [
      out_of_time,
      "book-visit: can't hold the slot for ann: the calendar answered {status}",
      "book-visit: no slots are held",
    ]
  })
}

test "slow releases after a signal don't delay the answer past the limit" {
  with_calendars(() => {
    set_peer_behavior("bob", Behavior { path: "/holds", delay: 8s })
    booker = start_command("--limit 5s {book}")
    wait(1s)
    booker.signal(:int)
    expect_to_hear(booker, out_of_time, 4s)
    expect booker.wait_for_exit(1m) == 1 and Peers.entries.is_empty()
    expect booker.stderr().count("not booked") == 1
  })
}

test "a visit that's confirmed just before the limit is booked" {
  with_calendars(() => {
    set_peer_behavior("bob", Behavior { path: "/holds", delay: 2450ms })
    run = run_command("--limit 5s {book}")
    expect run.exit_code == 0 and run.stdout.lines().size == 3 and run.stderr.lines().size == 1
  })
}

test "--timeout still limits each try under a longer --limit" {
  with_calendars(() => {
    set_peer("bob", :stall)
    booker = start_command("--timeout 1s --limit 1h {book}")
    expect booker.wait_for_exit(5s) == 1
    expect booker.stderr().contains("for bob") and not booker.stderr().contains("--limit")
  })
}

test "--limit counts from when the files have been read" {
  with_calendars(() => {
    booker = start_command("--limit 2s {book_from_input}")
    wait(1m)
    booker.type_text(heater_visit)
    booker.close_input()
    expect booker.wait_for_exit(1s) == 0
  })
}

test "--limit is any length of time above zero" {
  with_calendars(() => {
    since = checkpoint()
    run = run_command("--limit={each("0s", "soon", "-5s", "20", "")} {book}")
    expect run.exit_code == 2 and run.stdout == "" and run.stderr.contains("--limit")
    expect since.outgoing_calls("GET").is_empty()

    expect run_command("--limit 1us {book}")
      == CommandResult { exit_code: 1, stderr: "{out_of_time}\n" }
    expect run_command("--limit 10000000d {book}").exit_code == 0
  })
}

test "--limit has no effect on a release" {
  with_calendars(() => {
    set_peer("ann", :slow(5s))
    expect release_command("ann", some_hold, "--limit 1ms") == CommandResult {}
      and Peers.released.keys() == [some_hold]

    set_peer("ann", :down)
    run = release_command("ann", some_hold, "--limit 1ms")
    expect run.exit_code == 3 and run.stdout == "" and run.stderr.contains("refused")
  })
}

// ## Faults, and several dispatchers

test "whatever fails, the dispatcher is told what the calendars hold" {
  with_calendars(() => {
    run = simulate(() => run_command(book))
    expect Peers.entries.all((name, _) => run.stderr.contains(name.cut_last('-').0))
    expect_truthful(run)
  })
}

test "with unreliable servers, the dispatcher is told what the calendars hold" {
  with_calendars(() => {
    percent = each(40, 75)
    for name in ["ann", "bob"] { set_peer(name, :flaky(percent)) }
    runs = simulate(only: [], () => List.filled_by(3, _ => run_command(book)))
    wait(1m)  // Any late requests arrive.
    for run in runs { expect_truthful(run) }
  })
}

test "of three dispatchers who want the same slots, the losers hold nothing" {
  with_calendars(() => {
    runs = simulate(only: [], () => tasks.map_index(3, _ => run_command(book)))
    booked = runs.count(run => run.exit_code == 0)
    expect booked >= 1 and booked + runs.count(run => run.exit_code == 1) == 3
    expect Peers.entries.size == 2 * booked
    for run in runs { expect_truthful(run) }
  })
}

test "four dispatchers who book at once all get a visit, if there's room for all" {
  with_calendars(() => {
    write_visit([job("ann,cy", 60), job("bob", 60, max_gap: 30)])
    runs = simulate(only: [], () => tasks.map_index(4, _ => run_command(book)))
    expect runs.all(run => run.exit_code == 0) and Peers.entries.size == 8
    for run in runs { expect_truthful(run) }
  })
}

// Whether the slots that are held, apart from a rival's, all belong to one attempt.
fn is_held_once() -> Bool {
  ours = Peers.entries.keys().filter(name => not name.starts_with("rival"))
  Set.of(ours.map(name => copy name.cut_last('-').0)).size <= 1
}

test "whatever fails while slots are being taken, the visit is never held twice" {
  set_time_limit(120s)
  with_calendars(() => {
    write_visit([job("ann", 60), job("bob", 60)])
    Peers.thefts = 2
    percent = each(0, 30)
    for name in ["ann", "bob"] { set_peer(name, :flaky(percent)) }
    run = always(is_held_once, () => simulate(() => run_command(book)))
    for name in ["ann", "bob"] { set_peer(name, :ok) }
    wait(1m)  // Any late requests arrive.
    expect is_held_once()
    expect_truthful(run)
  })
}

// ## The limit, with calendars of any speed

type Tenths = Int where 0 <= it <= 120
type Thefts = Int where 0 <= it <= 2
type Trouble = none_at_all | refusal | busy_at_first | no_confirmations | no_releases

// Each calendar takes this many tenths of a second over each call.
data Conditions { ann: Tenths, bob: Tenths, cy: Tenths, thefts: Thefts, trouble: Trouble }

// Empties the calendars, and has them behave like this.
fn set_up(conditions: Conditions) {
  write_visit([job("ann,cy", 60), job("bob", 60)])
  set_peer("ann", :slow(100ms * conditions.ann))
  set_peer("bob", :slow(100ms * conditions.bob))
  set_peer("cy", :slow(100ms * conditions.cy))
  Peers.entries.clear()
  Peers.thefts = conditions.thefts
  Peers.is_confirming = conditions.trouble != :no_confirmations
  Peers.is_releasing = conditions.trouble != :no_releases
  Peers.next_statuses = match conditions.trouble {
    :refusal => [403]
    :busy_at_first => [429, 503]
    else => []
  }
}

type LimitTenths = Int where 1 <= it <= 600

test "however slow the calendars are, the answer comes by the limit, and is final" (
  conditions: Conditions,
  limit: LimitTenths,
) {
  with_calendars(() => {
    set_up(conditions)
    booker = start_command("--limit {100ms * limit} {book}")
    wait(100ms * limit + 100ms)
    is_yes = booker.stdout().starts_with("Booked")
    is_no = booker.stderr().contains("not booked")
    expect is_yes != is_no

    since = checkpoint()
    exit_code = booker.wait_for_exit(1m) else panic("three tries of a release end sooner")
    wait(1m)  // Any late requests arrive.
    run = CommandResult { exit_code, stdout: booker.stdout(), stderr: booker.stderr() }
    expect (exit_code == 0) == is_yes and run.stderr.contains("not booked") == is_no
    expect not run.stderr.contains(out_of_time) or run.stderr.count("not booked") == 1
    expect ["GET", "PUT", "POST"].all(method => since.outgoing_calls(method).is_empty())
    expect_truthful(run)
  })
}

// What a run printed and left in the calendars, apart from its ids.
fn answer_of(run: CommandResult) -> (Int, Text, List<Entry>) {
  var printed = run.stdout + run.stderr
  for id in booking_ids(run.stderr) { printed = printed.replace(id, "ID") }
  (run.exit_code, printed, Peers.entries.values())
}

test "if every calendar answers in time, --limit changes no answer" (conditions: Conditions) {
  with_calendars(() => {
    set_up(conditions)
    began = Clock.monotonic()
    unlimited = answer_of(run_command("--timeout 13s {book}"))

    // This is just enough for the last attempt's reads to end within half of what's left. The
    // second allows for the random pauses between tries.
    slowest = 100ms * max(conditions.ann, max(conditions.bob, conditions.cy))
    limit = Clock.monotonic() - began + slowest + 1s
    set_up(conditions)
    expect answer_of(run_command("--timeout 13s --limit {limit} {book}")) == unlimited
  })
}

test "whatever fails under a limit, the dispatcher is told what the calendars hold" {
  set_time_limit(120s)
  with_calendars(() => {
    for name in ["ann", "bob"] { set_peer(name, :slow(1s)) }
    limit = each(2500ms, 4500ms)  // It passes during Bob's hold, or during his confirmation.
    run = simulate(() => run_command("--limit {limit} {book}"))
    wait(1m)  // Any late requests arrive.
    expect not run.stderr.contains(out_of_time) or (run.stdout == "" and run.exit_code != 0)
    expect_truthful(run)
  })
}

test "dispatchers who run out of time while they compete hold nothing" {
  with_calendars(() => {
    write_visit([job("ann,cy", 60), job("bob", 60)])
    for name in crew { set_peer(name, :slow(1s)) }
    limits = [2500ms, 4500ms, 7s, 1m]
    runs =
      simulate(only: [], () => tasks.map(limits, limit => run_command("--limit {limit} {book}")))
    expect runs[0].stderr.contains(out_of_time) and runs[3].exit_code == 0
    expect Peers.entries.size == 2 * runs.count(run => run.exit_code == 0)
    for run in runs { expect_truthful(run) }
  })
}
