// --limit, the time for the whole booking.
import tasks
import server/scenarios {
  Behavior, CommandResult, HostProcess, Peers, checkpoint, run_command, set_peer, set_peer_behavior,
  start_command, wait,
}
import ../samples { job }
import ./diaries { Diaries, Entry }
import ./helpers {
  book, book_from_input, booking_ids, crew, expect_truthful, heater_visit, held_slots,
  release_command, some_hold, with_calendars, write_visit,
}

with scenarios
with Peers = Diaries {}

const out_of_time: Str = "book-visit: not booked: out of time"

// Expects standard error to get these words after this long, give or take a tenth of a second.
fn expect_to_hear(booker: HostProcess, words: Str, delay: Duration) {
  wait(delay - 100ms)
  expect not booker.stderr().contains(words)
  wait(200ms)
  expect booker.stderr().contains(words)
}

// ## The calendars get half of the time

test "a calendar that's still being read at half of --limit is too slow, and the rest are booked" {
  with_calendars(() => {
    write_visit([job("ann,cy", 60)])
    cy: Behavior = each(
      Behavior { response: :stall },
      Behavior { delay: 10500ms },
      Behavior { send_duration: 15s },
      Behavior { response: :status(503), headers: [("retry-after", "15")] },
    )
    set_peer_behavior("cy", cy)
    booker = start_command("--limit 20s {each("", "--timeout 1m ")}{book}")
    expect_to_hear(booker, "can't read the calendar for cy: too slow for --limit\n", 10s)
    expect booker.wait_for_exit(1s) == 0 and held_slots() == [("ann", 0)]
  })
}

test "a calendar that answers within half of --limit is used" {
  with_calendars(() => {
    write_visit([job("cy,ann", 60)])
    set_peer_behavior("cy", Behavior { path: "/free", delay: 9900ms })
    expect run_command("--limit 20s {book}").exit_code == 0 and held_slots() == [("cy", 0)]
  })
}

test "if the rest can't do the visit, each unread calendar is named with its own reason" {
  with_calendars(() => {
    write_visit([job("ann,bob,cy", 60)], samples.period(0, 120))
    set_peer("ann", :status(404))
    set_peer("cy", :stall)
    booker = start_command("--limit 4s {book}")
    expect_to_hear(booker, "not booked", 2s)
    expect booker.wait_for_exit(1s) == 1
    expect booker.stderr().lines() is [first, second]
      and first.starts_with("book-visit: not booked: can't read the calendar for ann: ")
      and first.contains("404")
      and second == "book-visit: not booked: can't read the calendar for cy: too slow for --limit"
  })
}

test "calendars that are down are too slow only if their tries outlast half of --limit" {
  with_calendars(() => {
    write_visit([job("ann,cy", 60)])
    for name in ["ann", "cy"] { set_peer(name, :down) }
    (limit, reason) = each(("1m", "refused"), ("1s", "too slow for --limit"))
    run = run_command("--limit {limit} {book}")
    expect run.exit_code == 1 and run.stdout == ""
    expect run.stderr.lines() is [ann, cy] and ann.contains(reason) and cy.contains(reason)
  })
}

test "with every calendar down, a short --limit is the reason that's given" {
  with_calendars(() => {
    for name in crew { set_peer(name, :down, optional: true) }  // Not all of them get a call.
    (limit, said) = each(
      ("1us", "not booked: out of time"),
      ("1s", "not booked: can't read the calendar for ann: too slow for --limit"),
    )
    run = run_command("--limit {limit} {book}")
    expect run.exit_code == 1 and run.stdout == "" and run.stderr.lines()[0] == "book-visit: {said}"
  })
}

test "each attempt waits for half of the time that's left when it starts" {
  with_calendars(() => {
    write_visit([job("ann,cy", 60), job("bob", 60)])
    Peers.thefts = 2
    set_peer("cy", :stall)
    booker = start_command("--limit 40s {book}")
    for earlier, delay in [20s, 10s, 5s] {
      wait(delay - 200ms)
      expect booking_ids(booker.stderr()).size == earlier
      wait(200ms + if earlier == 0 { 100ms } else { 0s })
    }

    expect booker.wait_for_exit(1s) == 0 and booking_ids(booker.stderr()).size == 3
  })
}

// ## When the limit passes

test "if the limit passes during a hold or a confirmation, that's said at once, and all is released" {
  with_calendars(() => {
    (limit, step) = each((5s, "hold"), (12s, "confirm"))
    set_peer_behavior("bob", Behavior { path: "/holds", delay: 8s })
    booker = start_command("--limit {limit} {book}")
    expect_to_hear(booker, out_of_time, limit)
    expect not booker.stderr().contains("no slots are held")

    // Bob's release takes as long as his other calls, and is waited for.
    expect_to_hear(booker, "no slots are held", 7900ms)
    expect booker.wait_for_exit(1s) == 1 and booker.stdout() == ""
    expect booker.stderr().lines()[1..] is [first, second, _]
      and first == out_of_time
      and second.starts_with("book-visit: can't {step} the slot for bob: ")
    expect Peers.entries.is_empty() and Peers.released.size == 2
  })
}

test "after the limit, a hold whose release fails is still named, with its own exit code" {
  with_calendars(() => {
    set_peer_behavior("bob", Behavior { path: "/holds", response: :stall })
    booker = start_command("--limit 3s {book}")
    expect_to_hear(booker, out_of_time, 3s)
    expect booker.wait_for_exit(1m) == 3 and Peers.entries.is_empty()
    expect booker.stderr().contains("bob may still have the hold")
      and not booker.stderr().contains("no slots")
  })
}

test "if the limit passes during the releases, that's said at once, and no attempt starts" {
  with_calendars(() => {
    (status, attempts) = each((409, 5), (409, 1), (403, 5))
    Peers.next_statuses = [status]
    set_peer_behavior("ann", Behavior { path: "/holds", delay: 4s })
    since = checkpoint()
    booker = start_command("--limit 5s --attempts {attempts} {book}")
    expect_to_hear(booker, out_of_time, 5s)
    expect booker.wait_for_exit(1m) == 1 and since.outgoing_calls("GET").size == 2
    expect booker.stderr().lines()[1..] == [
      out_of_time,
      "book-visit: can't hold the slot for ann: the calendar answered {status}",
      "book-visit: no slots are held",
    ]
  })
}

test "slow releases after a signal don't delay the answer past the limit" {
  with_calendars(() => {
    set_peer_behavior("bob", Behavior { path: "/holds", delay: 8s })
    booker = start_command("--limit 5s {book}")
    wait(1s)
    booker.signal(:int)
    expect_to_hear(booker, out_of_time, 4s)
    expect booker.wait_for_exit(1m) == 1 and Peers.entries.is_empty()
    expect booker.stderr().count("not booked") == 1
  })
}

test "a visit that's confirmed just before the limit is booked" {
  with_calendars(() => {
    set_peer_behavior("bob", Behavior { path: "/holds", delay: 2450ms })
    run = run_command("--limit 5s {book}")
    expect run.exit_code == 0 and run.stdout.lines().size == 3 and run.stderr.lines().size == 1
  })
}

// ## The option

test "--timeout still limits each try under a longer --limit" {
  with_calendars(() => {
    set_peer("bob", :stall)
    booker = start_command("--timeout 1s --limit 1h {book}")
    expect booker.wait_for_exit(5s) == 1
    expect booker.stderr().contains("for bob") and not booker.stderr().contains("--limit")
  })
}

test "--limit counts from when the files have been read" {
  with_calendars(() => {
    booker = start_command("--limit 2s {book_from_input}")
    wait(1m)
    booker.type_text(heater_visit)
    booker.close_input()
    expect booker.wait_for_exit(1s) == 0
  })
}

test "--limit is any length of time above zero" {
  with_calendars(() => {
    since = checkpoint()
    run = run_command("--limit={each("0s", "soon", "-5s", "20", "")} {book}")
    expect run.exit_code == 2 and run.stdout == "" and run.stderr.contains("--limit")
    expect since.outgoing_calls("GET").is_empty()

    expect run_command("--limit 1us {book}")
      == CommandResult { exit_code: 1, stderr: "{out_of_time}\n" }
    expect run_command("--limit 10000000d {book}").exit_code == 0
  })
}

test "--limit has no effect on a release" {
  with_calendars(() => {
    set_peer("ann", :slow(5s))
    expect release_command("ann", some_hold, "--limit 1ms") == CommandResult {}
      and Peers.released.keys() == [some_hold]

    set_peer("ann", :down)
    run = release_command("ann", some_hold, "--limit 1ms")
    expect run.exit_code == 3 and run.stdout == "" and run.stderr.contains("refused")
  })
}

// ## With calendars of any speed, and with faults

type Tenths = Int where 0 <= it <= 120
type Thefts = Int where 0 <= it <= 2
type Trouble = none_at_all | refusal | busy_at_first | no_confirmations | no_releases

// Each calendar takes this many tenths of a second over each call.
data Conditions { ann: Tenths, bob: Tenths, cy: Tenths, thefts: Thefts, trouble: Trouble }

// Empties the calendars, and has them behave like this.
fn set_up(conditions: Conditions) {
  write_visit([job("ann,cy", 60), job("bob", 60)])
  set_peer("ann", :slow(100ms * conditions.ann))
  set_peer("bob", :slow(100ms * conditions.bob))
  set_peer("cy", :slow(100ms * conditions.cy))
  Peers.entries.clear()
  Peers.thefts = conditions.thefts
  Peers.is_confirming = conditions.trouble != :no_confirmations
  Peers.is_releasing = conditions.trouble != :no_releases
  Peers.next_statuses = match conditions.trouble {
    :refusal => [403]
    :busy_at_first => [429, 503]
    else => []
  }
}

type LimitTenths = Int where 1 <= it <= 600

test "however slow the calendars are, the answer comes by the limit, and is final" (
  conditions: Conditions,
  limit: LimitTenths,
) {
  with_calendars(() => {
    set_up(conditions)
    booker = start_command("--limit {100ms * limit} {book}")
    wait(100ms * limit + 100ms)
    is_yes = booker.stdout().starts_with("Booked")
    is_no = booker.stderr().contains("not booked")
    expect is_yes != is_no

    since = checkpoint()
    exit_code = booker.wait_for_exit(1m) else panic("three tries of a release end sooner")
    wait(1m)  // Any late requests arrive.
    run = CommandResult { exit_code, stdout: booker.stdout(), stderr: booker.stderr() }
    expect (exit_code == 0) == is_yes and run.stderr.contains("not booked") == is_no
    expect not run.stderr.contains(out_of_time) or run.stderr.count("not booked") == 1
    expect ["GET", "PUT", "POST"].all(method => since.outgoing_calls(method).is_empty())
    expect_truthful(run)
  })
}

// What a run printed and left in the calendars, apart from its ids.
fn answer_of(run: CommandResult) -> (Int, Text, List<Entry>) {
  var printed = run.stdout + run.stderr
  for id in booking_ids(run.stderr) { printed = printed.replace(id, "ID") }
  (run.exit_code, printed, Peers.entries.values())
}

test "if every calendar answers in time, --limit changes no answer" (conditions: Conditions) {
  with_calendars(() => {
    set_up(conditions)
    began = Clock.monotonic()
    unlimited = answer_of(run_command("--timeout 13s {book}"))

    // This is just enough for the last attempt's reads to end within half of what's left. The
    // second allows for the random pauses between tries.
    slowest = 100ms * max(conditions.ann, max(conditions.bob, conditions.cy))
    limit = Clock.monotonic() - began + slowest + 1s
    set_up(conditions)
    expect answer_of(run_command("--timeout 13s --limit {limit} {book}")) == unlimited
  })
}

test "whatever fails under a limit, the dispatcher is told what the calendars hold" {
  set_time_limit(120s)
  with_calendars(() => {
    for name in ["ann", "bob"] { set_peer(name, :slow(1s)) }
    limit = each(2500ms, 4500ms)  // It passes during Bob's hold, or during his confirmation.
    run = simulate(() => run_command("--limit {limit} {book}"))
    wait(1m)  // Any late requests arrive.
    expect not run.stderr.contains(out_of_time) or (run.stdout == "" and run.exit_code != 0)
    expect_truthful(run)
  })
}

test "dispatchers who run out of time while they compete hold nothing" {
  with_calendars(() => {
    write_visit([job("ann,cy", 60), job("bob", 60)])
    for name in crew { set_peer(name, :slow(1s)) }
    limits = [2500ms, 4500ms, 7s, 1m]
    runs =
      simulate(only: [], () => tasks.map(limits, limit => run_command("--limit {limit} {book}")))
    expect runs[0].stderr.contains(out_of_time) and runs[3].exit_code == 0
    expect Peers.entries.size == 2 * runs.count(run => run.exit_code == 0)
    for run in runs { expect_truthful(run) }
  })
}
