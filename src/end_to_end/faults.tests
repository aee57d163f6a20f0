// Simulated faults, and several dispatchers at once.
import tasks
import server/scenarios { Peers, run_command, set_peer, wait }
import ../samples { job }
import ./diaries { Diaries }
import ./helpers { book, expect_truthful, with_calendars, write_visit }

with scenarios
with Peers = Diaries {}

test "whatever fails, the dispatcher is told what the calendars hold" {
  with_calendars(() => {
    run = simulate(() => run_command(book))
    expect Peers.entries.all((name, _) => run.stderr.contains(name.cut_last('-').0))
    expect_truthful(run)
  })
}

test "with unreliable servers, the dispatcher is told what the calendars hold" {
  with_calendars(() => {
    percent = each(40, 75)
    for name in ["ann", "bob"] { set_peer(name, :flaky(percent)) }
    runs = simulate(only: [], () => List.filled_by(3, _ => run_command(book)))
    wait(1m)  // Any late requests arrive.
    for run in runs { expect_truthful(run) }
  })
}

// Whether the slots that are held, apart from a rival's, all belong to one attempt.
fn is_held_once() -> Bool {
  ours = Peers.entries.keys().filter(name => not name.starts_with("rival"))
  Set.of(ours.map(name => copy name.cut_last('-').0)).size <= 1
}

test "whatever fails while slots are being taken, the visit is never held twice" {
  set_time_limit(120s)
  with_calendars(() => {
    write_visit([job("ann", 60), job("bob", 60)])
    Peers.thefts = 2
    percent = each(0, 30)
    for name in ["ann", "bob"] { set_peer(name, :flaky(percent)) }
    run = always(is_held_once, () => simulate(() => run_command(book)))
    for name in ["ann", "bob"] { set_peer(name, :ok) }
    wait(1m)  // Any late requests arrive.
    expect is_held_once()
    expect_truthful(run)
  })
}

test "of three dispatchers who want the same slots, the losers hold nothing" {
  with_calendars(() => {
    runs = simulate(only: [], () => tasks.map_index(3, _ => run_command(book)))
    booked = runs.count(run => run.exit_code == 0)
    expect booked >= 1 and booked + runs.count(run => run.exit_code == 1) == 3
    expect Peers.entries.size == 2 * booked
    for run in runs { expect_truthful(run) }
  })
}

test "four dispatchers who book at once all get a visit, if there's room for all" {
  with_calendars(() => {
    write_visit([job("ann,cy", 60), job("bob", 60, max_gap: 30)])
    runs = simulate(only: [], () => tasks.map_index(4, _ => run_command(book)))
    expect runs.all(run => run.exit_code == 0) and Peers.entries.size == 8
    for run in runs { expect_truthful(run) }
  })
}
