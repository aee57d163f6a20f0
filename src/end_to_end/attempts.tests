// Starting again when someone else takes a slot first.
import server/scenarios {
  Behavior, Peers, checkpoint, run_command, set_peer, set_peer_behavior, start_command, wait,
}
import ../samples { at, job }
import ./diaries { Diaries }
import ./helpers {
  bobs_was_taken, book, booking_ids, held_slots, only_booking_id, release_command, set_clock,
  some_hold, with_calendars, write_visit,
}

with scenarios
with Peers = Diaries {}

test "if a slot is taken, the holds are released, and a new attempt starts from scratch" {
  with_calendars(() => {
    write_visit([job("cy,ann", 60), job("bob", 60, max_gap: 0)])
    Peers.thefts = 1
    since = checkpoint()
    run = run_command(book)
    [first, second] = booking_ids(run.stderr) else panic("there are two attempts")
    expect run.exit_code == 0 and first != second and run.stdout.lines()[0] == "Booked {second}"
    expect run.stderr.lines()[1] == bobs_was_taken and run.stderr.lines().size == 3
    expect held_slots() == [("cy", 120), ("bob", 180)]
    expect Peers.released == Set.of(["{first}-1", "{first}-2"])
    expect since.outgoing_calls("GET").size == 6
  })
}

test "a new attempt goes only by its own answers, and counts the notice from them" {
  with_calendars(() => {
    write_visit([job("ann,cy", 60), job("bob", 60)])
    Peers.thefts = 1
    set_peer("cy", :status(404))
    set_peer_behavior("bob", Behavior { path: "/holds", delay: 10m })
    set_clock(at(0) + 20s)
    booker = start_command("--timeout 11m {book}")
    wait(1m)
    expect held_slots() == [("ann", 31)]

    set_peer_behavior("ann", Behavior { path: "/free", response: :status(404) })
    set_peer("cy", :ok)
    expect booker.wait_for_exit(1h) == 0

    // Bob's hold and its release took ten minutes each.
    expect held_slots() == [("cy", 51), ("bob", 180)]
  })
}

test "a later attempt that finds no slots gives its reason, and says that none are held" {
  with_calendars(() => {
    (delay, reason) = each(
      (0s, "the jobs don't fit the technicians' free time in the window"),
      (140m, "there isn't enough notice: --notice leaves none of the customer's window"),
      (3h, "the customer's window is over"),
    )
    write_visit([job("ann", 60), job("bob", 120)], samples.period(0, 240))
    Peers.thefts = 1
    set_peer_behavior("bob", Behavior { path: "/holds", delay })
    set_clock(at(-60))
    run = run_command("--timeout 4h {book}")
    expect run.exit_code == 1 and held_slots().is_empty()
    expect run.stderr.lines()[1..]
      == [bobs_was_taken, "book-visit: not booked: {reason}", "book-visit: no slots are held"]
  })
}

// ## What starts a new attempt

test "if a slot may still be held after one is taken, there's no new attempt" {
  with_calendars(() => {
    Peers.thefts = 1
    Peers.is_releasing = false
    run = run_command(book)
    id = only_booking_id(run.stderr)
    expect run.exit_code == 3
      and run.stderr.lines()[1..] == [
        "book-visit: not booked: can't hold the slot for bob: the calendar answered 409",
        "book-visit: the calendar for ann may still have the hold {id}-1: the calendar answered 403",
        "book-visit: to try again, use: book-visit --calendars FILE release TECHNICIAN HOLD",
      ]
  })
}

test "a failed release of just the slot that was taken doesn't stop a new attempt" {
  with_calendars(() => {
    write_visit([job("bob", 60)])
    Peers.thefts = 1
    Peers.is_releasing = false
    expect run_command(book).exit_code == 0 and held_slots() == [("bob", 180)]
  })
}

test "a 409 after a try that's in doubt starts a new attempt, but only once that hold is released" {
  with_calendars(() => {
    Peers.next_statuses = [each(0, 503), 409]  // 0 is no answer at all.
    Peers.is_releasing = each(true, false)
    run = run_command(book)
    ids = booking_ids(run.stderr)
    if Peers.is_releasing {
      expect run.exit_code == 0 and ids.size == 2 and Peers.released.keys() == ["{ids[0]}-1"]
    } else {
      expect run.exit_code == 3 and ids.size == 1
      expect run.stderr.lines()[1..3] == [
        "book-visit: not booked: can't hold the slot for ann: the calendar answered 409",
        "book-visit: the calendar for ann may still have the hold {ids[0]}-1: the calendar answered 403",
      ]
    }
  })
}

test "no other refusal, hold in doubt or failed confirmation starts a new attempt" {
  with_calendars(() => {
    // A 409 after two grants is for a confirmation.
    statuses = each("403", "410", "202", "503 403", "201 201 409")
    Peers.next_statuses = statuses.words().filter_map(word => word.to_int())
    run = run_command(book)
    expect run.exit_code == 1 and booking_ids(run.stderr).size == 1
    expect Peers.next_statuses.is_empty() and run.stderr.ends_with("no slots are held\n")
  })
}

// ## The option

test "--attempts limits the attempts in all, to five if it's left out" {
  with_calendars(() => {
    (option, limit, said) = each(
      ("", 5, "5 attempts"),
      ("--attempts 1 ", 1, "1 attempt"),
      ("--attempts 20 ", 20, "20 attempts"),
    )
    write_visit([job("ann", 15), job("bob", 15)])
    is_last_lost = each(true, false)
    Peers.thefts = if is_last_lost { limit } else { limit - 1 }
    run = run_command("{option}{book}")
    expect Set.of(booking_ids(run.stderr)).size == limit
    if is_last_lost {
      expect run.exit_code == 1 and run.stdout == "" and held_slots().is_empty()
      expect run.stderr.lines().last_items(3) == [
        bobs_was_taken,
        "book-visit: not booked: gave up after {said}",
        "book-visit: no slots are held",
      ]
    } else {
      expect run.exit_code == 0 and held_slots().size == 2
    }
  })
}

test "--attempts has to be a whole number from 1 to 20, and has no effect on a release" {
  with_calendars(() => {
    run = run_command("--attempts={each("0", "21", "-1", "2.5", "many", "")} {book}")
    expect run.exit_code == 2 and run.stderr.contains("--attempts")

    since = checkpoint()
    set_peer("ann", :status(409))
    expect release_command("ann", some_hold, "--attempts 20").exit_code == 3
    expect since.outgoing_calls("DELETE").size == 1
  })
}
