// Ctrl-C, SIGTERM and SIGHUP.
import server/scenarios {
  Behavior, Peers, checkpoint, set_peer, set_peer_behavior, start_command, wait,
}
import ../samples { job }
import ./diaries { Diaries }
import ./helpers { bobs_was_taken, book, booking_ids, held_slots, with_calendars, write_visit }

with scenarios
with Peers = Diaries {}

test "a signal while the calendars are being read stops the booking, with nothing held" {
  with_calendars(() => {
    write_visit([job(each("ann,cy", "cy"), 60)])
    set_peer("cy", :stall)
    since = checkpoint()
    booker = start_command("{each("", "--limit 20s ")}{book}")
    wait(1s)
    booker.signal(each(:int, :term, :hup))
    expect booker.wait_for_exit(1s) == 1
    expect booker.stderr() == "book-visit: not booked: stopped by a signal\n"
    expect since.outgoing_calls("PUT").is_empty() and since.outgoing_calls("DELETE").is_empty()
  })
}

test "a signal in the middle of a booking releases its holds" {
  with_calendars(() => {
    set_peer_behavior("bob", Behavior { path: "/holds", delay: 8s })
    booker = start_command(book)
    wait(each(1s, 9s))  // Bob's hold is under way, or else his confirmation is.
    expect not Peers.entries.is_empty()

    booker.signal(each(:int, :term, :hup))
    expect booker.wait_for_exit(1m) == 1 and booker.stderr().contains("no slots are held")
    expect Peers.entries.is_empty() and Peers.released.size == 2
  })
}

test "after a signal, slow releases are still waited for" {
  with_calendars(() => {
    set_peer_behavior("bob", Behavior { path: "/holds", delay: 5m })
    booker = start_command("--timeout 6m {book}")
    wait(1s)
    booker.signal(each(:int, :term, :hup))
    expect booker.wait_for_exit(6m) == 1 and Peers.entries.is_empty() and Peers.released.size == 2
  })
}

test "after a signal, no attempt starts, and nothing is held" {
  with_calendars(() => {
    Peers.thefts = 1
    set_peer("bob", :slow(4s))
    booker = start_command(book)

    // The signal comes during the releases, or else while the calendars are being read again.
    wait(each(10s, 14s))
    since = checkpoint()
    booker.signal(each(:int, :term, :hup))
    expect booker.wait_for_exit(1m) == 1 and held_slots().is_empty()
    expect booker.stderr().lines()[1..] == [
      bobs_was_taken,
      "book-visit: not booked: stopped by a signal",
      "book-visit: no slots are held",
    ]
    expect since.outgoing_calls("GET").is_empty() and since.outgoing_calls("PUT").is_empty()
  })
}

test "whenever a signal comes, no attempt starts after it, and the exit code says what's held" {
  with_calendars(() => {
    Peers.thefts = 1
    for name in ["ann", "bob"] { set_peer(name, :slow(1s)) }
    booker = start_command(book)
    wait(500ms + 1s * each(0..9))  // There are nine rounds of calls.
    since = checkpoint()
    ids = booking_ids(booker.stderr())
    booker.signal(:int)
    expect booker.wait_for_exit(1m) == 1 and held_slots().is_empty()
    expect booking_ids(booker.stderr()) == ids
    expect since.outgoing_calls("GET").is_empty() and since.outgoing_calls("PUT").is_empty()
  })
}
