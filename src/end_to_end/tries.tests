// The tries of a call, and --timeout.
import server/scenarios { Behavior, Peers, run_command, set_peer, set_peer_behavior }
import ../samples { job }
import ./diaries { Diaries }
import ./helpers { book, release_command, with_calendars, write_visit }

with scenarios
with Peers = Diaries {}

test "each try of a call waits as long as --timeout says, which is 10s if it's left out" {
  with_calendars(() => {
    (option, limit) = each(("--timeout 2s ", 2s), ("", 10s), ("--timeout 45s ", 45s))
    set_peer("bob", :slow(limit - 500ms))
    expect run_command("{option}{book}").exit_code == 0
    hold = Peers.entries.keys()[1]
    expect release_command("bob", hold, option).exit_code == 0

    set_peer("bob", :slow(limit + 500ms))
    expect release_command("bob", hold, option).exit_code == 3
    expect run_command("{option}{book}").stderr.contains("can't read the calendar for bob")

    set_peer("bob", :ok)
    set_peer_behavior("bob", Behavior { path: "/holds", delay: limit + 500ms })
    expect run_command("{option}{book}").stderr.contains("can't hold the slot for bob")
  })
}

test "a long visit is booked with a calendar that keeps answering 429" {
  with_calendars(() => {
    count = each(35, 15)
    write_visit(List.filled(count, job("ann", 10)))
    Peers.throttle = if count == 35 {
      :first_tries(Set())
    } else {
      :one_each_half_second(Clock.now())
    }

    expect run_command(book).exit_code == 0
    expect Peers.entries.count((_, entry) => entry.is_confirmed) == count
  })
}

test "three 503s to a hold are reported as that" {
  with_calendars(() => {
    Peers.next_statuses = [503, 503, 503]
    run = run_command(book)
    expect run.exit_code == 1
      and run.stderr.lines()[1..] == [
        "book-visit: not booked: can't hold the slot for ann: the calendar answered 503",
        "book-visit: no slots are held",
      ]
  })
}

test "a call that's stopped while it waits for another try gives its last status" {
  with_calendars(() => {
    set_peer_behavior("bob", Behavior {
      path: "/holds",
      response: :status(503),
      headers: [("retry-after", "9")],
    })

    run = run_command("--limit 5s {book}")
    expect run.stderr.contains("can't hold the slot for bob: the calendar answered 503\n")
  })
}
