// Booking a visit, and what the dispatcher is told of it.
import server/scenarios {
  Behavior, CommandResult, Peers, checkpoint, run_command, set_peer_behavior, start_command,
  write_file,
}
import ../samples { job }
import ./diaries { Diaries, Entry }
import ./helpers {
  book, book_from_input, heater_visit, held_slots, only_booking_id, with_calendars, write_visit,
}

with scenarios
with Peers = Diaries {}

// ## A visit that is booked

test "a visit is booked, and its slots are printed" {
  with_calendars(() => {
    run = run_command(book)
    id = Peers.entries.keys()[0].cut_last('-').0
    expect run.exit_code == 0
    expect run.stdout.lines() == [
      "Booked {id}",
      "2030-05-06T08:30:00Z to 2030-05-06T09:30:00Z  ann: Make the panel safe",
      "2030-05-06T10:00:00Z to 2030-05-06T11:30:00Z  bob: Replace the heater",
    ]
    expect Peers.entries.values() == [
      Entry {
        technician: "ann",
        period: samples.period(30, 90),
        address: "1 Quay Street",
        task: "Make the panel safe",
        is_confirmed: true,
      },
      Entry {
        technician: "bob",
        period: samples.period(120, 210),
        address: "1 Quay Street",
        task: "Replace the heater",
        is_confirmed: true,
      },
    ]
  })
}

test "visits go around earlier ones until the window is full" {
  with_calendars(() => {
    expect run_command(book).exit_code == 0
    second = run_command(book_from_input, input: heater_visit)
    expect second.stdout.contains("2030-05-06T11:30:00Z to 2030-05-06T13:00:00Z  bob")

    since = checkpoint()
    expect run_command(book) == CommandResult {
      exit_code: 1,
      stderr: "book-visit: not booked: the jobs don't fit the technicians' free time in the window\n",
    }

    expect since.outgoing_calls("PUT").is_empty()
  })
}

test "a job goes to whoever in its list is free first, and only they are asked for a hold" {
  with_calendars(() => {
    write_visit([job("bob,cy,ann", 60)])
    since = checkpoint()
    run = run_command(book)
    expect run.exit_code == 0
      and run.stdout.lines()[1..] == ["2030-05-06T08:00:00Z to 2030-05-06T09:00:00Z  cy: Repair"]
    expect since.outgoing_calls("GET").size == 3 and since.outgoing_calls("PUT").size == 1

    for _ in 0..4 { expect run_command(book).exit_code == 0 }
    expect held_slots() == [("cy", 0), ("ann", 0), ("cy", 60), ("ann", 60), ("bob", 120)]
  })
}

test "a task can't add a line to the printed slots" {
  with_calendars(() => {
    write_file("visit.json", heater_visit.replace("Replace the", `Replace\nthe\u001b[2J`))
    run = run_command(book)
    expect run.exit_code == 0 and run.stdout.lines().size == 3 and not run.stdout.contains("\u{1b}")
  })
}

test "a visit whose slots can't be printed stays booked, and the exit code says so" {
  with_calendars(() => {
    booker = start_command(book_from_input)
    booker.close_output()
    booker.type_text(heater_visit)
    booker.close_input()
    expect booker.wait_for_exit(1m) == 4 and booker.stderr().contains("slots can't be printed")
    expect Peers.entries.count((_, entry) => entry.is_confirmed) == 2
  })
}

// ## A hold or a confirmation that fails

test "after a failed confirmation, the dispatcher gets each hold that's left, or hears that none is" {
  with_calendars(() => {
    is_releasing = each(true, false)
    Peers.is_confirming = false
    Peers.is_releasing = is_releasing
    run = run_command(book)
    id = only_booking_id(run.stderr)
    expect run.stdout == ""
    expect run.stderr.lines()[1]
      == "book-visit: not booked: can't confirm the slot for ann: the calendar answered 410"

    if is_releasing {
      expect run.exit_code == 1 and run.stderr.lines()[2..] == ["book-visit: no slots are held"]
    } else {
      expect run.exit_code == 3
        and run.stderr.lines()[2..] == [
          "book-visit: the calendar for ann may still have the hold {id}-1: the calendar answered 403",
          "book-visit: the calendar for bob may still have the hold {id}-2: the calendar answered 403",
          "book-visit: to try again, use: book-visit --calendars FILE release TECHNICIAN HOLD",
        ]
    }
  })
}

test "a hold that can't be released is named, with its own exit code" {
  with_calendars(() => {
    set_peer_behavior("bob", Behavior { path: "/holds", response: :stall })
    run = run_command(book)
    expect run.exit_code == 3 and run.stdout == "" and Peers.entries.is_empty()
    expect run.stderr.contains("can't hold the slot for bob")
    expect run.stderr.contains("bob may still have the hold")
      and not run.stderr.contains("no slots")
  })
}

test "a release that was only queued or sent elsewhere leaves its hold on the list" {
  with_calendars(() => {
    status = each(202, 307)
    headers: List<(Text, Text)> = [("location", "/moved")]
    set_peer_behavior("bob", Behavior { path: "/holds", response: :status(status), headers })
    since = checkpoint()
    run = run_command(book)
    id = only_booking_id(run.stderr)
    expect run.exit_code == 3
      and run.stderr.lines()[1..] == [
        "book-visit: not booked: can't hold the slot for bob: the calendar answered {status}",
        "book-visit: the calendar for bob may still have the hold {id}-2: the calendar answered {status}",
        "book-visit: to try again, use: book-visit --calendars FILE release TECHNICIAN HOLD",
      ]
    expect since.outgoing_calls("PUT").size == 2 and since.outgoing_calls("DELETE").size == 2
  })
}
