// book-visit --calendars FILE book VISIT
// book-visit --calendars FILE release TECHNICIAN HOLD
//
// Books several technicians for one visit, all or none. README.md has the files' formats. This
// file connects the parts, chooses the exit code, and has the claims about the whole program.
import cli
import client
import sockets
import web { Http }
import ./attempts { Attempts, has_left_a_hold, make_attempts }
import ./booking
import ./calendars { Calendars, HoldId, is_hold_name }
import ./config { Config }
import ./deadline { Deadline }
import ./dispatcher { print_booking, say_out_of_time }
import ./holds { Leftover }
import ./inputs { load_servers, read_visit }
import ./options { Options }
import ./search { Notice }
import ./servers { Servers }
import ./stopping
import ./visit { Visit }

// A panic in the middle of a booking would skip its releases.
must only panic explicitly

// The only slots that are ever held are those that the search found for the visit that was read,
// and they're held for that visit's address.
claim before booking.book(_, address, slots, _) {
  any visit.parse(_) returned wanted {
    address == wanted.address and any search.find_slots(sought, _, _) returned found {
      sought == wanted and found.slots == slots
    }
  }
}

// The search gets the notice that --notice gave.
claim before search.find_slots(_, notice, _) {
  any cli.read<Options>(_, _, _, _, _) returned options { notice == options.notice }
}

// The limit on attempts is the one that --attempts gave.
claim before make_attempts(_, _, attempts, _) {
  any cli.read<Options>(_, _, _, _, _) returned options { attempts == options.attempts }
}

// The calendars' clients get the servers that were looked up, and the limit that --timeout gave.
claim before Servers.new(sites, timeout) {
  (any Config.sites(_, _) returned known { identical(known, sites) })
    and any cli.read<Options>(_, _, _, _, _) returned options { timeout == options.timeout }
}

// Every hold has a name that `release` accepts.
claim before Calendars.hold(id, _, _) { is_hold_name(id.name) }

// Nothing reaches a server except by the port, so the claims about its calls cover every request.
claim never uses network except [
  Calendars.free_periods,
  Calendars.hold,
  Calendars.confirm,
  Calendars.release,
]

claim never uses say_out_of_time except [stopping.announce_if_late]
claim never uses booking.book except [make_attempts]
claim never uses Calendars.hold except [booking.book]
claim never uses Calendars.confirm except [booking.book]
claim never uses Calendars.release except [booking.book, release_hold]

table Exit       | code: u8 {
  done           | 0
  not_booked     | 1
  bad_input      | 2
  may_be_held    | 3
  booked_unshown | 4
}

// Whether this is README.md's exit code for what the searches and bookings so far came to.
spec fn is_exit_for_bookings(exit: Exit) -> Bool {
  (exit is :done | :booked_unshown) == (booking.book returned :booked)
    and (exit is :may_be_held) == has_left_a_hold()
    and exit is not :bad_input
    and (exit is :not_booked or search.find_slots never failed)
}

fn book_visit(wanted: Visit, notice: Notice, attempts: Attempts, deadline: Deadline) -> Exit {
  claim is_exit_for_bookings(result)

  // A signal fails the call that's under way, and so the holds are released. The exit code then
  // says what became of them, which ending by the signal wouldn't. That goes for the report too,
  // which may have to wait for its reader.
  (exit, _) = sockets.until_signal([:int, :term, :hup], forever, () => {
    // The limit fails a call in the same way, but mustn't stop a booked visit from being printed.
    match deadline.enforce(() => make_attempts(wanted, notice, attempts, deadline)) {
      :booked(id, slots) => if print_booking(id, slots) { Exit.done } else { Exit.booked_unshown }
      :not_booked => Exit.not_booked
      :may_be_held => Exit.may_be_held
    }
  })

  exit
}

fn release_hold(id: HoldId) -> Exit {
  claim Calendars.release(id) called
  claim result
    == if Calendars.release(id) returned :released { Exit.done } else { Exit.may_be_held }

  reason = holds.release(id) else return :done
  dispatcher.say_leftovers([Leftover { id, reason }])
  :may_be_held
}

fn run(options: Options) -> Exit {
  with Http = client.new_pool(quiet: true) {
    match options.command {
      :book(file) => {
        wanted = read_visit(file)
        technicians = wanted.technicians()
        with Calendars = load_servers(options, technicians) {
          book_visit(wanted, options.notice, options.attempts, Deadline.after(options.limit))
        }
      }
      :release(technician, name) => with Calendars = load_servers(options, [technician]) {
        release_hold(HoldId { technician, name })
      }
    }
  }
}

fn main() -> u8 {
  // A run books one visit or makes one release, at most.
  claim make_attempts.calls.size + release_hold.calls.size <= 1

  // The exit code is README.md's for what happened.
  claim every booking.book(_, _, _, _) returned outcome {
    match outcome {
      :booked => result is 0 | 4
      :failed(_, leftovers, _) => leftovers.is_empty() or result == 3
    }
  }

  claim every make_attempts(_, _, _, _) returned verdict {
    (verdict is :not_booked) == (result == 1)
  }

  claim if result == 3 { release_hold called or has_left_a_hold() }

  claim if search.find_slots failed _ { result == 1 }
  claim every release_hold(_) returned exit {
    result == if exit is :done { 0 } else { 3 }
  }

  // A customer who was told that time ran out never turns out to have a visit.
  claim if say_out_of_time called { result is 1 | 3 and print_booking never called }

  claim if result == 4 { booking.book returned :booked }
  claim if result == 0 { booking.book returned :booked or holds.release returned none }
  claim if result == 2 {
    search.find_slots never called and holds.release never called
  }

  options = cli.read<Options>("book-visit") catch e { return cli.report(e) }
  exit = run(options) catch e {
    dispatcher.say_bad_input(e.message)
    Exit.bad_input
  }

  exit.code
}
