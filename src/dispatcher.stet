// Tells the dispatcher how things are going. A booked visit goes to standard output, and all else
// to standard error.
import io
import printf
import system { unquoted_line }
import time
import ./booking { Failure }
import ./calendars { HoldId }
import ./holds { Leftover }
import ./plan { Slot }
import ./search { NoSlots, Unread }
import ./stopping { Timing }

fn say(message: LogLine) { Log.line("book-visit: {message}") }

pub fn say_bad_input(message: LogLine) { say(message) }

// ## The search

pub fn say_unread(calendars: [Unread]) {
  for calendar in calendars { say(cannot_read(calendar)) }
}

pub fn say_no_slots(reason: NoSlots) {
  no_room: LogLine = "not booked: the jobs don't fit the technicians' free time in the window"
  match reason {
    :window_over => say("not booked: the customer's window is over")
    :too_little_notice =>
      say("not booked: there isn't enough notice: --notice leaves none of the customer's window")
    :no_room(none) => say(no_room)
    :no_room(some(start)) =>
      say("{no_room}, from {time.Timestamp.of(start)}, the first start that --notice allows")
    :unreadable(unread) => for calendar in unread { say("not booked: {cannot_read(calendar)}") }
  }
}

fn cannot_read(calendar: Unread) -> LogLine {
  "can't read the calendar for {calendar.technician}: {unquoted_line(calendar.reason)}"
}

// ## An attempt

pub fn say_holding(booking_id: Str) { say("holding slots for booking {booking_id}") }

pub fn say_slot_taken(technician: Str) {
  say("the slot for {technician} was taken by someone else")
}

// "Not booked" is left out if it was already said, as time ran out.
pub fn say_failure(failure: Failure, timing: Timing) {
  problem: LogLine = match failure.call {
    :hold(hold) => "can't hold the slot for {failure.technician}: {unquoted_line(hold.reason)}"
    :confirm(reason) => "can't confirm the slot for {failure.technician}: {unquoted_line(reason)}"
  }

  if timing is :out_of_time { say(problem) } else { say("not booked: {problem}") }
}

// ## How it ended

pub fn say_gave_up(attempts: Int) {
  say("not booked: gave up after {unquoted_line(attempts.with_noun("attempt", "attempts"))}")
}

pub fn say_out_of_time() { say("not booked: out of time") }
pub fn say_stopped_by_signal() { say("not booked: stopped by a signal") }
pub fn say_nothing_held() { say("no slots are held") }

pub fn say_leftovers(leftovers: [Leftover]) {
  for leftover in leftovers {
    reason = unquoted_line(leftover.reason)
    HoldId { technician, name } = leftover.id
    say("the calendar for {technician} may still have the hold {name}: {reason}")
  }

  say("to try again, use: book-visit --calendars FILE release TECHNICIAN HOLD")
}

// Returns whether the slots could be printed.
pub fn print_booking(id: Str, slots: [Slot]) -> Bool {
  var text = "Booked {id}\n"
  for slot in slots {
    who_and_what = printf.replace_control_chars("{slot.technician()}: {slot.job.task}")
    text.add("{time.Timestamp.of(slot.start)} to {time.Timestamp.of(slot.end())}  {who_and_what}\n")
  }

  io.write_stdout(text) catch e {
    say("booked {id}, but its slots can't be printed: {e}")
    return false
  }

  true
}
