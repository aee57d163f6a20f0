// Searches for slots and books them, and starts again if someone else takes one first.
import uuid
import ./booking
import ./calendars { Calendars }
import ./deadline { Deadline }
import ./dispatcher { say_out_of_time }
import ./holds { Leftover }
import ./plan { Slot }
import ./search { Notice }
import ./stopping { Stopped, Timing }
import ./visit { Visit }

pub type Attempts = Int where 1 <= it <= 20

// What the attempts came to. A failure has been reported, but a booking is still to be printed.
pub type Verdict = booked(id: Text, slots: List<Slot>) | not_booked | may_be_held

pub spec fn has_left_a_hold() -> Bool {
  any booking.book(_, _, _, _) returned :failed(_, leftovers, _) { not leftovers.is_empty() }
}

// Whether every booking so far lost a slot to someone else, and ended in time with no hold left.
spec fn have_all_lost_a_slot() -> Bool {
  every booking.book(_, _, _, _) returned outcome {
    outcome is :failed(failure, leftovers, :in_time) and failure.is_taken() and leftovers.is_empty()
  }
}

// Whether every hold so far was certainly refused or never sent, or has since been released.
spec fn is_nothing_held() -> Bool {
  after Calendars.hold(id, _, _) returned answer {
    calendars.rules_out_a_hold(answer) or Calendars.release(id) returned :released
  }
}

pub fn make_attempts(
  wanted: Visit,
  notice: Notice,
  attempts: Attempts,
  deadline: Deadline,
) -> Verdict {
  // A visit is never held twice, and exit code 1 never leaves a slot held.
  claim before booking.book(_, _, _, _) { is_nothing_held() }
  claim if result is :not_booked { is_nothing_held() }

  // Only a slot that was taken starts a new attempt, and only within the limit.
  claim before search.find_slots(_, _, _) { have_all_lost_a_slot() }
  claim search.find_slots.calls.size <= attempts

  // Each attempt holds the slots of a search of its own.
  claim before booking.book(_, _, slots, _) {
    last search.find_slots returned found and found.slots == slots
  }

  claim before booking.book(_, _, _, _) {
    after booking.book(_, _, _, _) returned _ { search.find_slots called }
  }

  // "Out of time" is final: it's said once at most, and no attempt starts or succeeds after it.
  claim say_out_of_time.calls.size <= 1
  claim before search.find_slots(_, _, _) { say_out_of_time never called }
  claim before booking.book(_, _, _, _) { say_out_of_time never called }
  claim if result is :booked(_, _) { say_out_of_time never called }

  // It doesn't give up early.
  claim if have_all_lost_a_slot() {
    booking.book.calls.size == attempts or search.find_slots failed _ or stopping.check failed _
  }

  claim (result is :booked(_, _)) == (booking.book returned :booked)
  claim (result is :may_be_held) == has_left_a_hold()
  claim result is :not_booked or search.find_slots never failed

  for earlier in 0..attempts {
    // Each earlier attempt lost a slot and left nothing.
    invariant have_all_lost_a_slot() and is_nothing_held()

    // Each made one search and one booking.
    invariant booking.book.calls.size == earlier and search.find_slots.calls.size == earlier
    invariant search.find_slots never failed and say_out_of_time never called

    slots = look_for_slots(wanted, notice, deadline) else {
      if earlier > 0 { dispatcher.say_nothing_held() }
      return :not_booked
    }

    id = "{uuid.v4(Random.bytes(16))}"

    // This comes first, so that the holds can be found even if the program is killed.
    dispatcher.say_holding(id)
    match booking.book(id, wanted.address, slots, deadline) {
      :booked => return :booked(id, slots)
      :failed(failure, [], :in_time) if failure.is_taken() =>
        dispatcher.say_slot_taken(failure.technician)
      :failed(failure, leftovers, timing) => return report_failure(failure, leftovers, timing)
    }
  }

  dispatcher.say_gave_up(attempts)
  dispatcher.say_nothing_held()
  :not_booked
}

// Returns the slots to hold, or else says why there are none.
fn look_for_slots(wanted: Visit, notice: Notice, deadline: Deadline) -> List<Slot>? {
  found = search_unless_stopped(wanted, notice, deadline) catch e {
    match e {
      Stopped(_) => stopping.report(deadline)
      search.NoSlots(reason) => dispatcher.say_no_slots(reason)
    }

    return none
  }

  dispatcher.say_unread(found.unread)
  found.slots
}

fn search_unless_stopped(wanted: Visit, notice: Notice, deadline: Deadline) -> search.Found {
  // An earlier attempt's releases go on through a signal, but no calendar is read after one.
  stopping.check()

  found = search.find_slots(wanted, notice, deadline) catch e {
    // A stop fails the reads that are under way, which isn't the calendars' fault.
    stopping.check()
    fail e
  }

  // A search can succeed in spite of a stop that comes near its end, and no hold may follow that.
  stopping.check()
  found
}

fn report_failure(failure: booking.Failure, leftovers: [Leftover], timing: Timing) -> Verdict {
  claim if leftovers.is_empty() { result is :not_booked } else { result is :may_be_held }

  dispatcher.say_failure(failure, timing)
  if leftovers.is_empty() {
    dispatcher.say_nothing_held()
    return :not_booked
  }

  dispatcher.say_leftovers(leftovers)
  :may_be_held
}
