// Books a set of slots, all or none: holds each in order, and then confirms each in order.
import ./calendars { Calendars, HoldFailure, HoldId }
import ./deadline { Deadline, no_deadline }
import ./dispatcher { say_out_of_time }
import ./holds { Hold, Leftover }
import ./plan { Slot }
import ./stopping { Timing }

pub type FailedCall = hold(HoldFailure) | confirm(reason: Text)

// The first call that failed.
pub data Failure { technician: Text, call: FailedCall }

pub fn Failure.is_taken(self) -> Bool { @call is :hold(failure) and failure.is_taken }

pub type Outcome = booked | failed(Failure, leftovers: List<Leftover>, Timing)

spec fn id_at(booking: Str, slots: [Slot], at: Int) -> HoldId {
  HoldId(booking, at, slots[at].technician())
}

// `booking` names this attempt, and must never have been used before. The caller enforces
// `deadline`, and it's announced here because the releases may go on long after it.
pub fn book(
  booking: Str,
  address: Str,
  slots: [Slot],
  deadline: Deadline = no_deadline,
) -> Outcome {
  proved require plan.keeps_order_and_gaps(slots)

  // The holds are for exactly these slots, in their order.
  claim before Calendars.hold(id, slot, place) {
    at = Calendars.hold.calls.size
    at < slots.size and id == id_at(booking, slots, at) and slot == slots[at] and place == address
  }

  // Nothing is confirmed until every hold has been granted.
  claim before Calendars.confirm(_) {
    every at in 0..slots.size { Calendars.hold(id_at(booking, slots, at)) returned :granted }
  }

  // After a failure, every hold that was asked for is released, and none is asked for afterward.
  claim if result is :failed(_, _, _) {
    after Calendars.hold(id, _, _) returned _ { Calendars.release(id) called }
  }

  claim before Calendars.hold(_, _, _) { Calendars.release never called }
  claim before Calendars.confirm(_) { Calendars.release never called }

  // A visit that's reported as booked is confirmed in full, and stays that way.
  claim if result is :booked {
    (every at in 0..slots.size {
      Calendars.confirm(id_at(booking, slots, at)) returned :confirmed
    }) and Calendars.release never called
  }

  // A booking fails only if a calendar didn't grant or didn't confirm.
  claim if result is :failed(_, _, _) {
    (any Calendars.hold(_, _, _) returned answer { answer is not :granted })
      or (any Calendars.confirm(_) returned answer { answer is not :confirmed })
  }

  // A slot is reported as taken just if a calendar refused its hold for that.
  claim (result is :failed(failure, _, _) and failure.is_taken())
    == (any Calendars.hold(_, _, _) returned answer { calendars.says_taken(answer) })

  // No technician's time stays blocked without the dispatcher being told.
  claim if result is :failed(_, leftovers, _) {
    after Calendars.hold(id, _, _) returned answer {
      calendars.rules_out_a_hold(answer)
        or Calendars.release(id) returned :released
        or any leftover in leftovers { leftover.id == id }
    }
  }

  // The dispatcher is only sent after a hold whose release failed.
  claim if result is :failed(_, leftovers, _) {
    every leftover in leftovers { holds.failed_to_release(leftover.id) }
  }

  // Once the dispatcher has heard that time ran out, nothing is held or confirmed, and it fails.
  claim before Calendars.hold(_, _, _) { say_out_of_time never called }
  claim before Calendars.confirm(_) { say_out_of_time never called }
  claim say_out_of_time.calls.size == if result is :failed(_, _, :out_of_time) { 1 } else { 0 }

  var asked = List<Hold>()
  for at, slot in slots {
    invariant asked.size == at and Calendars.hold.calls.size == at
    invariant every i in 0..at {
      asked[i].id == id_at(booking, slots, i) and asked[i].state is :granted
    }

    invariant every Calendars.hold(id, _, _) returned _ {
      any hold in asked { hold.id == id }
    }

    technician = slot.technician()
    asked.push(holds.request(HoldId(booking, at, technician), slot, address))
    if asked[at].state is :failed(failure) {
      call = FailedCall.hold(failure)
      (leftovers, timing) = holds.release_all(take asked, deadline)
      return :failed(Failure { technician, call }, leftovers, timing)
    }
  }

  for at, slot in slots {
    if asked[at].confirm() is some(reason) {
      (leftovers, timing) = holds.release_all(take asked, deadline)
      failure = Failure { technician: slot.technician(), call: :confirm(reason) }
      return :failed(failure, leftovers, timing)
    }
  }

  holds.keep_all(take asked)
  :booked
}
