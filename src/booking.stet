// Books a set of slots, all or none: holds each in order, and then confirms each in order.
import ./calendars { HoldId }
import ./holds { Hold, Leftover }
import ./plan { Slot }

pub type Step = hold | confirm

// The first call that failed.
pub data Failure { step: Step, technician: Text, reason: Text }

pub type Outcome = booked | failed(Failure, leftovers: List<Leftover>)

// `booking` names this attempt, and must never have been used before.
pub fn book(booking: Str, address: Str, slots: [Slot]) -> Outcome {
  require plan.keeps_order_and_gaps(slots)

  var asked = List<Hold>()
  for at, slot in slots {
    technician = slot.job.technician
    (hold, problem) = holds.request(HoldId(booking, at, technician), slot, address)
    asked.push(take hold)
    if problem is some(reason) {
      return :failed(Failure { step: :hold, technician, reason }, holds.release_all(take asked))
    }
  }

  for at, slot in slots {
    if asked[at].confirm() is some(reason) {
      failure = Failure { step: :confirm, technician: slot.job.technician, reason }
      return :failed(failure, holds.release_all(take asked))
    }
  }

  holds.keep_all(take asked)
  :booked
}
