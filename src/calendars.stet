// What a booking asks of the technicians' calendars. The Text in a result says what went wrong.
import uuid
import ./deadline { Deadline }
import ./plan { Slot }
import ./visit { Period }

// The name is chosen here and not by the calendar, so a hold can be released even if its request
// was never answered.
pub data HoldId { technician: Text, name: Text }

// A visit's holds are numbered from 1, since one technician may have several of its jobs.
pub fn HoldId.new(booking: Str, position: Size, technician: Str) -> HoldId {
  claim result.technician == technician

  HoldId { technician, name: "{booking}-{position + 1}" }
}

// Whether this is a booking's id as it's printed, a hyphen, and a number from 1 with no leading
// zero.
pub fn is_hold_name(name: Str) -> Bool {
  (booking, some(number)) = name.cut_last('-') else return false
  uuid.parse(booking) is some(id)
    and "{id}" == booking
    and number.get(0) is some('1'..='9')
    and number.bytes.all(byte => byte.is_digit())
}

// No two jobs of a visit share a hold, even on one server, so none can pass for another's grant.
pub proof fn holds_differ(booking: Str, first: Size, second: Size, one: Str, other: Str) {
  require first != second
  claim HoldId(booking, first, one).name != HoldId(booking, second, other).name
}

// A hold that wasn't seen to be granted. Both facts can be true, as after a 409 that follows an
// unanswered try.
pub data HoldFailure {
  reason: Text,
  is_taken: Bool,     // The calendar said that someone else has the slot.
  may_be_held: Bool,  // The calendar may have granted the hold all the same, or may yet.
}

// Whether this answer shows for certain that the hold was refused or never sent.
pub spec fn rules_out_a_hold(answer: Calendars.hold) -> Bool {
  answer is :failed(failure) and not failure.may_be_held
}

pub spec fn says_taken(answer: Calendars.hold) -> Bool {
  answer is :failed(failure) and failure.is_taken
}

pub port Calendars {
  // A list that has arrived is decoded even if the call is canceled, until `decode_by`. The call
  // ends as :canceled if it's canceled before a list arrives, or `decode_by` passes.
  free_periods(technician: Str, window: Period, decode_by: Deadline) within forever
    -> listed(List<Period>) | failed(Text)

  hold(id: HoldId, slot: Slot, address: Str) within forever -> granted | failed(HoldFailure)

  // A confirmation that failed may still have taken effect.
  confirm(id: HoldId) within forever -> confirmed | failed(Text)

  // Frees the slot even if it was confirmed, and bars a request for this id that arrives later.
  release(id: HoldId) within forever -> released | failed(Text)
}

// Each call takes a connection, and a release that can't get one would leave its slot held.
pub const max_calls_at_once = 32

// What to say of a call that ended with no result from the provider.
pub const interrupted: Str = "the call was interrupted"
