// Holds that have been asked for. The only ways to be rid of one are `keep_all` and `release_all`.
import tasks
import ./calendars { Calendars, HoldFailure, HoldId, interrupted }
import ./deadline { Deadline }
import ./dispatcher { say_out_of_time }
import ./plan { Slot }
import ./stopping { Timing }

pub type State = granted | confirmed | failed(HoldFailure)
pub unique type Hold { pub readonly id: HoldId, pub readonly state: State } must finish

fn State.may_be_held(self) -> Bool {
  if self is :failed(failure) { failure.may_be_held } else { true }
}

// A hold that a calendar may still have, because it didn't acknowledge the release.
pub data Leftover { id: HoldId, reason: Text }

// Returns a Hold whatever the answer is.
pub fn request(id: HoldId, slot: Slot, address: Str) -> Hold {
  state: State = match Calendars.hold(id, slot, address) {
    :granted => :granted
    :failed(failure) => :failed(failure)
    :timed_out | :canceled | :malformed =>
      :failed(HoldFailure { reason: interrupted, is_taken: false, may_be_held: true })
  }

  Hold { id, state }
}

// Returns the reason if it fails. Success doesn't finish the hold, which has to be released if
// another technician's confirmation fails.
pub fn Hold.confirm(edit self) -> Text? {
  match Calendars.confirm(@id) {
    :confirmed => @state = :confirmed
    :failed(reason) => return reason
    :timed_out | :canceled | :malformed => return interrupted
  }

  none
}

pub fn keep_all(take holds: List<Hold>) {
  proved require every hold in holds { hold.state is :confirmed }

  for hold in take holds { Hold { .. } = take hold }
}

pub spec fn failed_to_release(id: HoldId) -> Bool {
  any Calendars.release(asked) returned answer { asked == id and answer is not :released }
}

// Releases every hold, and returns those that may be left. The releases go out together, so that a
// calendar that has stopped answering doesn't delay the others. They go on past `deadline`, and the
// Timing says whether they did.
pub fn release_all(take holds: List<Hold>, deadline: Deadline) -> (List<Leftover>, Timing) {
  claim never uses Calendars except [Calendars.release]
  claim every hold in holds { Calendars.release(hold.id) called }
  claim every hold in holds {
    (hold.state is :failed(failure) and not failure.may_be_held)
      or Calendars.release(hold.id) returned :released
      or any leftover in result.0 { leftover.id == hold.id }
  }

  // There's no false alarm: a hold is only listed if a release of it failed.
  claim every leftover in result.0 { failed_to_release(leftover.id) }

  claim say_out_of_time.calls.size == if result.1 is :out_of_time { 1 } else { 0 }

  var asked = List<(HoldId, State)>()
  for at, hold in take holds {
    invariant asked.size == at
    invariant every i in 0..at { asked[i] == ((old holds)[i].id, (old holds)[i].state) }

    Hold { id, state } = take hold
    asked.push((id, state))
  }

  (failures, timing) = stopping.watch_limit_during(deadline, () => {
    tasks.map(asked, max_tasks: calendars.max_calls_at_once, ((id, _)) => release(id))
  })

  prove every i in 0..asked.size {
    failures[i] is not none or Calendars.release(asked[i].0) returned :released
  }

  prove every i in 0..asked.size { failures[i] is none or failed_to_release(asked[i].0) }

  var leftovers = List<Leftover>()
  for at, (id, state) in asked {
    if failures[at] is some(reason) and state.may_be_held() {
      leftovers.push(Leftover { id, reason })
    }
  }

  (leftovers, timing)
}

// Returns the reason if it fails. It's sent even if the booking failed by being canceled.
pub fn release(id: HoldId) -> Text? {
  match tasks.uncanceled(forever, () => Calendars.release(id)) {
    :released => none
    :failed(reason) => reason
    :timed_out | :canceled | :malformed => interrupted
  }
}
