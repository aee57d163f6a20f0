import sim
import tasks
import ./calendars { Calendars }
import ./samples { at, job }
import ./visit { Period }

fn failed_hold(is_taken: Bool, may_be_held: Bool) -> Calendars.hold {
  :failed(HoldFailure { reason: "no", is_taken, may_be_held })
}

// Calendars that grant everything, and remember what they hold.
shared type Diaries {
  held: Set<HoldId> = Set(),
  confirmed: Set<HoldId> = Set(),
  released: Set<HoldId> = Set(),
}

Diaries is Calendars {
  fn free_periods(
    self,
    _technician: Str,
    window: Period,
    _decode_by: Deadline,
  ) -> Calendars.free_periods {
    :listed([window])
  }

  fn hold(edit self, id: HoldId, _slot: Slot, _address: Str) -> Calendars.hold {
    if @released.has(id) or sim.should_fail("hold") {
      return failed_hold(is_taken: false, may_be_held: false)
    }

    @held.add(id)
    :granted
  }

  fn confirm(edit self, id: HoldId) -> Calendars.confirm {
    if not @held.has(id) or sim.should_fail("confirm") { return :failed("expired") }
    @confirmed.add(id)
    :confirmed
  }

  fn release(edit self, id: HoldId) -> Calendars.release {
    if sim.should_fail("release") { return :failed("down") }
    @held.swap_remove(id)
    @confirmed.swap_remove(id)
    @released.add(id)
    :released
  }
}

with Calendars = Diaries {}

const crew: List<Text> = ["ann", "bob", "ann"]

fn id_of(position: Size) -> HoldId {
  HoldId { technician: crew[position], name: "b-{position + 1}" }
}

fn book_crew() -> Outcome {
  slots = List.filled_by(3, i => Slot { job: job(crew[i], 60), start: at(60 * i) })
  book("b", "1 Quay Street", slots)
}

fn expect_safe_calls(outcome: Outcome) {
  expect before Calendars.confirm(_) {
    every i in 0..3 { Calendars.hold(id_of(i)) returned :granted }
  }

  if outcome is :booked {
    expect Calendars.release never called
  } else {
    expect Calendars.release.calls.size == Calendars.hold.calls.size
    expect Calendars.hold.calls.all(call => Calendars.release(call.args.id) called)
  }
}

test "the slots are held in order, and then confirmed in order" {
  outcome = book_crew()
  expect outcome == :booked
  expect Calendars.hold.calls.map(call => (call.args.id, call.args.slot.start))
    == [(id_of(0), at(0)), (id_of(1), at(60)), (id_of(2), at(120))]
  expect Calendars.confirm.calls.map(call => call.args.id) == [id_of(0), id_of(1), id_of(2)]
  expect_safe_calls(outcome)
}

test "a hold that fails in any way is released, with those before it" {
  failing = each(0..3)
  for _ in 0..failing { Calendars.hold.answer_next(:granted) }
  answer: Calendars.hold =
    each(failed_hold(each(true, false), each(true, false)), :timed_out, :malformed)
  Calendars.hold.answer_next(answer)

  outcome = book_crew()
  expect outcome is :failed(failure, [], _)
    and failure.call is :hold(_)
    and failure.technician == crew[failing]
    and failure.is_taken() == (answer is :failed(HoldFailure { is_taken: true, .. }))
  expect Calendars.hold.calls.size == failing + 1
  expect Calendars.confirm never called
  expect before Calendars.release(_) { not (last Calendars.hold returned :granted) }
  expect_safe_calls(outcome)
}

test "a failed confirmation releases every hold, even those that were confirmed" {
  failing = each(0..3)
  for _ in 0..failing { Calendars.confirm.answer_next(:confirmed) }
  Calendars.confirm.answer_next(each(:failed("expired"), :timed_out, :malformed))

  outcome = book_crew()
  expect outcome is :failed(failure, [], _)
    and failure.call is :confirm(_)
    and failure.technician == crew[failing]
  expect Calendars.confirm.calls.size == failing + 1 and Calendars.held.is_empty()
  expect before Calendars.release(_) {
    Calendars.confirm called and not (last Calendars.confirm returned :confirmed)
  }

  expect_safe_calls(outcome)
}

test "a failed release is reported, and doesn't stop the others" {
  Calendars.confirm.answer_next(:failed("expired"))
  Calendars.release.answer_next(:failed("down"))
  expect book_crew() is :failed(_, [leftover], _)
    and leftover.reason == "down"
    and Calendars.held.keys() == [leftover.id]
}

test "a failed release leaves a hold only if the calendar may have granted it" {
  may_be_held = each(true, false)
  Calendars.hold.answer_next(failed_hold(is_taken: each(true, false), may_be_held))
  Calendars.release.answer_next(:failed("down"))
  expect book_crew() is :failed(_, leftovers, _) and leftovers.is_empty() != may_be_held
}

test "whatever fails, the visit is booked whole, or each slot that's left is reported" {
  outcome = simulate(() => tasks.limit_waits(1ms * Sim.below(100), book_crew))
  expect_safe_calls(outcome)
  match outcome {
    :booked => expect Calendars.confirmed.size == 3
    :failed(_, leftovers, _) =>
      expect Calendars.held.all(id => leftovers.any(left => left.id == id))
  }
}
