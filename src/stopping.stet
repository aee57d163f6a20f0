// How a booking is stopped, by a signal or by --limit. Either one cancels the booking's task, and
// what that ends depends on the work:
// - Reading, holding and confirming end at once, as planning does in `compute_until_stopped`.
// - Decoding and sorting a list end only at the limit, in `compute_until_limit`.
// - Releases never end early, so they run in `watch_limit_during`, which tells the dispatcher on
//   time.
import cores
import tasks
import ./deadline { Deadline }
import ./dispatcher

// The failure of any work that a stop cut short, or kept from starting.
pub data Stopped {}

// Fails if a signal has come, or the limit has passed. If that was during a computation, it's only
// noticed at a real wait, which a sleep of 0s isn't.
pub fn check() {
  if tasks.sleep(1ms) is not :woke { fail Stopped {} }
}

// Runs `work` on another thread, since on this one it would keep a stop from being noticed. Any
// cancel stops it.
pub inline fn compute_until_stopped<R: Copy + Owned>(work: pure fn() -> R) -> R {
  cores.compute(work) else fail Stopped {}
}

// The same, but only the limit stops it. It's for a list that has arrived: the search cancels its
// reads halfway to the limit, which mustn't lose that list. A task can't tell that cancel from a
// signal's, so a signal waits too.
pub inline fn compute_until_limit<R: Copy + Owned, E: Copy>(
  deadline: Deadline,
  work: pure fn() -> R fails E,
) -> R {
  computed = tasks.uncanceled(forever, () => deadline.enforce(() => cores.compute(work)))
  computed else fail Stopped {}
}

// After :out_of_time, the dispatcher has been told that the visit isn't booked.
pub type Timing = in_time | out_of_time

// This is the only place that says "out of time".
fn announce_if_late(deadline: Deadline) -> Timing {
  if not deadline.has_passed() { return :in_time }
  dispatcher.say_out_of_time()
  :out_of_time
}

// Tells the dispatcher what stopped a search. If both have come, the limit is the reason.
pub fn report(deadline: Deadline) {
  if announce_if_late(deadline) is :in_time { dispatcher.say_stopped_by_signal() }
}

// Runs `cleanup` to its end, even after a stop. If the limit passes first, or already has, the
// dispatcher is told right then.
pub inline fn watch_limit_during<R>(deadline: Deadline, cleanup: fn() -> R) -> (R, Timing) {
  tasks.uncanceled(forever, () => tasks.race(cleanup, () => {
    deadline.wait()
    announce_if_late(deadline)
  }))
}
