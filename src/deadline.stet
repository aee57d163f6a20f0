// The time at which a booking, or a part of one, has to stop waiting.
import tasks

pub type Deadline { end: MonotonicTime }

pub const no_deadline = Deadline { end: MonotonicTime.distant_future() }

pub fn Deadline.after(limit: Duration?) -> Deadline {
  if limit is some(length) { Deadline { end: Clock.monotonic() + length } } else { no_deadline }
}

fn Deadline.time_left(self) -> Duration { @end - Clock.monotonic() }

pub fn Deadline.has_passed(self) -> Bool { @time_left() <= 0s }

// Returns the deadline for half of the time that's left now.
pub fn Deadline.halfway(self) -> Deadline { Deadline.after(@time_left() / 2) }

// Waits until the deadline has passed, or the task is canceled.
pub fn Deadline.wait(self) {
  while not @has_passed() and tasks.sleep(@time_left()) is :woke {}
}

// Runs `work`, and cancels its waits when the deadline passes. Unlike with `tasks.limit_waits`, the
// HTTP client can't see that coming, and so doesn't leave out a try that it would otherwise make.
pub inline fn Deadline.enforce<R, E>(self, work: fn() -> R fails E) -> R {
  tasks.cancel_when(work, () => @wait())
}
