// Asks the technicians' calendars when they're free, and plans the visit. It holds nothing.
import tasks
import ./calendars { Calendars }
import ./deadline { Deadline, no_deadline }
import ./free_time { FreeTime, covers_all }
import ./plan { Crew, Slot }
import ./stopping { Stopped }
import ./visit { Period, Visit }

// The least time that a technician gets, from when the calendars have answered to a slot's start.
pub type Notice = Duration where it >= 0s, "can't be negative"

// A calendar that couldn't be read.
pub data Unread { technician: Text, reason: Text }

// The slots go by the other calendars, if some are `unread`.
pub data Found { slots: List<Slot>, unread: List<Unread> }

pub type NoSlots =
  | window_over
  | too_little_notice
  | no_room(moved_to: Moment?)  // This has the search's start, if the notice moved it.
  | unreadable(List<Unread>)    // The rest have no room, but these might.

// The first time that a slot may have. If the window starts before the notice ends, that's the
// first whole minute from the notice's end on.
spec fn opening(visit: Visit, now: Moment, notice: Duration) -> Moment {
  if visit.window.start - now >= notice { visit.window.start } else { (now + notice).round_up(1m) }
}

// Whether these slots would do for the customer and give the notice, if the technicians were free.
spec fn suits(slots: [Slot], visit: Visit, now: Moment, notice: Duration) -> Bool {
  slots.size == visit.jobs.size
    and (every i in 1..slots.size { plan.follows(slots[i - 1], slots[i]) })
    and every at, slot in slots {
      slot.job == visit.jobs[at]
        and opening(visit, now, notice) <= slot.start
        and visit.window.end - slot.start >= slot.job.length()
    }
}

// Whether the calendar of the slot's own technician listed all of it as free.
spec fn was_listed_free(slot: Slot) -> Bool {
  any Calendars.free_periods(technician, _, _) returned :listed(periods) {
    technician == slot.technician() and covers_all(periods, slot.start, slot.job.length())
  }
}

// Whether this technician's calendar sent a list that leaves out some of the slot.
spec fn was_listed_busy(technician: Str, slot: Slot) -> Bool {
  any Calendars.free_periods(asked, _, _) returned :listed(periods) {
    asked == technician and not covers_all(periods, slot.start, slot.job.length())
  }
}

// Whether this technician's calendar was asked for its free time, and gave no list.
spec fn was_unreadable(technician: Str) -> Bool {
  any Calendars.free_periods(asked, _, _) returned answer {
    asked == technician and answer is not :listed(_)
  }
}

spec fn is_named(unread: [Unread], technician: Str) -> Bool {
  any calendar in unread { calendar.technician == technician }
}

// Whether `unread` has every calendar that gave no list, and no other.
spec fn are_all_unreadable(unread: [Unread]) -> Bool {
  (every calendar in unread { was_unreadable(calendar.technician) })
    and every Calendars.free_periods(asked, _, _) returned answer {
      answer is :listed(_) or is_named(unread, asked)
    }
}

// Whether this technician can't be given the slot, by what their calendar said or failed to.
spec fn was_ruled_out(technician: Str, slot: Slot) -> Bool {
  was_listed_busy(technician, slot) or was_unreadable(technician)
}

// A calendar whose list hasn't come by halfway to `deadline` counts as one that can't be read. It
// fails with NoSlots, or with Stopped.
pub fn find_slots(visit: Visit, notice: Notice, deadline: Deadline = no_deadline) -> Found {
  claim never uses Calendars except [Calendars.free_periods]

  // Each job gets one slot, which is inside the customer's window.
  claim if succeeds {
    result.slots.size == visit.jobs.size
      and plan.keeps_order_and_gaps(result.slots)
      and every at, slot in result.slots {
        slot.job == visit.jobs[at]
          and slot.end() - slot.start == slot.job.length()
          and visit.window.start <= slot.start < slot.end() <= visit.window.end
      }
  }

  // However long a calendar takes to answer, every technician gets the whole notice after that.
  claim if succeeds {
    after Calendars.free_periods(_, _, _) returned _ {
      any Clock.now returned now {
        every slot in result.slots { slot.start - now >= notice }
      }
    }
  }

  // The calendars are asked about all that the notice leaves of the window, and only their free
  // time is used.
  claim before Calendars.free_periods(_, asked, _) {
    asked.end == visit.window.end
      and any Clock.now returned now { asked.start == opening(visit, now, notice) }
  }

  claim if succeeds {
    every slot in result.slots {
      slot.job.technicians.has(slot.technician()) and was_listed_free(slot)
    }
  }

  // Nobody gets a job if someone before them in its list was free for the same slot.
  claim if succeeds {
    every slot in result.slots {
      every choice in 0..slot.choice { was_ruled_out(slot.job.technicians[choice], slot) }
    }
  }

  // Slots that suit the customer are only passed over if a calendar shows one of them as busy, or
  // can't be read. Otherwise the visit fits, and none of its jobs starts later than in those slots,
  // unless the sorting or the planning is stopped.
  claim every other: List<Slot> {
    (any Clock.now returned now { not suits(other, visit, now, notice) })
      or (any slot in other { was_ruled_out(slot.technician(), slot) })
      or (succeeds and every at, slot in result.slots { slot.start <= other[at].start })
      or fails Stopped(_)
  }

  claim if fails Stopped(_) { plan_until_stopped failed _ or sort_until_limit failed _ }

  // The jobs are only said not to fit if, whoever is chosen, a calendar showed a slot as busy.
  claim every other: List<Slot> {
    if fails :no_room(_) {
      (any Clock.now returned now { not suits(other, visit, now, notice) })
        or any slot in other { was_listed_busy(slot.technician(), slot) }
    }
  }

  // If the jobs don't fit, it says where the search started just if less notice would start it
  // sooner.
  claim if fails :no_room(moved_to) {
    after Calendars.free_periods(_, _, _) returned _ {
      any Clock.now returned now {
        start = opening(visit, now, notice)
        if start > opening(visit, now, 0s) { moved_to == start } else { moved_to is none }
      }
    }
  }

  // It has no other excuse for finding nothing.
  claim any Clock.now returned now {
    (fails :window_over) == (opening(visit, now, 0s) >= visit.window.end)
      and (fails :too_little_notice)
        == (opening(visit, now, 0s) < visit.window.end <= opening(visit, now, notice))
  }

  // Every calendar that can't be read is named, whether or not the rest can do the visit.
  claim if succeeds { are_all_unreadable(result.unread) }
  claim if fails :unreadable(unread) { not unread.is_empty() and are_all_unreadable(unread) }
  claim if fails :no_room(_) | :window_over | :too_little_notice { are_all_unreadable([]) }

  window = rest_of(visit.window, Clock.now(), notice)
  (crew, unread) = read_calendars(visit.technicians(), window, deadline)
  prove every job in visit.jobs {
    every name in job.technicians {
      if crew.get(name) is some(free) {
        was_read(name, free)
      } else {
        was_unreadable(name) and not unread.is_empty()
      }
    }
  }

  // Whatever the calendars don't rule out is open to the planner.
  prove every other: List<Slot> {
    if other.size == visit.jobs.size and every at, slot in other { slot.job == visit.jobs[at] } {
      every slot in other {
        was_ruled_out(slot.technician(), slot)
          or plan.is_free(crew, slot.technician(), slot.start, slot.job.length())
      }
    }
  }

  slots = plan_from_now(visit, crew, notice) catch NoSlots(reason) {
    fail if unread.is_empty() { reason } else { NoSlots.unreadable(unread) }
  }

  Found { slots, unread }
}

// More of the window may have passed while the calendars were answering.
fn plan_from_now(visit: Visit, crew: Crew, notice: Notice) -> List<Slot> {
  now = Clock.now()
  rest = rest_of(visit.window, now, notice)
  moved_to = if rest.start > first_start(visit.window, now) { some(rest.start) } else { none }
  plan_until_stopped(visit.jobs, crew, rest) else fail NoSlots.no_room(moved_to)
}

// Crowded calendars can take seconds to plan around. Unlike sorting, this comes after the reads, so
// a cancel can only be a real stop, and nothing is gained by going on.
fn plan_until_stopped(jobs: [visit.Job], crew: Crew, window: Period) -> List<Slot>? {
  claim if succeeds { result == plan.earliest_slots(jobs, crew, window) }

  stopping.compute_until_stopped(() => plan.earliest_slots(jobs, crew, window))
}

// Returns the part of the window that's still to come once the notice has passed.
fn rest_of(window: Period, now: Moment, notice: Notice) -> Period {
  if first_start(window, now) >= window.end { fail NoSlots.window_over }
  start = first_start(window, now + notice)
  if start >= window.end { fail NoSlots.too_little_notice }
  Period { start, end: window.end }
}

// Returns where the search starts if nobody can come before `ready`.
fn first_start(window: Period, ready: Moment) -> Moment {
  if window.start >= ready { window.start } else { ready.round_up(1m) }
}

// Whether `free` has room for just the jobs that this technician's calendar listed time for.
spec fn was_read(technician: Str, free: FreeTime) -> Bool {
  any Calendars.free_periods(asked, _, _) returned :listed(periods) {
    asked == technician and free.matches(periods)
  }
}

// Returns the free time of those whose calendars could be read, and the other calendars.
fn read_calendars(technicians: [Text], window: Period, deadline: Deadline) -> (Crew, List<Unread>) {
  claim if succeeds {
    (every name, free in result.0 { was_read(name, free) })
      and (every i in 0..technicians.size {
        result.0.has(technicians[i]) or is_named(result.1, technicians[i])
      })
      and are_all_unreadable(result.1)
  }

  claim if fails { fails Stopped(_) and sort_until_limit failed _ }

  answers = deadline.halfway().enforce(() => {
    tasks.map(
      technicians,
      max_tasks: calendars.max_calls_at_once,
      name => ask(name, window, deadline),
    )
  })

  spec given = answers
  prove every i in 0..given.size { was_answered(technicians[i], given[i]) }
  prove every Calendars.free_periods(asked, _, _) returned answer {
    answer is :listed(_)
      or any i in 0..given.size { technicians[i] == asked and given[i] is :unread(_) }
  }

  var crew: Crew = Map(), unread = List<Unread>()
  for at, answer in take answers {
    invariant every i in 0..at {
      if given[i] is :listed(_) {
        crew.has(technicians[i])
      } else {
        is_named(unread, technicians[i])
      }
    }

    technician = technicians[at]
    match take answer {
      :listed(free) => crew[technician] = free
      :unread(reason) => unread.push(Unread { technician, reason })
    }
  }

  (crew, unread)
}

type Answer = listed(FreeTime) | unread(reason: Text)

spec fn was_answered(technician: Str, answer: Answer) -> Bool {
  match answer {
    :listed(free) => was_read(technician, free)
    :unread(_) => was_unreadable(technician)
  }
}

fn ask(technician: Str, window: Period, deadline: Deadline) -> Answer {
  claim if succeeds {
    was_answered(technician, result)
      and every Calendars.free_periods(asked, _, _) returned answer {
        asked == technician and (answer is :listed(_)) == (result is :listed(_))
      }
  }

  claim if fails { fails Stopped(_) and sort_until_limit failed _ }

  match Calendars.free_periods(technician, window, deadline) {
    :listed(periods) => :listed(sort_until_limit(deadline, periods))
    :failed(reason) => :unread(reason)
    // A signal cancels the read too, but is then given as the reason in place of this one.
    _ if tasks.is_canceled() => :unread("too slow for --limit")
    :timed_out | :canceled | :malformed => :unread(calendars.interrupted)
  }
}

// This runs among the reads, and has to outlast the cancel that ends them halfway to the limit. So
// it goes on through a signal too.
fn sort_until_limit(deadline: Deadline, periods: [Period]) -> FreeTime {
  claim if succeeds { result.matches(periods) }

  stopping.compute_until_limit(deadline, () => FreeTime(periods))
}
