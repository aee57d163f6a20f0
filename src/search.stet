// Asks the technicians' calendars when they're free, and plans the visit. It holds nothing.
import tasks
import ./calendars { Calendars }
import ./free_time { FreeTime }
import ./plan { Slot }
import ./visit { Period, Visit }

pub type NoSlots = window_over | no_room | unreadable(technician: Text, reason: Text)

pub fn find_slots(visit: Visit, now: Moment) -> List<Slot> {
  claim never uses Calendars except [Calendars.free_periods]

  // Each job gets one slot, which is inside the customer's window and isn't in the past.
  claim if succeeds {
    result.size == visit.jobs.size
      and plan.keeps_order_and_gaps(result)
      and every at, slot in result {
        slot.job == visit.jobs[at]
          and slot.end() - slot.start == slot.job.length()
          and max(visit.window.start, now) <= slot.start < slot.end() <= visit.window.end
      }
  }

  start = if visit.window.start >= now { visit.window.start } else { now.round_up(1m) }
  if start >= visit.window.end { fail NoSlots.window_over }
  window = Period { start, end: visit.window.end }

  technicians = Set.of(visit.jobs.map(job => job.technician)).keys()
  answers = tasks.map(technicians, max_tasks: calendars.max_calls_at_once, name => {
    (copy name, ask(name, window))
  })

  by_technician = Map.of_pairs(answers)
  free = visit.jobs.map(job => {
    by_technician.get(job.technician) else panic("every job's technician was asked")
  })

  plan.earliest_slots(visit.jobs, free, window) else fail NoSlots.no_room
}

fn ask(technician: Str, window: Period) -> FreeTime {
  match Calendars.free_periods(technician, window) {
    :listed(periods) => FreeTime(periods)
    :failed(reason) => fail NoSlots.unreadable(technician, reason)
    :timed_out | :canceled | :malformed =>
      fail NoSlots.unreadable(technician, calendars.interrupted)
  }
}
