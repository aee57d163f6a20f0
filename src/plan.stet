// Chooses the slots. Nothing here calls a server or reads the clock.
import ./free_time { FreeTime }
import ./visit { Job, Period }

// Each technician's free time, by name. Nobody else is ever free.
pub type Crew = Map<Text, FreeTime>

// A time for one job. It carries the job, and so the gap that has to come before it.
pub data Slot { job: Job, start: Moment }

pub fn Slot.technician(self) -> Str { @job.technician }
pub fn Slot.end(self) -> Moment { @start + @job.length() }

// Returns whether each slot starts after the one before it has ended, by a gap that its job allows.
pub fn keeps_order_and_gaps(slots: [Slot]) -> Bool uses nothing {
  claim result == every i in 1..slots.size { follows(slots[i - 1], slots[i]) }

  for i in 1..slots.size {
    gap = slots[i].start - slots[i - 1].end()
    if gap < slots[i].job.min_gap() { return false }
    if slots[i].job.max_gap() is some(longest) and gap > longest { return false }
  }

  true
}

pub spec fn follows(earlier: Slot, later: Slot) -> Bool {
  gap = later.start - earlier.end()
  gap >= later.job.min_gap() and if later.job.max_gap() is some(longest) { gap <= longest }
}

pub spec fn is_free(crew: Crew, technician: Str, start: Moment, length: Duration) -> Bool {
  crew.get(technician) is some(free) and free.has_room(start, length)
}

pub spec fn fits(slot: Slot, job: Job, crew: Crew, window: Period) -> Bool {
  slot.job == job
    and window.start <= slot.start
    and window.end - slot.start >= job.length()
    and is_free(crew, slot.technician(), slot.start, job.length())
}

pub spec fn is_plan(slots: [Slot], jobs: [Job], crew: Crew, window: Period) -> Bool {
  slots.size == jobs.size
    and (every i in 0..slots.size { fits(slots[i], jobs[i], crew, window) })
    and (every i in 1..slots.size { follows(slots[i - 1], slots[i]) })
}

// Returns a slot for each job, as early as it can be, or none if the jobs can't all be fitted.
pub fn earliest_slots(jobs: [Job], crew: Crew, window: Period) -> List<Slot>? {
  claim terminates
  claim if result is some(slots) { is_plan(slots, jobs, crew, window) }

  // If there's any plan at all, one is found, and no plan starts any job sooner.
  claim every other: List<Slot> {
    if is_plan(other, jobs, crew, window) {
      result is some(slots) and every i in 0..jobs.size { slots[i].start <= other[i].start }
    }
  }

  // In a customer's words: nobody comes outside the window, or before an earlier job is over.
  claim if result is some(slots) {
    (every slot in slots { window.start <= slot.start < slot.end() <= window.end })
      and (every i in 1..slots.size { slots[i - 1].end() <= slots[i].start })
  }

  // The slots before `at` are a plan for those jobs. A slot only ever moves later, and only past
  // times that no plan could use, so the search never has to undo a move.
  var slots = jobs.map(job => Slot { job, start: window.start }), at = 0
  while at < jobs.size {
    invariant 0 <= at <= jobs.size and slots.size == jobs.size
    invariant every i in 0..jobs.size { slots[i].job == jobs[i] and slots[i].start >= window.start }
    invariant every i in 0..at { fits(slots[i], jobs[i], crew, window) }
    invariant every i in 1..at { follows(slots[i - 1], slots[i]) }
    invariant every other: List<Slot> {
      if is_plan(other, jobs, crew, window) {
        every i in 0..jobs.size { slots[i].start <= other[i].start }
      }
    }

    decreases (slots.sum(slot => (1 << 59) - slot.start.micros()), jobs.size - at)

    job = jobs[at]
    ready = if at == 0 { window.start } else { slots[at - 1].end() + job.min_gap() }
    free = try crew.get(job.technician)
    start = try free.earliest_start(max(slots[at].start, ready), job.length())
    if window.end - start < job.length() { return none }
    slots[at].start = start

    if at > 0 and job.max_gap() is some(longest) and start - slots[at - 1].end() > longest {
      // This job can't start any sooner, so the previous one has to end later.
      at -= 1
      slots[at].start = start - longest - jobs[at].length()
    } else {
      at += 1
    }
  }

  slots
}
