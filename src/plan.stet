// Chooses the slots. Nothing here calls a server or reads the clock.
import ./free_time { FreeTime }
import ./visit { Job, Period }

// Each technician's free time, by name. Nobody else is ever free.
pub type Crew = Map<Text, FreeTime>

// A time for one job, and which of its technicians does it. It carries the job, and so the gap that
// has to come before it.
pub data Slot { job: Job, start: Moment, choice: Size = 0 } where choice < job.technicians.size

pub fn Slot.technician(self) -> Str { @job.technicians[@choice] }
pub fn Slot.end(self) -> Moment { @start + @job.length() }

// Returns whether each slot starts after the one before it has ended, by a gap that its job allows.
pub fn keeps_order_and_gaps(slots: [Slot]) -> Bool uses nothing {
  claim result == every i in 1..slots.size { follows(slots[i - 1], slots[i]) }

  for i in 1..slots.size {
    gap = slots[i].start - slots[i - 1].end()
    if gap < slots[i].job.min_gap() { return false }
    if slots[i].job.max_gap() is some(longest) and gap > longest { return false }
  }

  true
}

pub spec fn follows(earlier: Slot, later: Slot) -> Bool {
  gap = later.start - earlier.end()
  gap >= later.job.min_gap() and if later.job.max_gap() is some(longest) { gap <= longest }
}

pub spec fn is_free(crew: Crew, technician: Str, start: Moment, length: Duration) -> Bool {
  crew.get(technician) is some(free) and free.has_room(start, length)
}

pub spec fn fits(slot: Slot, job: Job, crew: Crew, window: Period) -> Bool {
  slot.job == job
    and window.start <= slot.start
    and window.end - slot.start >= job.length()
    and is_free(crew, slot.technician(), slot.start, job.length())
}

pub spec fn is_plan(slots: [Slot], jobs: [Job], crew: Crew, window: Period) -> Bool {
  slots.size == jobs.size
    and (every i in 0..slots.size { fits(slots[i], jobs[i], crew, window) })
    and (every i in 1..slots.size { follows(slots[i - 1], slots[i]) })
}

// Whether everyone who comes before the slot's technician in its job's list is busy for some of it.
pub spec fn is_first_free(slot: Slot, crew: Crew) -> Bool {
  every choice in 0..slot.choice {
    not is_free(crew, slot.job.technicians[choice], slot.start, slot.job.length())
  }
}

// Whether none of the job's technicians could start it between `from` and their own time in
// `not_before`.
spec fn skips_nothing(not_before: [Moment], job: Job, crew: Crew, from: Moment) -> Bool {
  not_before.size == job.technicians.size and every choice in 0..not_before.size {
    every start: Moment {
      if from <= start < not_before[choice] {
        not is_free(crew, job.technicians[choice], start, job.length())
      }
    }
  }
}

// Returns the first start, from `from` and before `limit`, for which any of the job's technicians
// is free, and the first of them who is. `not_before` keeps how far each one's calendar has been
// searched, or a crowded one would be gone through again each time that the job moves.
fn first_opening(
  job: Job,
  crew: Crew,
  from: Moment,
  limit: Moment,
  edit not_before: [Moment],
) -> (Moment, Size)? {
  proved require skips_nothing(not_before, job, crew, from)
  claim terminates
  claim skips_nothing(not_before, job, crew, from)
  claim if result is some((start, choice)) {
    from <= start
      and choice < job.technicians.size
      and is_free(crew, job.technicians[choice], start, job.length())
  }

  claim every other in 0..job.technicians.size {
    every other_start: Moment {
      if from <= other_start < limit
          and is_free(crew, job.technicians[other], other_start, job.length()) {
        result is some((start, choice))
          and (start < other_start or (start == other_start and choice <= other))
      }
    }
  }

  var soonest = limit, chosen: Size = 0
  for choice, technician in job.technicians {
    invariant if soonest < limit {
      from <= soonest
        and chosen < choice
        and is_free(crew, job.technicians[chosen], soonest, job.length())
    }

    // Nobody so far could start sooner, or as soon from earlier in the list.
    invariant every other in 0..choice {
      every start: Moment {
        if from <= start < limit and is_free(crew, job.technicians[other], start, job.length()) {
          soonest < start or (soonest == start and chosen <= other)
        }
      }
    }

    if not_before[choice] >= soonest { continue }
    free = crew.get(technician) else continue
    start = free.earliest_start(max(from, not_before[choice]), job.length()) else limit
    not_before[choice] = start
    if start < soonest {
      soonest = start
      chosen = choice
    }
  }

  if soonest < limit { (soonest, chosen) } else { none }
}

// Returns a slot for each job, as early as any choice of technicians allows, or none if the jobs
// can't all be fitted.
pub fn earliest_slots(jobs: [Job], crew: Crew, window: Period) -> List<Slot>? {
  claim terminates
  claim if result is some(slots) { is_plan(slots, jobs, crew, window) }

  // If there's any plan at all, one is found, and no plan starts any job sooner.
  claim every other: List<Slot> {
    if is_plan(other, jobs, crew, window) {
      result is some(slots) and every i in 0..jobs.size { slots[i].start <= other[i].start }
    }
  }

  // Each job then goes to the first in its list who's free for that whole slot.
  claim if result is some(slots) {
    every slot in slots { is_first_free(slot, crew) }
  }

  // In a customer's words: nobody comes outside the window, or before an earlier job is over.
  claim if result is some(slots) {
    (every slot in slots { window.start <= slot.start < slot.end() <= window.end })
      and (every i in 1..slots.size { slots[i - 1].end() <= slots[i].start })
  }

  // The slots before `at` are a plan for those jobs. A slot only ever moves later, and only past
  // times that no plan could use, so the search never has to undo a move.
  var slots = jobs.map(job => Slot { job, start: window.start }), at = 0
  var not_before = jobs.map(job => List.filled(job.technicians.size, window.start))
  while at < jobs.size {
    invariant 0 <= at <= jobs.size and slots.size == jobs.size
    invariant every i in 0..jobs.size { slots[i].job == jobs[i] and slots[i].start >= window.start }
    invariant every i in 0..at {
      fits(slots[i], jobs[i], crew, window) and is_first_free(slots[i], crew)
    }

    invariant every i in 0..jobs.size {
      skips_nothing(not_before[i], jobs[i], crew, slots[i].start)
    }

    invariant every i in 1..at { follows(slots[i - 1], slots[i]) }
    invariant every other: List<Slot> {
      if is_plan(other, jobs, crew, window) {
        every i in 0..jobs.size { slots[i].start <= other[i].start }
      }
    }

    decreases (slots.sum(slot => (1 << 59) - slot.start.micros()), jobs.size - at)

    job = jobs[at]
    ready = if at == 0 { window.start } else { slots[at - 1].end() + job.min_gap() }
    from = max(slots[at].start, ready)
    (start, choice) = try first_opening(job, crew, from, window.end, edit not_before[at])
    if window.end - start < job.length() { return none }
    slots[at].start = start
    slots[at].choice = choice

    if at > 0 and job.max_gap() is some(longest) and start - slots[at - 1].end() > longest {
      // This job can't start any sooner, so the previous one has to end later.
      at -= 1
      slots[at].start = start - longest - jobs[at].length()
    } else {
      at += 1
    }
  }

  slots
}
