// What the dispatcher asks for: an address, the customer's window, and the jobs in their order.
import json { Json }
import time

// From `start` up to `end`, so a period may begin at the moment that another ends.
pub data Period { start: Moment, end: Moment } where start < end, "must end after it starts"
pub Period is Json

pub type Words = Text where not it.is_blank(), "can't be blank"
pub type JobMinutes = Int where it >= 1, "must be at least 1"
pub type GapMinutes = Int where it >= 0, "can't be negative"

// Those who may do a job, the most preferred first.
pub type Technicians = List<Words>
  where not it.is_empty(), "can't be empty", Set.of(it).size == it.size, "can't have a name twice"

// One technician's part of a visit. Its gap runs from the end of the previous job to its own start.
pub data Job {
  technicians: Technicians,
  task: Words,
  minutes: JobMinutes,
  min_gap_minutes: GapMinutes,
  max_gap_minutes: GapMinutes?,
} where min_gap_minutes <= (max_gap_minutes else min_gap_minutes)

// A job as a visit's file has it, where one name may stand for a list of one.
pub data WrittenJob {
  technician: Words? = none,
  technicians: Technicians? = none,
  task: Words,
  minutes: JobMinutes,
  min_gap_minutes: GapMinutes = 0,
  max_gap_minutes: GapMinutes? = none,
}
  where min_gap_minutes <= (max_gap_minutes else min_gap_minutes),
    "max_gap_minutes is less than min_gap_minutes"

pub Job is StandIn {
  fn stand_in(self) -> WrittenJob {
    Job { technicians, task, minutes, min_gap_minutes, max_gap_minutes } = self
    WrittenJob { technicians, task, minutes, min_gap_minutes, max_gap_minutes }
  }

  rejection = "needs either technician or technicians, and not both"

  fn from_stand_in(take written: WrittenJob) -> Job? {
    technicians: Technicians = match (written.technician, written.technicians) {
      (some(name), none) => [name]
      (none, some(names)) => names
      else => return none
    }

    WrittenJob { task, minutes, min_gap_minutes, max_gap_minutes, .. } = take written
    Job { technicians, task, minutes, min_gap_minutes, max_gap_minutes }
  }
}

// Whether `length` is this many minutes. The longest Duration, of 36,000 years, stands for any
// more.
spec fn is_minutes(length: Duration, minutes: Int) -> Bool {
  length.micros() == min(minutes * 60_000_000, 1 << 60)
}

// The planner and its claims both go by these three, so each has a claim of its own.
pub fn Job.length(self) -> Duration {
  claim is_minutes(result, @minutes)

  1m * @minutes
}

pub fn Job.min_gap(self) -> Duration {
  claim is_minutes(result, @min_gap_minutes)

  1m * @min_gap_minutes
}

pub fn Job.max_gap(self) -> Duration? {
  claim match @max_gap_minutes {
    some(minutes) => result is some(gap) and is_minutes(gap, minutes)
    none => result is none
  }

  1m * (try @max_gap_minutes)
}

fn Job.has_gap(self) -> Bool { @min_gap_minutes > 0 or @max_gap_minutes is not none }

// A Timestamp has just the years that RFC 3339 can write, and so that a calendar can be sent.
fn is_in_rfc_3339(moment: Moment) -> Bool { time.Timestamp.of(moment).moment() == moment }

pub data Visit { address: Words, window: Period, jobs: List<Job> }
  where not jobs.is_empty(), "needs at least one job",
    not jobs[0].has_gap(), "the first job can't have a gap, since no job comes before it",
    is_in_rfc_3339(window.end), "the window must end in the years 0 to 9999, in UTC"

pub Visit is Json

// Returns everyone who may do a job of the visit, once each.
pub fn Visit.technicians(self) -> List<Text> {
  claim every job in @jobs {
    every name in job.technicians { result.has(name) }
  }

  Set<Text>.of(@jobs.flat_map(job => copy job.technicians)).keys()
}

// Unknown fields are refused, because a misspelled gap would otherwise be no gap at all.
pub fn parse(text: [u8]) -> Visit { json.decode_strict<Visit>(text) }
