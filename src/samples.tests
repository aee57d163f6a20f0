// Values that the tests share. Times are given in minutes after 08:00 on the day of the visit.
import time
import ./visit { GapMinutes, Job, JobMinutes, Period }

pub fn at(minute: Int) -> Moment {
  opening = time.parse("2030-05-06T08:00:00Z") else panic("this is a valid time")
  opening + 1m * minute
}

pub fn period(start: Int, end: Int) -> Period { Period { start: at(start), end: at(end) } }

// `technicians` has the names with commas between them, as in "ann,cy".
pub fn job(
  technicians: Str,
  minutes: JobMinutes,
  min_gap: GapMinutes = 0,
  max_gap: GapMinutes? = none,
) -> Job {
  Job {
    technicians: technicians.split(',').map(name => copy name),
    task: "Repair",
    minutes,
    min_gap_minutes: min_gap,
    max_gap_minutes: max_gap,
  }
}
