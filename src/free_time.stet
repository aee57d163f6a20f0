// When one technician is free.
import ./visit { Period }

pub type FreeTime { pub readonly periods: List<Period> }
  // The periods are in order, and no two touch, so a job that fits at all fits in one of them.
  claim are_apart(@periods)

spec fn are_apart(periods: [Period]) -> Bool {
  every i in 0..periods.size {
    every j in 0..i { periods[j].end < periods[i].start }
  }
}

spec fn covers(periods: [Period], moment: Moment) -> Bool {
  any period in periods { period.start <= moment < period.end }
}

// Whether every moment of this time is in one of the periods, which needn't be the same one.
pub spec fn covers_all(periods: [Period], start: Moment, length: Duration) -> Bool {
  every moment: Moment {
    if start <= moment and moment - start < length { covers(periods, moment) }
  }
}

// Joins the periods that a calendar listed, which may be in any order, and may touch or overlap.
pub fn FreeTime.new(listed: [Period]) -> FreeTime {
  // No free time is lost, and none is made up.
  claim every moment: Moment { covers(result.periods, moment) == covers(listed, moment) }
  claim result.matches(listed)

  sorted = listed.sorted_by(period => period.start)
  var periods = List<Period>()
  for at, period in sorted {
    // The periods so far are apart, and cover just what the listed ones so far do.
    invariant are_apart(periods)
    invariant every moment: Moment { covers(periods, moment) == covers(sorted[..at], moment) }

    if periods.last() is some(latest) and period.start <= latest.end {
      periods[periods.size - 1] = Period { start: latest.start, end: max(latest.end, period.end) }
    } else {
      periods.push(period)
    }
  }

  free = FreeTime { periods }
  proof matches_same_moments(free, listed)
  free
}

pub spec fn FreeTime.has_room(self, start: Moment, length: Duration) -> Bool {
  any period in @periods { period.start <= start and period.end - start >= length }
}

// Whether there's room for a job exactly when the listed periods cover all of it.
pub spec fn FreeTime.matches(self, listed: [Period]) -> Bool {
  every start: Moment {
    every length: Duration {
      if length > 0s {
        @has_room(start, length) == covers_all(listed, start, length)
      }
    }
  }
}

proof fn matches_same_moments(free: FreeTime, listed: [Period]) {
  require every moment: Moment { covers(free.periods, moment) == covers(listed, moment) }
  claim free.matches(listed)

  // The periods don't touch, so a job that's free at every moment lies within one of them.
  prove every start: Moment {
    every length: Duration {
      if length > 0s {
        free.has_room(start, length) == covers_all(listed, start, length)
      }
    }
  }
}

// Returns the first time, no earlier than `from`, at which the technician is free for this long.
pub fn FreeTime.earliest_start(self, from: Moment, length: Duration) -> Moment? {
  require length > 0s
  claim if result is some(start) { start >= from and @has_room(start, length) }
  claim every other: Moment {
    if other >= from and @has_room(other, length) { result is some(start) and start <= other }
  }

  first = @periods.partition_point(period => period.end <= from)
  for at in first..@periods.size {
    start = max(from, @periods[at].start)
    if @periods[at].end - start >= length { return start }
  }

  none
}
