import clock { FakeClock }
import sim
import ./calendars { HoldId }
import ./samples { at, job, period }

// Ann is always free, and Bob from 10:00. Like some real calendars, they ignore the window.
type OpenDiaries {}

OpenDiaries is Calendars {
  fn free_periods(
    self,
    technician: Str,
    _window: Period,
    _decode_by: Deadline,
  ) -> Calendars.free_periods {
    :listed([period(if technician == "bob" { 120 } else { -600 }, 6000)])
  }

  fn hold(self, _id: HoldId, _slot: Slot, _address: Str) -> Calendars.hold { panic("not a search") }
  fn confirm(self, _id: HoldId) -> Calendars.confirm { panic("not a search") }
  fn release(self, _id: HoldId) -> Calendars.release { panic("not a search") }
}

with Calendars = OpenDiaries {}, Clock = FakeClock { ms: at(0).ms(), frozen: true }

fn starts(now: Moment, notice: Notice = 0s, window: Period = period(0, 300)) -> List<Moment> {
  Clock.ms = now.ms()
  jobs: List<visit.Job> = [job("ann", 60), job("bob", 60), job("ann", 30)]
  find_slots(Visit { address: "1 Quay Street", window, jobs }, notice).slots.map(slot => slot.start)
}

test "each job goes by its own technician's calendar, which is read once" {
  expect starts(at(-100)) == [at(0), at(120), at(180)]
  expect Calendars.free_periods.calls.size == 2
}

test "in a window that has begun, the first slot is at the next whole minute" {
  expect starts(at(10) + 1s) == [at(11), at(120), at(180)]
  expect starts(at(150)) == [at(150), at(210), at(270)]
  expect starts(at(150) + 1s) fails :no_room(none)
}

test "the search starts at the first whole minute at or after the notice's end" {
  expect starts(at(63) + 20s, 30m)[0] == at(94)
  expect starts(at(63), 30m)[0] == at(93)
  expect starts(at(63) + 20s, 40s)[0] == at(64)
  expect starts(at(-10), 30m)[0] == at(20)
}

test "a window that starts when the notice ends, or later, is searched from its start" {
  window = Period { start: at(93) + 30s, end: at(300) }
  expect starts(at(63) + each(20s, 30s), 30m, window)[0] == window.start
  expect starts(at(63) + 30s + 1ms, 30m, window)[0] == at(94)
}

test "jobs that don't fit come with the search's start only if the notice moved it" {
  expect starts(at(120), 30m) == [at(150), at(210), at(270)]
  expect starts(at(120) + 1s, 30m) fails :no_room(some(at(151)))
  expect starts(at(-29), 30m, period(0, 60)) fails :no_room(some(at(1)))

  expect starts(at(-30), 30m, period(0, 60)) fails :no_room(none)
  expect starts(at(150) + 1s, 59s) fails :no_room(none)  // It ends by the next whole minute.
}

test "no calendar is asked about a window that's over" {
  expect starts(each(at(299) + 1s, at(300), at(9000)), each(0s, 30m)) fails :window_over
  expect Calendars.free_periods never called
}

test "no calendar is asked about a window that the notice leaves none of" {
  longest = Duration.from_seconds(Int.max_value())
  (now, notice) = each((at(270), 30m), (at(269) + 1s, 30m), (at(299), 1s), (at(-9000), longest))
  expect starts(now, notice) fails :too_little_notice
  expect Calendars.free_periods never called
}

test "a calendar that can't be read isn't reported as full" {
  Calendars.free_periods.answer_next(each(:failed("down"), :timed_out))
  expect starts(at(0)) fails :unreadable([_])
}

test "whichever calendars can't be read, they're named, and the rest do the visit if they can" {
  names = ["ann", "bob", "cy"]
  is_broken = [each(true, false), each(true, false), each(true, false)]
  var unread = List<Unread>()
  for i, technician in names {
    if is_broken[i] { unread.push(Unread { technician, reason: "down" }) }
    Calendars.free_periods.answer_next(
      if is_broken[i] { :failed("down") } else { :listed([period(60 * i, 60 * i + 60)]) }
    )
  }

  minutes = each(60, 61)
  jobs: List<visit.Job> = [job("ann,bob,cy", minutes)]
  wanted = Visit { address: "1 Quay Street", window: period(0, 300), jobs }
  if minutes == 60 and is_broken.find(false) is some(choice) {
    slots: List<Slot> = [Slot { job: jobs[0], start: at(60 * choice), choice }]
    expect find_slots(wanted, 0s) == Found { slots, unread }
  } else if unread.is_empty() {
    expect find_slots(wanted, 0s) fails :no_room(none)
  } else {
    expect find_slots(wanted, 0s) fails :unreadable(unread)
  }
}

test "a free period of any length takes a job that fills it, and no longer one" {
  for minutes in 1..=240 {
    exact = Visit { address: "1 Quay Street", window: period(0, 300), jobs: [job("ann", minutes)] }
    Calendars.free_periods.answer_next(:listed([period(30, 30 + minutes)]))
    expect find_slots(exact, 0s).slots.map(slot => slot.start) == [at(30)]

    Calendars.free_periods.answer_next(:listed([period(30, 30 + minutes)]))
    expect find_slots(Visit { ..exact, jobs: [job("ann", minutes + 1)] }, 0s) fails :no_room(none)
  }
}

// ## Memory

// How many bytes a search allocates for this many jobs, which the technicians take in turn. Each
// calendar lists this many separate periods.
fn bytes_to_search(jobs: Size, technicians: Int, periods: Size) -> Int {
  listed = List.filled_by(periods, i => period(2 * i, 2 * i + 1))
  for _ in 0..min(jobs, technicians) { Calendars.free_periods.answer_next(:listed(listed)) }
  wanted = Visit {
    address: "1 Quay Street",
    window: period(0, 2 * periods),
    jobs: List.filled_by(jobs, i => job("technician {i % technicians}", 1)),
  }

  sim.bytes_allocated(() => { expect find_slots(wanted, 0s).slots.size == jobs })
}

test "a crowded calendar isn't kept again for each of its technician's jobs" {
  expect bytes_to_search(200, 1, 10_000) < 2 * bytes_to_search(1, 1, 10_000)
}

type JobCount = Int where 1 <= it <= 300
type CrewSize = Int where 1 <= it <= 4
type PeriodCount = Int where 300 <= it <= 3000

test "a search's memory is in proportion to the visit and the calendars' lists" (
  jobs: JobCount,
  technicians: CrewSize,
  periods: PeriodCount,
) {
  listed = min(jobs, technicians) * periods
  expect bytes_to_search(jobs, technicians, periods) <= 1000 * jobs + 150 * listed
}
