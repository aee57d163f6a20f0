import ./samples { at, job, period }

const names: List<Text> = ["ann", "bob", "cy", "dee"]

// `free` has the free periods of each of the names, in their order.
fn crew_of(free: [List<Period>]) -> Crew {
  Map.of_pairs(List.filled_by(free.size, i => (copy names[i], FreeTime(free[i]))))
}

fn starts(jobs: [Job], free: [List<Period>], window: Period) -> List<Moment>? {
  slots = try earliest_slots(jobs, crew_of(free), window)
  slots.map(slot => slot.start)
}

fn chosen(jobs: [Job], free: [List<Period>], window: Period) -> List<(Moment, Text)>? {
  slots = try earliest_slots(jobs, crew_of(free), window)
  slots.map(slot => (slot.start, copy slot.technician()))
}

test "jobs follow each other by their gaps, and may fill the window exactly" {
  jobs = [job("ann", 60), job("bob", 90, min_gap: 15), job("ann", 15)]
  free = List<List<Period>>.filled(3, [period(-60, 600)])
  expect starts(jobs, free, period(0, 180)) == [at(0), at(75), at(165)]
  expect starts(jobs, free, period(0, 179)) is none
}

test "a maximum gap moves the earlier jobs later" {
  jobs = [job("ann", 30), job("bob", 30, max_gap: 0), job("cy", 30, max_gap: 10)]
  free: List<List<Period>> = [
    [period(0, 60), period(200, 300)],
    [period(0, 600)],
    [period(150, 600)],
  ]
  expect starts(jobs, free, period(0, 600)) == [at(200), at(230), at(260)]
}

test "jobs aren't swapped to make them fit" {
  free: List<List<Period>> = [[period(60, 120)], [period(0, 60)]]
  expect starts([job("ann", 60), job("bob", 60)], free, period(0, 120)) is none
}

test "time comes first, and then the order of a job's list" {
  free: List<List<Period>> = [[period(120, 240)], [period(180, 600)], [period(0, 180)]]
  day = period(0, 600)
  panel = job("ann,cy", 60)
  heater = job("bob", 60, max_gap: 0)
  expect chosen([panel], free, day) == [(at(0), "cy")]
  expect chosen([panel, heater], free, day) == [(at(120), "ann"), (at(180), "bob")]
  expect chosen([job("cy,ann", 60), heater], free, day) == [(at(120), "cy"), (at(180), "bob")]
}

test "two people's free time isn't joined, and one person may get several jobs" {
  free: List<List<Period>> = [[period(0, 60)], [period(60, 120)]]
  expect chosen([job("ann,bob", 61)], free, period(0, 600)) is none
  expect chosen(List.filled(3, job("bob,ann", 30)), free, period(0, 600))
    == [(at(0), "ann"), (at(30), "ann"), (at(60), "bob")]
}

test "a job or a gap of any size is planned without overflow" {
  huge = Int.max_value()
  free = List<List<Period>>.filled(2, [period(0, 600)])
  expect starts([job("ann", 60), job("bob", huge)], free, period(0, 600)) is none
  expect starts([job("ann", 60), job("bob", 1, min_gap: huge)], free, period(0, 600)) is none
  expect starts([job("ann", 60), job("bob", 1, max_gap: huge)], free, period(0, 600))
    == [at(0), at(60)]
}

test "the check accepts only gaps from the minimum to the maximum" {
  start = each(-60, 0, 59, 60, 69, 70, 80, 81)
  slots = [
    Slot { job: job("ann", 60), start: at(0) },
    Slot { job: job("bob", 30, min_gap: 10, max_gap: 20), start: at(start) },
  ]
  expect keeps_order_and_gaps(slots) == (start is 70 | 80)
}

// ## A model that tries every minute of a 16-minute day

type Few = Int where 0 <= it <= 3
type Minute = Int where 0 <= it <= 15

// `first` and `others` are positions in `names`.
data Sketch { first: Few, others: List<Few>, extra_minutes: Few, min_gap: Few, slack: Few? }

fn Sketch.choices(self) -> List<Few> { Set.of([@first] + @others.first_items(3)).keys() }

// Returns each job's minute and technician. `busy` has each technician's busy minutes.
fn model(
  sketches: [Sketch],
  busy: [List<Minute>],
  previous_end: Int?,
  opens: Int,
  closes: Int,
) -> List<(Moment, Text)>? {
  sketch = sketches.first() else return []
  for start in opens..closes {
    end = start + 1 + sketch.extra_minutes
    if end > closes { continue }
    if previous_end is some(ended) {
      if start - ended < sketch.min_gap { continue }
      if sketch.slack is some(slack) and start - ended > sketch.min_gap + slack { continue }
    }

    free = sketch.choices().filter(who => not busy[who].any(minute => start <= minute < end))
    who = free.first() else continue
    if model(sketches[1..], busy, end, opens, closes) is some(rest) {
      return [(at(start), copy names[who])] + rest
    }
  }

  none
}

test "matches a search of every minute" (
  drawn: List<Sketch>,
  busy: [List<Minute>; 4],
  opens: Few,
  early_close: Few,
) {
  sketches = drawn.first_items(4)
  jobs = sketches.map(sketch => {
    max_gap = sketch.slack.map(slack => sketch.min_gap + slack)
    technicians = sketch.choices().map(who => names[who]).join(",")
    job(technicians, 1 + sketch.extra_minutes, sketch.min_gap, max_gap)
  })

  free = busy.map(taken => {
    var minutes = List<Period>()
    for minute in reverse 0..16 {
      if not taken.any(one => one == minute) { minutes.push(period(minute, minute + 1)) }
    }

    minutes
  })

  expect chosen(jobs, free, period(opens, 16 - early_close))
    == model(sketches, busy, none, opens, 16 - early_close)
}
