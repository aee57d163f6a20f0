import ./samples { at, job, period }

const names: List<Text> = ["ann", "bob", "cy", "dee"]

// `free` has the free periods of each of the names, in their order.
fn crew_of(free: [List<Period>]) -> Crew {
  Map.of_pairs(List.filled_by(free.size, i => (copy names[i], FreeTime(free[i]))))
}

fn starts(jobs: [Job], free: [List<Period>], window: Period) -> List<Moment>? {
  slots = try earliest_slots(jobs, crew_of(free), window)
  slots.map(slot => slot.start)
}

test "jobs follow each other by their gaps, and may fill the window exactly" {
  jobs = [job("ann", 60), job("bob", 90, min_gap: 15), job("ann", 15)]
  free = List<List<Period>>.filled(3, [period(-60, 600)])
  expect starts(jobs, free, period(0, 180)) == [at(0), at(75), at(165)]
  expect starts(jobs, free, period(0, 179)) is none
}

test "a maximum gap moves the earlier jobs later" {
  jobs = [job("ann", 30), job("bob", 30, max_gap: 0), job("cy", 30, max_gap: 10)]
  free: List<List<Period>> = [
    [period(0, 60), period(200, 300)],
    [period(0, 600)],
    [period(150, 600)],
  ]
  expect starts(jobs, free, period(0, 600)) == [at(200), at(230), at(260)]
}

test "jobs aren't swapped to make them fit" {
  free: List<List<Period>> = [[period(60, 120)], [period(0, 60)]]
  expect starts([job("ann", 60), job("bob", 60)], free, period(0, 120)) is none
}

test "a job or a gap of any size is planned without overflow" {
  huge = Int.max_value()
  free = List<List<Period>>.filled(2, [period(0, 600)])
  expect starts([job("ann", 60), job("bob", huge)], free, period(0, 600)) is none
  expect starts([job("ann", 60), job("bob", 1, min_gap: huge)], free, period(0, 600)) is none
  expect starts([job("ann", 60), job("bob", 1, max_gap: huge)], free, period(0, 600))
    == [at(0), at(60)]
}

test "the check accepts only gaps from the minimum to the maximum" {
  start = each(-60, 0, 59, 60, 69, 70, 80, 81)
  slots = [
    Slot { job: job("ann", 60), start: at(0) },
    Slot { job: job("bob", 30, min_gap: 10, max_gap: 20), start: at(start) },
  ]
  expect keeps_order_and_gaps(slots) == (start is 70 | 80)
}

// ## A model that tries every minute of a 16-minute day

type Few = Int where 0 <= it <= 3
type Minute = Int where 0 <= it <= 15
data Sketch { extra_minutes: Few, min_gap: Few, slack: Few?, busy: List<Minute> }

fn model(sketches: [Sketch], previous_end: Int?, opens: Int, closes: Int) -> List<Int>? {
  sketch = sketches.first() else return []
  for start in opens..closes {
    end = start + 1 + sketch.extra_minutes
    if end > closes or sketch.busy.any(minute => start <= minute < end) { continue }
    if previous_end is some(ended) {
      if start - ended < sketch.min_gap { continue }
      if sketch.slack is some(slack) and start - ended > sketch.min_gap + slack { continue }
    }

    if model(sketches[1..], end, opens, closes) is some(rest) { return [start] + rest }
  }

  none
}

test "matches a search of every minute" (drawn: List<Sketch>, opens: Few, early_close: Few) {
  sketches = drawn.first_items(4)
  jobs = List.filled_by(sketches.size, i => {
    sketch = sketches[i]
    max_gap = sketch.slack.map(slack => sketch.min_gap + slack)
    job(names[i], 1 + sketch.extra_minutes, sketch.min_gap, max_gap)
  })

  free = sketches.map(sketch => {
    var minutes = List<Period>()
    for minute in reverse 0..16 {
      if not sketch.busy.any(busy => busy == minute) { minutes.push(period(minute, minute + 1)) }
    }

    minutes
  })

  expect starts(jobs, free, period(opens, 16 - early_close))
    == model(sketches, none, opens, 16 - early_close).map(minutes => minutes.map(at))
}
