import ./samples { at, period }

test "periods that touch or overlap are joined, whatever their order" {
  listed = [period(90, 120), period(30, 60), period(0, 30), period(100, 110), period(50, 70)]
  expect FreeTime(listed).periods == [period(0, 70), period(90, 120)]
}

test "a job starts in the first period that has room for all of it" {
  free = FreeTime([period(0, 30), period(60, 120)])
  expect free.earliest_start(at(-10), 30m) == at(0)
  expect free.earliest_start(at(1), 30m) == at(60)
  expect free.earliest_start(at(90), 30m) == at(90)
  expect free.earliest_start(at(91), 30m) is none
}

test "a technician with no free time has no start" {
  expect FreeTime([]).earliest_start(at(0), 1m) is none
}
