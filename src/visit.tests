import json
import time

const morning: Str = `{"start": "2030-05-06T08:00:00Z", "end": "2030-05-06T14:00:00+02:00"}`
const panel: Str = `{"technician": "ann", "task": "Make the panel safe", "minutes": 60}`

fn visit_text(jobs: [Str], window: Str = morning) -> Text {
  "\{\"address\": \"1 Quay Street\", \"window\": {window}, \"jobs\": [{jobs.join(",")}]\}"
}

fn heater(fields: Str) -> Text {
  "\{\"technician\": \"bob\", \"task\": \"Heater\", {fields}\}"
}

fn complaint(text: Str) -> Text {
  _ = parse(text) catch e { return "{e}" }
  "accepted"
}

test "a visit is read with its window, lengths and gaps" {
  second = heater(`"minutes": 90, "min_gap_minutes": 15, "max_gap_minutes": 30`)
  visit = parse(visit_text([panel, second]))
  expect visit.window.end - visit.window.start == 4h
  expect visit.jobs.map(job => (job.length(), job.min_gap(), job.max_gap()))
    == [(1h, 0s, none), (90m, 15m, some(30m))]
}

test "a visit that makes no sense is refused, with the reason" {
  expect complaint(visit_text([])).contains("needs at least one job")
  expect complaint(visit_text([heater(`"minutes": 0`)])).contains("must be at least 1")
  expect complaint(visit_text([panel.replace("ann", " ")])).contains("can't be blank")
  expect complaint(visit_text([panel], morning.replace("14:00", "10:00")))
    .contains("must end after it starts")
}

test "a job may list its technicians, and a list of one is the same as that name" {
  listing = visit_text([panel.replace(`"technician": "ann"`, `"technicians": ["cy", "ann"]`)])
  expect parse(listing).jobs[0].technicians == ["cy", "ann"]
  expect parse(listing.replace(`"cy", `, "")) == parse(visit_text([panel]))
}

test "a choice of technicians that makes no sense is refused, with the reason" {
  (fields, reason) = each(
    (`"technician": "ann", "technicians": ["cy"],`, "either technician or technicians"),
    ("", "either technician or technicians"),
    (`"technician": null,`, "either technician or technicians"),
    (`"technicians": [],`, `"jobs[0].technicians": can't be empty`),
    (`"technician": "ann", "technicians": [],`, "can't be empty"),
    (`"technicians": ["ann", " "],`, "can't be blank"),
    (`"technicians": ["ann", "cy", "ann"],`, "twice"),
  )
  expect complaint(visit_text([panel.replace(`"technician": "ann",`, fields)])).contains(reason)
}

test "a gap that makes no sense is refused, with the reason" {
  (fields, reason) = each(
    (`"min_gap_minutes": -1`, "can't be negative"),
    (`"min_gap_minutes": 2, "max_gap_minutes": 1`, "is less than min_gap_minutes"),
    (`"min_gap": 15`, "min_gap"),
  )
  expect complaint(visit_text([panel, heater("\"minutes\": 5, {fields}")])).contains(reason)
}

test "the first job can't have a gap" {
  gap = each(`"min_gap_minutes": 1`, `"max_gap_minutes": 0`)
  expect complaint(visit_text([heater("\"minutes\": 5, {gap}")])).contains("can't have a gap")
}

// The calendars and the dispatcher get times in RFC 3339, up to the window's end.
test "a window is accepted just if its end can be written in RFC 3339" (window: Period) {
  is_writable = time.parse("{window.end}") == window.end
  expect (complaint(visit_text([panel], json.encode(window))) == "accepted") == is_writable
}
