{
  "address": "1 Quay Street",
  "window": {"start": "2040-05-07T08:00:00Z", "end": "2040-05-07T13:00:00Z"},
  "jobs": [
    {"technician": "ann", "task": "Make the panel safe", "minutes": 60},
    {"technician": "bob", "task": "Replace the water heater", "minutes": 90,
     "min_gap_minutes": 15, "max_gap_minutes": 60}
  ]
}
