{
  "calendars": {
    "ann": "http://127.0.0.1:8700/ann",
    "bob": "http://127.0.0.1:8700/bob"
  }
}
