// Tells the dispatcher how things are going, on standard error.

pub fn say(message: LogLine) { Log.line("book-visit: {message}") }

pub fn say_out_of_time() { say("not booked: out of time") }

pub fn say_stopped_by_signal() { say("not booked: stopped by a signal") }
