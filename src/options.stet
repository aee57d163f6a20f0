// The command line. The comments on Options and Command are the text of --help.
import cli
import ./attempts { Attempts }
import ./calendars { is_hold_name }
import ./search { Notice }

// Books several technicians for one repair visit, all or none.
pub data Options {
  calendars: cli.File,     // the JSON file that gives each technician's calendar server
  timeout: Timeout = 10s,  // how long to wait for each try of a call
  notice: Notice = 30m,    // the least time that a technician gets before a slot starts
  attempts: Attempts = 5,  // how many times to look for slots, if others take them first
  limit: Timeout?,         // how long the whole booking may take to say yes or no
  command: Command,
}

pub type Command =
  | book(visit: cli.FileOrDash)                // hold and confirm a slot for each job of the visit
  | release(technician: Text, hold: HoldName)  // release a hold that an earlier run left behind

// A calendar acknowledges the release of any name, so a mistaken one would look like a success.
pub type HoldName = Text
  where is_hold_name(it), "isn't the name of a hold: a booking's holds are ID-1, ID-2 and so on"

pub type Timeout = Duration where it > 0s, "must be more than zero"

pub Options is cli.Cli { command as "COMMAND" }
