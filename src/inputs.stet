// Reads the two files that the command line names. Nothing here calls a server.
import cli
import io
import settings
import ./config
import ./options { Options }
import ./servers { Servers }
import ./visit { Visit }

pub data BadInput { message: LogLine }

pub fn read_visit(file: cli.FileOrDash) -> Visit {
  var input = io.reader_or_stdin(file.path()) catch e { fail BadInput { message: "{e}" } }
  text = input.read_all() catch e { fail BadInput { message: "{e}" } }
  visit.parse(text) catch e { fail BadInput { message: "{file}: {e}" } }
}

pub fn load_servers(options: Options, technicians: [Text]) -> Servers {
  known = settings.load(() => config.read(cli.given<Options>().calendars.path())) catch e {
    fail BadInput { message: "{e}" }
  }

  sites = known.sites(technicians) catch problem {
    message: LogLine = match problem {
      :no_calendar(technician) => "there's no calendar for {technician}"
      :bad_url(technician, fault) => "the calendar for {technician} {fault.message}"
    }

    fail BadInput { message: "{options.calendars}: {message}" }
  }

  Servers(sites, options.timeout)
}
