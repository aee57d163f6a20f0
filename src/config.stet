// The dispatcher's list of calendar servers. It's the only thing that can name a host.
import json { Json }
import settings
import system { Setting }
import web

pub data Config is Json { calendars: Map<Text, Setting> }

pub type Problem = no_calendar(technician: Text) | bad_url(technician: Text)

// Returns the server of each of these technicians.
pub fn Config.sites(self, technicians: [Text]) -> Map<Text, web.Site> {
  claim if succeeds {
    every technician in technicians {
      @calendars.get(technician) is some(setting)
        and settings.parse_url(setting) is some(url)
        and result.get(technician) == web.site(url)
    }
  }

  var sites = Map<Text, web.Site>()
  for technician in technicians {
    setting = @calendars.get(technician) else fail Problem.no_calendar(technician)
    url = settings.parse_url(setting) else fail Problem.bad_url(technician)
    sites[technician] = web.site(url) catch _ { fail Problem.bad_url(technician) }
  }

  sites
}
