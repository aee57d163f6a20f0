// The dispatcher's list of calendar servers. It's the only thing that can name a host.
import json { Json }
import settings
import system { Setting }
import web

pub data Config is Json { calendars: Map<Text, Setting> }

// It never has the URL itself, which may hold a password.
pub type Problem = no_calendar(technician: Text) | bad_url(technician: Text, fault: UrlFault)

pub table UrlFault  | message: LogLine {
  not_http          | "isn't an http or https URL"
  user              | "is refused: a calendar's URL can't have a user name or a password"
  fragment          | "is refused: a calendar's URL can't have a fragment"
  user_and_fragment | "is refused: a calendar's URL can't have a user name or a password, or a fragment"
  other             | "isn't an http or https URL that can be called: check its host, port, path and query"
}

// Says why a URL was refused. A parser would give up on a password that has a space.
fn fault_of(url: Str) -> UrlFault {
  (scheme, some(rest)) = url.cut_text("://") else return :not_http
  if scheme.lower_ascii() is not "http" | "https" { return :not_http }

  authority = rest.split_in(ascii_set("/?#"))[0]
  match (authority.has('@'), rest.has('#')) {
    (true, true) => :user_and_fragment
    (true, false) => :user
    (false, true) => :fragment
    (false, false) => :other
  }
}

// Returns the server of each of these technicians.
pub fn Config.sites(self, technicians: [Text]) -> Map<Text, web.Site> {
  claim if succeeds {
    every technician in technicians {
      @calendars.get(technician) is some(setting)
        and settings.parse_url(setting) is some(url)
        and result.get(technician) == web.site(url)
    }
  }

  var sites = Map<Text, web.Site>()
  for technician in technicians {
    setting = @calendars.get(technician) else fail Problem.no_calendar(technician)
    url = settings.parse_url(setting) else fail Problem.bad_url(technician, fault_of(setting))
    sites[technician] = web.site(url) catch _ {
      fail Problem.bad_url(technician, fault_of(setting))
    }
  }

  sites
}
