// The dispatcher's list of calendar servers. It's the only thing that can name a host.
import json { Json }
import settings
import system { Setting }
import web

pub data Config { calendars: Map<Text, Setting> }

data WrittenConfig is Json { calendars: Map<Text, Text> }

// Call this inside `settings.load`. Each different text that's read as a Setting is added to the
// program's limits, in time that grows with the number so far. So each server is read once, to
// allow calls to it, and the URLs are read as a single Setting and then split.
pub fn read(file: Path) -> Config {
  written = settings.read_json<WrittenConfig>(file).calendars
  for server in Set<Text>.of(written.filter_map((_, url) => server_of(url))) {
    _ = as_setting(server)
  }

  // A URL is refused for a space just as it would be for a line break.
  lines = written.map((_, url) => url.replace("\n", " ")).join("\n")
  urls = as_setting(lines).split_settings("\n")
  var calendars = Map<Text, Setting>()
  for at, technician in written.keys() {
    calendars[technician] = urls.get(at) else panic("each URL is one line")
  }

  Config { calendars }
}

fn as_setting(text: Str) -> Setting {
  Setting.read(text) else panic("only a program that may edit files is denied a setting")
}

// What comes between a URL's "://" and its path, query or fragment.
fn authority_in(rest: Str) -> Str { rest.split_in(ascii_set("/?#"))[0] }

// Returns a URL's scheme, host and port, or none if it's sure to be refused.
fn server_of(url: Str) -> Text? {
  (scheme, some(rest)) = url.cut_text("://") else return none
  authority = authority_in(rest)
  if scheme.lower_ascii() is not "http" | "https" | "ws" | "wss" or authority.has('@') {
    return none
  }

  "{scheme}://{authority}"
}

// It never has the URL itself, which may hold a password.
pub type Problem = no_calendar(technician: Text) | bad_url(technician: Text, fault: UrlFault)

pub table UrlFault  | message: LogLine {
  not_http          | "isn't an http or https URL"
  user              | "is refused: a calendar's URL can't have a user name or a password"
  fragment          | "is refused: a calendar's URL can't have a fragment"
  user_and_fragment | "is refused: a calendar's URL can't have a user name or a password, or a fragment"
  other             | "isn't an http or https URL that can be called: check its host, port, path and query"
}

// Says why a URL was refused. A parser would give up on a password that has a space.
fn fault_of(url: Str) -> UrlFault {
  (scheme, some(rest)) = url.cut_text("://") else return :not_http
  if scheme.lower_ascii() is not "http" | "https" { return :not_http }

  match (authority_in(rest).has('@'), rest.has('#')) {
    (true, true) => :user_and_fragment
    (true, false) => :user
    (false, true) => :fragment
    (false, false) => :other
  }
}

// Returns the server of each of these technicians.
pub fn Config.sites(self, technicians: [Text]) -> Map<Text, web.Site> {
  claim if succeeds {
    every technician in technicians {
      @calendars.get(technician) is some(setting)
        and settings.parse_url(setting) is some(url)
        and result.get(technician) == web.site(url)
    }
  }

  var sites = Map<Text, web.Site>()
  for technician in technicians {
    setting = @calendars.get(technician) else fail Problem.no_calendar(technician)
    url = settings.parse_url(setting) else fail Problem.bad_url(technician, fault_of(setting))
    sites[technician] = web.site(url) catch _ {
      fail Problem.bad_url(technician, fault_of(setting))
    }
  }

  sites
}
