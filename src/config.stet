// The dispatcher's list of calendar servers. It's the only thing that can name a host.
import json { Json }
import settings
import system { Setting }
import web

pub data Config { calendars: Map<Text, Setting> }

data WrittenConfig is Json { calendars: Map<Text, Text> }

// Call this inside `settings.load`. Each different text that's read as a Setting is added to the
// program's limits, in time that grows with the number so far. So each server is read once, to
// allow calls to it, and the URLs are read as a single Setting and then split.
pub fn read(file: Path) -> Config {
  written = settings.read_json<WrittenConfig>(file).calendars
  for server in Set<Text>.of(written.filter_map((_, url) => server_of(url))) {
    _ = as_setting(server)
  }

  // A URL is refused for a space just as it would be for a line break.
  lines = written.map((_, url) => url.replace("\n", " ")).join("\n")
  urls = as_setting(lines).split_settings("\n")
  var calendars = Map<Text, Setting>()
  for at, technician in written.keys() {
    calendars[technician] = urls.get(at) else panic("each URL is one line")
  }

  Config { calendars }
}

fn as_setting(text: Str) -> Setting {
  Setting.read(text) else panic("only a program that may edit files is denied a setting")
}

// A URL taken apart by hand, since a parser gives no parts for one that it refuses. `authority` is
// what comes between the "://" and the path, query or fragment.
data UrlParts { scheme: Str, authority: Str, has_fragment: Bool }

fn parts_of(url: Str) -> UrlParts? {
  (scheme, some(rest)) = url.cut_text("://") else return none
  UrlParts { scheme, authority: rest.split_in(ascii_set("/?#"))[0], has_fragment: rest.has('#') }
}

fn UrlParts.is_http(self) -> Bool { @scheme.lower_ascii() is "http" | "https" }
fn UrlParts.is_websocket(self) -> Bool { @scheme.lower_ascii() is "ws" | "wss" }
fn UrlParts.has_user(self) -> Bool { @authority.has('@') }

// Returns a URL's scheme, host and port, or none if it's sure to be refused. `settings.parse_url`
// takes ws and wss for http and https, so calls to those servers have to be allowed too.
fn server_of(url: Str) -> Text? {
  parts = try parts_of(url)
  if not (parts.is_http() or parts.is_websocket()) or parts.has_user() { return none }
  "{parts.scheme}://{parts.authority}"
}

// It never has the URL itself, which may hold a password.
pub type Problem = no_calendar(technician: Text) | bad_url(technician: Text, fault: UrlFault)

pub table UrlFault  | message: LogLine {
  not_http          | "isn't an http or https URL"
  user              | "is refused: a calendar's URL can't have a user name or a password"
  fragment          | "is refused: a calendar's URL can't have a fragment"
  user_and_fragment | "is refused: a calendar's URL can't have a user name or a password, or a fragment"
  other             | "isn't an http or https URL that can be called: check its host, port, path and query"
}

// Says why a URL was refused. A calendar is meant to have an http or https URL, so a refused ws or
// wss one is told that first.
fn fault_of(url: Str) -> UrlFault {
  parts = parts_of(url) else return :not_http
  if not parts.is_http() { return :not_http }

  match (parts.has_user(), parts.has_fragment) {
    (true, true) => :user_and_fragment
    (true, false) => :user
    (false, true) => :fragment
    (false, false) => :other
  }
}

// Returns the server of each of these technicians.
pub fn Config.sites(self, technicians: [Text]) -> Map<Text, web.Site> {
  claim if succeeds {
    every technician in technicians {
      @calendars.get(technician) is some(setting)
        and settings.parse_url(setting) is some(url)
        and result.get(technician) == web.site(url)
    }
  }

  var sites = Map<Text, web.Site>()
  for technician in technicians {
    setting = @calendars.get(technician) else fail Problem.no_calendar(technician)
    url = settings.parse_url(setting) else fail Problem.bad_url(technician, fault_of(setting))
    sites[technician] = web.site(url) catch _ {
      fail Problem.bad_url(technician, fault_of(setting))
    }
  }

  sites
}
