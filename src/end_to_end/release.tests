// The `release` command.
import shlex
import server/scenarios {
  Behavior, CommandResult, Peers, checkpoint, peer_address, set_peer, set_peer_behavior,
  start_command, wait,
}
import ./diaries { Diaries }
import ./helpers {
  book, release_command, some_booking, some_hold, with_calendars, word_after, write_calendars,
}

with scenarios
with Peers = Diaries {}

test "a hold that was granted unseen and left behind can be released later" {
  with_calendars(() => {
    set_peer_behavior("bob", Behavior { path: "/holds", delay: 1h })
    booker = start_command(book)
    wait(1s)
    set_peer_behavior("bob", Behavior { path: "/holds", response: :drop })
    expect booker.wait_for_exit(5m) == 3

    hold = word_after("bob may still have the hold ", booker.stderr()) else panic("it's named")
    expect Peers.entries.keys() == [hold]
    expect release_command("bob", hold).exit_code == 3

    set_peer_behavior("bob", Behavior { path: "/holds" })
    expect release_command("bob", hold) == CommandResult {}
    expect Peers.entries.is_empty()
    expect release_command("eve", hold).exit_code == 2
  })
}

test "a release needs only its own technician's calendar" {
  with_calendars(() => {
    write_calendars([("ann", "ftp://x"), ("cy", "{peer_address("cy")}")])
    set_peer("cy", :down)
    run = release_command("cy", some_hold)
    expect run.exit_code == 3 and run.stdout == ""
    expect run.stderr.contains("the calendar for cy may still have the hold {some_hold}")

    expect release_command("zelda", some_hold) == CommandResult {
      exit_code: 2,
      stderr: "book-visit: calendars.json: there's no calendar for zelda\n",
    }
  })
}

// ## The names that it takes

test "a hold is released by exactly the name that's given" {
  with_calendars(() => {
    name = "{some_booking}-{each("1", "10", "99999999999999999999")}"
    expect release_command("ann", name) == CommandResult {}
    expect Peers.released.keys() == [name]
  })
}

test "a name that can't be a hold's is refused before any call, and not reported as a hold" {
  with_calendars(() => {
    name: Text = each(
      "{some_booking}",
      "{some_booking}-1:",
      "{some_booking}-0",
      "{some_booking}-01",
      "{some_booking.upper_ascii()}-1",
      "0b8f6c1e-5a52-4c3b-9d57-612341579012",
      "b7-1",
      "Old-Hold-7",
      "",
      ".",
      "..",
      "../b-1",
      "%2e%2e",
      "a?b#c",
      "50%",
    )
    since = checkpoint()
    run = release_command("ann", shlex.join([name]))
    expect run.exit_code == 2 and run.stdout == "" and since.outgoing_calls("DELETE").is_empty()
    expect run.stderr.contains("isn't the name of a hold")
      and run.stderr.contains("a booking's holds are ID-1, ID-2 and so on")
      and not run.stderr.contains("may still have")
  })
}

table NamePart | text: Str {
  letter       | "b"
  capital      | "B"
  not_hex      | "g"
  zero         | "0"
  digit        | "7"
  hyphen       | "-"
  plus         | "+"
  colon        | ":"
  accented     | "é"
  dot          | "."
  slash        | "/"
  backslash    | `\`
  percent      | "%"
  encoded_dot  | "%2e"
  encoded_null | "%00"
  overlong     | "%c0"
  semicolon    | ";"
  hash         | "#"
  question     | "?"
  space        | " "
  newline      | "\n"
}

// Whether a booking could have made this name. With "x" for each lowercase hex digit, its id has to
// look like a printed one.
fn could_name_a_hold(name: Str) -> Bool {
  (id, some(number)) = name.cut_last('-') else return false
  shape = id.bytes.map(byte => if byte is '0'..='9' | 'a'..='f' { u8('x') } else { byte })
  shape == "xxxxxxxx-xxxx-xxxx-xxxx-xxxxxxxxxxxx".bytes
    and number.to_int() is some(value)
    and value >= 1
    and "{value}" == number
}

// A place in a hold's name, counted from its end, and how many bytes are dropped there.
type SlipAt = Int where 0 <= it <= 39
type SlipSize = Int where 0 <= it <= 3

test "however a hold's name is miscopied, it's released only if a booking could have made it" (
  from_end: SlipAt,
  dropped: SlipSize,
  typed: List<NamePart>,
) {
  with_calendars(() => {
    at = some_hold.size - from_end
    slip = typed.first_items(2).map(part => part.text).join("")
    name = "{some_hold[..max(at - dropped, 0)]}{slip}{some_hold[at..]}"
    since = checkpoint()
    run = release_command("ann", shlex.join([name]))
    if could_name_a_hold(name) {
      expect run == CommandResult {} and Peers.released.keys() == [name]
    } else {
      expect run.exit_code == 2 and since.outgoing_calls("DELETE").is_empty()
    }
  })
}
