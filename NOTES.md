# Notes

## Open questions
1. Will a calendars file ever name thousands of different servers (hosts or ports)? I take it not. 50,000
   technicians on a few servers load in 0.1 s, but 2,000 servers take 0.2 s, 5,000 take 2 s and 20,000
   take minutes. That's Stet's runtime listing the servers that the program may reach. To avoid it,
   package.stet would have to say `may connect to anything`, and I haven't widened it.
2. Does rule 13 cover a try that's lost on a connection that an earlier call left, and the calendar is
   closing? I take it to, since that calendar would see only two tries. So no connection is reused, which
   costs a handshake for each call: 0.9 ms a call in place of 0.2 ms on one machine, and about two more round trips
   over https. If it doesn't, take `reuse: :never` out of src/servers.stet.

## Rules that must always hold
1. No technician is confirmed until every technician's hold has been granted.
2. After a failed booking, every calendar that was asked for a hold gets a release for it, whether it
   granted the hold, refused it, never answered or had already confirmed it.
3. I'm told that a visit is booked only if every slot is confirmed, and that nothing is held only if
   no calendar can still be holding a slot.
4. The slots are inside the customer's window, and keep the required order and gaps.
5. Whether slots keep the order and gaps depends only on the slots: not on the clock or a server.
6. I'm never told that a visit doesn't fit when some choice of its technicians has room for it after the
   notice, or might have. Each job starts as early as the calendars that were read allow.
7. No slot starts sooner than the notice after the calendars have answered.
8. Empty free periods in a calendar's list never change the answer.
9. A visit is never held twice: no attempt asks for a hold while an earlier one may still have a slot.
10. Each job goes to one technician from its own list, whose calendar listed that whole slot as free in
    that attempt.
11. However slow the calendars are, I've heard whether the visit is booked by one second after `--limit`.
12. If every calendar answers in time, `--limit` changes no answer. That means that each list comes within
    its attempt's half of the time, including any wait for its turn, and the whole booking within the limit.
13. No call gets fewer tries because of what happened to other calls.
14. Every hold that a booking makes has a name that `release` accepts.

## Other rules
- The calendar servers speak README.md's protocol, with no sign-in. Rules 2 and 3 depend on two parts
  of it: the caller chooses a hold's id, and a release also cancels a confirmed hold and bars that id
  from then on.
- A gap runs from the end of one job to the start of the next. Jobs never overlap.
- Each attempt has a new booking id, so running the same visit twice books it twice.
- A job's `technician` or `technicians` counts as left out if it's null, as `max_gap_minutes` does.
  Names are compared exactly, so "ann" and "Ann" are two people.
- An attempt waits for every calendar to answer, fail or be too slow for `--limit`, even if it could do
  without one. If one can't be read and no slots are found among the rest, the unreadable calendars are
  the only reason given.
- A calendar is still being read, and so too slow for `--limit`, while it waits for its turn or for
  another try. A list that has arrived is used however long it takes to decode, unless the whole limit
  passes. A signal waits for that decoding.
- `--limit` never cuts short a release, or the printing of a booked visit, so the command may end well
  after it. If it passes during the releases, I'm told "out of time" right then, whatever they're for.
  The call that failed is named once they've ended, without a second "not booked".
- `release` refuses a wrong `--limit`, as it does any wrong option.
- A new attempt starts at once, with no pause.
- A hold, confirmation or release that fails is reported with its last try's status, if it got one. A
  try that times out before its headers have ended counts as unanswered.
- One technician may have several jobs of a visit.
- A window is reported as over, rather than as leaving too little notice, if `--notice 0s` would leave
  none of it either. Both are checked before the calendars are asked, and again once they've answered.
- The notice has moved the search's start only if `--notice 0s` would start it sooner. So a notice that
  ends by the next whole minute of a window that has begun isn't named when the jobs don't fit.
- A window has to end before the year 10000 in UTC, since RFC 3339 has no later time.
- Free periods that touch or overlap count as one. A list of them may be up to 16 MiB, counting any
  empty ones.
- A call is tried up to three times, if it isn't answered or gets a 408, 429, 500, 502, 503 or 504.
  `--timeout` limits each try, and each has a new connection, for rule 13. Redirects aren't followed.
- A hold counts as one that may have been granted unless every try of it was unsent or got a 4xx other
  than 408 or 499. So a 503 is in doubt even with Retry-After, as is a refusal after an unanswered try,
  or a last one whose response broke off.
- A 404 for a release counts as a failed release. A failed release is reported only if its hold may
  have been granted.
- In a hold's name, the id is in lowercase and may be any UUID, and the number may be of any size.
- Calendars are read together, and releases go out together, up to 32 at a time.
- SIGTERM and SIGHUP act as Ctrl-C does. Once its files are read, `book` answers any of them with one of
  its own exit codes, and doesn't end by the signal, except at a second Ctrl-C. A signal that stops the
  slots from being printed leaves the visit booked, with exit code 4. One that comes during a search is
  given as the reason, in place of the calendars whose reading it cut short.
- A calendar's URL can't have a user name, a password or a fragment. One that does is refused for that
  reason, and any other http or https URL that can't be called, as with port 0, is refused as that. The
  message names the technician, and never has the URL, which may hold a password.
- Times are cut to whole microseconds, before a period's start and end are compared.
- An unknown field in either file is refused, so that a misspelled gap isn't ignored.
