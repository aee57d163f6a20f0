# Notes

## Rules that must always hold
1. No technician is confirmed until every technician's hold has been granted.
2. After a failed booking, every calendar that was asked for a hold gets a release for it, whether it
   granted the hold, refused it, never answered or had already confirmed it.
3. I'm told that a visit is booked only if every slot is confirmed, and that nothing is held only if
   no calendar can still be holding a slot.
4. The slots are inside the customer's window, and keep the required order and gaps, so jobs never overlap.
5. Whether slots keep the order and gaps depends only on the slots: not on the clock or a server.
6. I'm never told that a visit doesn't fit when some choice of its technicians has room for it after the
   notice, or might have. Each job starts as early as the calendars that were read allow.
7. No slot starts sooner than the notice after the calendars have answered.
8. Empty free periods in a calendar's list never change the answer.
9. A visit is never held twice: no attempt asks for a hold while an earlier one may still have a slot.
10. Each job goes to one technician from its own list, whose calendar listed that whole slot as free in
    that attempt.
11. However slow the calendars are, I've heard whether the visit is booked by one second after `--limit`.
12. If every calendar answers in time, `--limit` changes no answer. That means that each list comes within
    its attempt's half of the time, including any wait for its turn, and the whole booking within the limit.
13. No call gets fewer tries because of what happened to other calls. So each try has a new connection.
14. Every hold that a booking makes has a name that `release` accepts.

Rules 2 and 3 depend on two parts of README.md's protocol: the caller chooses a hold's id, and a release
also cancels a confirmed hold and bars that id from then on.

## Other rules
**The files and names**
- A job's `technician`, `technicians` or `max_gap_minutes` counts as left out if it's null.
- Names are compared exactly, so "ann" and "Ann" are two people. One technician may have several jobs.
- Times are cut to whole microseconds, before a period's start and end are compared.
- Calendars have no sign-in. A URL with a user name, a password or a fragment is refused for that reason,
  and any other http or https URL that can't be called, as with port 0, is refused as that. The message
  names the technician, and never has the URL, which may hold a password.
- In a hold's name, the id is in lowercase and may be any UUID, and the number may be of any size.

**The search**
- An attempt waits until every calendar has answered, failed or been too slow for `--limit`, even if it
  could do without one. One that's waiting for its turn or for another try is still being read. If no slots
  are found among the rest, the unreadable calendars are the only reason given.
- Free periods that touch or overlap count as one. A list's 16 MiB counts any empty ones.
- A list that has arrived is used however long it takes to decode, unless the whole limit passes. A signal
  waits for that decoding.
- The notice is blamed only for what `--notice 0s` would change. So a window is over, and not short of
  notice, if that would leave none of it either, and the search's start is named only if that would start
  it sooner. The window is checked before the calendars are asked, and again once they've answered.
- A new attempt starts at once, with no pause.

**The calls**
- A call is tried again if it isn't answered or gets a 408, 429, 500, 502, 503 or 504. A try that times out
  before its headers have ended counts as unanswered.
- A hold may have been granted unless every try of it was unsent or got a 4xx other than 408 or 499. So a
  503 is in doubt even with Retry-After, as is a refusal after an unanswered try, or a last one whose
  response broke off. A failed release is reported only if its hold may have been granted.

**Stopping**
- `--limit` never cuts short the printing of a booked visit. If it passes during the releases, whatever
  they're for, the call that failed is named once they've ended, without a second "not booked".
- SIGTERM and SIGHUP act as Ctrl-C does. Once its files are read, `book` answers any of them with one of
  its own exit codes, and doesn't end by the signal, except at a second Ctrl-C. A signal that stops the
  slots from being printed leaves the visit booked, with exit code 4. One that comes during a search is
  given as the reason, in place of the calendars whose reading it cut short.
