# Notes

## Open questions
- **What do the calendar servers speak?** The spec names no protocol, so README.md defines one, with
  no sign-in. It asks two things of a server that the rules below depend on: the caller chooses a
  hold's id, and a release also cancels a confirmed hold and bars that id from then on. Without them,
  a hold whose request timed out couldn't be released for certain.
- **What is a gap?** It's taken to be the time from the end of one job to the start of the next, with
  a minimum and, if the dispatcher wants one, a maximum. Jobs never overlap.

## Rules that must always hold
1. No technician is confirmed until every technician's hold has been granted.
2. After a failed booking, every calendar that was asked for a hold gets a release for it, whether it
   granted the hold, refused it, never answered or had already confirmed it.
3. I'm told that a visit is booked only if every slot is confirmed, and that nothing is held only if
   no calendar can still be holding a slot.
4. The slots are inside the customer's window, and keep the required order and gaps.
5. Whether slots keep the order and gaps depends only on the slots: not on the clock or a server.
6. I'm never told that a visit doesn't fit when the calendars have room for it.
