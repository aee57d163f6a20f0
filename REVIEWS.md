# Reviews

## 2027-01-07, at fbb9123
I ran `stet build`'s program against scripted calendars over real sockets, on four cores. I found two
bugs, and both need very large input. No run lost a hold, booked a visit twice or gave a wrong exit code.

### Bugs
1. **A long calendars file takes minutes to load, and `--limit` doesn't bound that.**
   - Input: a calendars file with ann and N others (`"t0": "http://127.0.0.1:PORT/t0"`, and so on), and
     `--limit 1s book` for a visit with one job for ann, whose calendar answers at once.
   - Right answer: booked in well under a second. The file is a megabyte or two, only one entry is
     needed, and no limit on its size is given. A 16 MB list of free periods is read in under 0.1 s.
   - What it did: booked after 0.06 s with N = 1,000, 1.8 s with 5,000 and 40 s with 20,000, silent
     until then. With 50,000 (2.1 MB) it used 5 minutes of CPU before it said that another visit's
     technician had no calendar. Only a firm with thousands of technicians would meet this.
2. **With many large lists, the answer comes more than a second after the limit.**
   - Input: `--limit 0.4s`, and one job that lists 32 technicians. Each calendar sends 265,000 free
     periods in shuffled order (16.4 MB, which is within the 16 MiB allowed), gzipped. Each keeps back
     its last 8 bytes until 50 ms before half of the limit, so that they all finish together.
   - Right answer: a yes or a no by 1.4 s, by rule 11 in NOTES.md.
   - What it did: said "not booked: out of time" at 1.7 to 2.0 s, in five runs of six. With
     `--limit 1s` it was over a second late in three runs of seven, and with `--limit 3s` in one of
     four (at 4.12 s). Nothing was held. With ordinary lists it was at most 0.01 s late.

### For the owner to decide
README.md or NOTES.md allows each of these, but they could hurt.
1. **With more than 32 calendars, `--limit` can turn a yes into a no though each is quick enough.** This
   is NOTES.md's open question, and breaks the ticket's second must-hold if "in time" is said of each
   calendar. With 40 that each answer in 1.5 s, a visit that needs the last is booked in 3 s. With
   `--limit 5s` it's refused at 2.5 s, and eight are named as too slow. If a job lists 32 silent
   calendars and then ann, who's free, ann is named as "too slow for --limit" without being asked.
2. **After "out of time", the command can look finished while it's still releasing.** It says nothing
   more until the releases end, which takes about 31 s by default if a calendar is silent. One Ctrl-C
   then shows nothing, and a second ends it. With releases that got no answer, that left ann confirmed
   for a visit that I'd been told wasn't booked, and no hold was named.
3. **A slot can be booked after it has begun.** With `--notice 1s`, a window that opens in 2 s and holds
   that take 3 s each, the first slot was 4 s old when it was printed. That only matters with a notice
   that's about as short as the calendars are slow.

### What else I tried
- `--limit`, `--timeout` and `--notice` from 1us to thousands of years, and malformed.
- Calendars that are silent, drip their answer, flood it with 102s, stall after the status, or never
  finish a TLS handshake. Keep-alive and https. Retry-After, 503s on every release, and a 409 after a
  408, 429 or 503.
- Signals to the whole process group, over http and https, and before and after the limit. Closed and
  full outputs.
- Lists with offsets, microseconds, a leap second, the years 1 and 9999, and missing, repeated or
  unknown fields. Jobs and gaps of 2^63 - 1 minutes, and odd names.
- Files that are cut short, doubled, swapped, linked or piped, and URLs with secrets, which weren't printed.
- 300 bookings, six at once, with random limits, delays, errors and lost replies. Each exit code
  matched what the calendars held.
