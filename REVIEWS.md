# Reviews

## 2027-01-07, at 8ff7f15
A second look at the same code, where the review below didn't go. I ran the programs from `stet build`
and `stet release` against scripted calendars over real sockets. I found one bug, which needs a long
visit and a calendar that limits its callers' rate. No run gave a wrong exit code for a booking, or
left a hold unnamed unless it was killed. I didn't try the two bugs below again.

### Bugs
1. **After about 25 seconds of 429s from a calendar, its calls stop being tried again, releases too.**
   - Input: 35 jobs of 10 minutes for ann, who's free all day, with the default options. Her calendar
     answers the first try of each hold, confirmation or release with a 429 that has no Retry-After,
     and the second try with 204.
   - Right answer: booked. NOTES.md says that a call that gets a 429 is tried up to three times, and
     every second try would succeed. It is booked with 30 jobs, and with 40 if the status is 503 or
     the 429 has `Retry-After: 1`.
   - What it did, in five runs of five: at 25 s, a confirmation was tried just once, and it said "not
     booked: can't confirm the slot for ann: the calendar answered 429". Then 28 of the 35 releases
     were tried just once. It exited with 3 and named those 28 holds, of which 20 to 24 were confirmed.
   - It takes only 15 jobs if the calendar serves one request each half second and gives the rest a
     429. That left 14 holds in each of three runs, while 10 jobs were booked.

### For the owner to decide
README.md or NOTES.md allows each of these, but they could hurt.
1. **`release` with the wrong name looks just like success.** After "Booked ID", `release ann ID`
   prints nothing and exits with 0, and ann stays confirmed. So do `release bob ID-1`, with the wrong
   technician, and `release ann ID-1:`, with the colon that follows a hold's name in the message about
   it. The protocol has a release succeed for any unknown id.
2. **With some servers, a plain 409 doesn't start a new attempt.** Each time, the calendar got one
   request for the hold and answered 409, a new attempt would have succeeded, and the exit code was 1.
   - One closes each connection 20 ms after answering, without `Connection: close`. The reason given was
     "the server may have handled the request", with no mention of the 409. Ten runs of ten failed,
     and with that header all ten were booked.
   - Another is https, sends its 409 with no length, and closes without TLS's close_notify. The same
     answer over http did start a new attempt.
3. **The customer waits for a release that can't matter.** Bob's calendar answers a hold with 409, and
   is then silent when that hold is released. Ann's is released at once, so nothing can be held. With
   `--limit 20s` there was no new attempt and no word until "out of time" at 20 s.
4. **"The jobs don't fit" can be due to a rival's hold that's about to be released.** Three dispatchers
   book at once: ann at 08:00 and then bob at 09:00, just that slot of bob's, and just that slot of
   ann's. In 3 rounds of 30, the third was told that the jobs don't fit, and ann's slot ended up free.
   The list did show it as busy, but a new attempt starts with no pause.
5. **Cutting a time to microseconds can start a slot before its free period.** A job lists ann, who's
   free from 07:59:59.9999999, and cy, who's free from 08:00. Ann was asked for 07:59:59.999999. Her
   calendar, which compares exactly, answered 409 in all five attempts, and nobody was booked.
6. **README.md's line on shipping leaves out a file.** Copied by itself, `out/book-visit` exits with
   101, asking for the `stet-tls-…` file that was built beside it. `stet release` does say so.

### What else I tried
- 1,500 random visits through the released program, against a search of every minute. The printed
  slots and the holds' bodies all matched, with or without `--limit`.
- Lists with null, numbers or no zone for a time, deep nesting, a byte-order mark or Latin-1, and
  chunked, damaged or unfinished bodies. None that was malformed was taken for a busy calendar.
- 409s with many headers and bodies, a doubled response, a 204 with a body, and a last confirmation
  whose body stalls past the limit.
- URLs with a query, a trailing slash, escapes or IPv6. Untrusted certificates, and the wrong name on one.
- A terminal that closes in mid-booking, `nohup`, stopping and resuming, and a limit of 20 open files
  with 300 servers.
- Tasks in Persian and Hebrew, one of 3 MB, and releasing the leftovers of technicians with odd names.
- 50,000 jobs (5 s), 500 technicians with 1,000 periods each (1 s), and a chain of 100 jobs with no
  gaps against 200,000 periods (1 s).
- Not tried: slow name lookups, and a proxy, since only the loopback address could be used.

## 2027-01-07, at fbb9123
I ran `stet build`'s program against scripted calendars over real sockets, on four cores. I found two
bugs, and both need very large input. No run lost a hold, booked a visit twice or gave a wrong exit code.

### Bugs
1. **A long calendars file takes minutes to load, and `--limit` doesn't bound that.**
   - Input: a calendars file with ann and N others (`"t0": "http://127.0.0.1:PORT/t0"`, and so on), and
     `--limit 1s book` for a visit with one job for ann, whose calendar answers at once.
   - Right answer: booked in well under a second. The file is a megabyte or two, only one entry is
     needed, and no limit on its size is given. A 16 MB list of free periods is read in under 0.1 s.
   - What it did: booked after 0.06 s with N = 1,000, 1.8 s with 5,000 and 40 s with 20,000, silent
     until then. With 50,000 (2.1 MB) it used 5 minutes of CPU before it said that another visit's
     technician had no calendar. Only a firm with thousands of technicians would meet this.
2. **With many large lists, the answer comes more than a second after the limit.**
   - Input: `--limit 0.4s`, and one job that lists 32 technicians. Each calendar sends 265,000 free
     periods in shuffled order (16.4 MB, which is within the 16 MiB allowed), gzipped. Each keeps back
     its last 8 bytes until 50 ms before half of the limit, so that they all finish together.
   - Right answer: a yes or a no by 1.4 s, by rule 11 in NOTES.md.
   - What it did: said "not booked: out of time" at 1.7 to 2.0 s, in five runs of six. With
     `--limit 1s` it was over a second late in three runs of seven, and with `--limit 3s` in one of
     four (at 4.12 s). Nothing was held. With ordinary lists it was at most 0.01 s late.

### For the owner to decide
README.md or NOTES.md allows each of these, but they could hurt.
1. **With more than 32 calendars, `--limit` can turn a yes into a no though each is quick enough.** This
   is NOTES.md's open question, and breaks the ticket's second must-hold if "in time" is said of each
   calendar. With 40 that each answer in 1.5 s, a visit that needs the last is booked in 3 s. With
   `--limit 5s` it's refused at 2.5 s, and eight are named as too slow. If a job lists 32 silent
   calendars and then ann, who's free, ann is named as "too slow for --limit" without being asked.
2. **After "out of time", the command can look finished while it's still releasing.** It says nothing
   more until the releases end, which takes about 31 s by default if a calendar is silent. One Ctrl-C
   then shows nothing, and a second ends it. With releases that got no answer, that left ann confirmed
   for a visit that I'd been told wasn't booked, and no hold was named.
3. **A slot can be booked after it has begun.** With `--notice 1s`, a window that opens in 2 s and holds
   that take 3 s each, the first slot was 4 s old when it was printed. That only matters with a notice
   that's about as short as the calendars are slow.

### What else I tried
- `--limit`, `--timeout` and `--notice` from 1us to thousands of years, and malformed.
- Calendars that are silent, drip their answer, flood it with 102s, stall after the status, or never
  finish a TLS handshake. Keep-alive and https. Retry-After, 503s on every release, and a 409 after a
  408, 429 or 503.
- Signals to the whole process group, over http and https, and before and after the limit. Closed and
  full outputs.
- Lists with offsets, microseconds, a leap second, the years 1 and 9999, and missing, repeated or
  unknown fields. Jobs and gaps of 2^63 - 1 minutes, and odd names.
- Files that are cut short, doubled, swapped, linked or piped, and URLs with secrets, which weren't printed.
- 300 bookings, six at once, with random limits, delays, errors and lost replies. Each exit code
  matched what the calendars held.
