# book-visit
book-visit is a command for a home repair dispatcher who needs several technicians at one address in a set order, such as an electrician who makes a panel safe before a plumber replaces a water heater. It books all of them, or none.

It reads the technicians' calendars and picks the earliest slots that fit the customer's window. It holds each slot in order, and then confirms them. If a hold or a confirmation fails, it releases every hold that it asked for, even one whose request was never answered. If someone else took a slot first, it looks again.

## Book a visit
You need two files. The calendars file gives each technician's calendar URL. This one is [demo/calendars.json](demo/calendars.json):

```json
{
  "calendars": {
    "ann": "http://127.0.0.1:8700/ann",
    "bob": "http://127.0.0.1:8700/bob"
  }
}
```

The visit's file says where and when the visit is, and lists its jobs in their order. This one is [demo/visit.json](demo/visit.json):

```json
{
  "address": "1 Quay Street",
  "window": {"start": "2040-05-07T08:00:00Z", "end": "2040-05-07T13:00:00Z"},
  "jobs": [
    {"technician": "ann", "task": "Make the panel safe", "minutes": 60},
    {"technician": "bob", "task": "Replace the water heater", "minutes": 90,
     "min_gap_minutes": 15, "max_gap_minutes": 60}
  ]
}
```

Run these commands in the project's folder. They build the program, start some demo calendars, book the visit, and stop the calendars again.

```sh
stet build -o tmp/book-visit
python3 demo/calendar_server.py 8700 2>/dev/null &
sleep 1
tmp/book-visit --calendars demo/calendars.json book demo/visit.json
kill $!
```

The program prints the booking's id, which is new each time, and its slots in UTC. The first line goes to standard error.

```
book-visit: holding slots for booking 0b8f6c1e-5a52-4c3b-9d57-6f2a41c7e9d0
Booked 0b8f6c1e-5a52-4c3b-9d57-6f2a41c7e9d0
2040-05-07T08:00:00Z to 2040-05-07T09:00:00Z  ann: Make the panel safe
2040-05-07T09:15:00Z to 2040-05-07T10:45:00Z  bob: Replace the water heater
```

If you run the command again, it books the visit a second time. The exit code tells you how it went.

| Exit code | Meaning |
|-|-|
| 0 | The visit is booked, or the calendar acknowledged the release. |
| 1 | The visit isn't booked, and nothing is held. |
| 2 | An option or a file is wrong, and no server was called. |
| 3 | The visit isn't booked, and a release failed. Each hold that may be left is named, for you to [release](#release-a-hold-that-was-left-behind). |
| 4 | The visit is booked, but its slots couldn't be printed. |

## The files
A visit has an `address`, the customer's `window`, and its `jobs`. The window has to end after it starts, and before the year 10000 in UTC. Each job has these fields.

| Field | Meaning |
|-|-|
| `technician` | This is who does the job. |
| `technicians` | In place of `technician`, this is a list such as `["ann", "cy"]`, with the most preferred first and no name twice. One of them does the whole job. |
| `task` | This says what is to be done. |
| `minutes` | This is how long the job takes. |
| `min_gap_minutes`, `max_gap_minutes` | These limit the time from the end of the job before to the start of this one. Either may be left out, and the first job can't have a gap. |

An unknown field in either file is refused, so that a misspelled gap isn't ignored.

A calendars file may have tens of thousands of technicians. But one that names thousands of different servers (hosts or ports) is slow to load: 5,000 take about 2 seconds, and 20,000 take minutes.

## The options
    book-visit --calendars FILE [--timeout 10s] [--notice 30m] [--attempts 5] [--limit TIME] book VISIT
    book-visit --calendars FILE [--timeout 10s] release TECHNICIAN HOLD

VISIT is the visit's file, or `-` for standard input. `release` checks the options that it doesn't use, but they have no other effect on it.

| Option | Default | Meaning |
|-|-|-|
| `--timeout` | 10s | This limits each try of a call to a calendar. A call is tried up to three times. |
| `--notice` | 30m | This is the least time that a technician gets before a slot starts. It may be `0s`. |
| `--attempts` | 5 | This limits the attempts in all, if others keep taking the slots. It may be from 1 to 20. |
| `--limit` | none | This is how long the whole booking may take to say yes or no. |

## How a booking goes
### Who gets a job
Time comes first. Each job starts as early as any choice of technicians allows, and then goes to the first in its list who's free for that slot.

A calendar that can't be read is named on standard error, and the visit is booked among the rest. If they can't do it, you're told which calendars couldn't be read, and not that the jobs don't fit.

### Notice
The notice counts from when the calendars have answered. If the window starts before the notice ends, the search starts at the first whole minute at or after that end. So if they answer at 09:03:20, a window from 08:00 is searched from 09:34, and one from 09:33:30 is searched from its start.

If that leaves none of the window, you're told that there isn't enough notice. If it moved the search's start and the jobs don't fit, you're told that start, so that you can phone the technician and try with less.

The notice is counted once in each attempt. Slow holds or confirmations use some of it up, but don't make the booking fail.

### When someone else takes a slot
If a hold's last try is answered 409, its slot is taken, and the attempt's holds are released. That includes the refused one, which may have been granted if an earlier try went unanswered or the response broke off.

Unless one of the holds may be left, a new attempt then starts from scratch, with a new booking id. It reads every calendar again, and may move any job or give it to someone else. No other failure starts a new attempt.

### The time limit
`--limit` covers all the attempts, and counts from when the files have been read. Each attempt waits for the calendars' free time for at most half of the time that's left. A calendar that's still being read then can't be read, for the reason "too slow for --limit". So with `--limit 20s`, a silent second choice delays a booking by 10 seconds. Calendars are read 32 at a time, so with more than that, a quick one can be too slow just by waiting for its turn.

If the limit passes before every slot is confirmed, you're told "not booked: out of time" right then. The command goes on until its releases have ended, and only then says what's held, so leave it running.

### Stopping it
Ctrl-C during a booking releases its holds, and no attempt starts after it. A second Ctrl-C, a Ctrl-\\, a `kill -9` or a power cut releases nothing, and may leave some slots confirmed.

## Release a hold that was left behind
After exit code 3, run `release` for each hold that was named:

    book-visit --calendars demo/calendars.json release bob 0b8f6c1e-5a52-4c3b-9d57-6f2a41c7e9d0-2

If the program was killed, look for the last "holding slots for booking ID" on standard error, since only that attempt can have left anything. Its holds are `ID-1`, `ID-2` and so on, in the jobs' order. It's safe to release one that was never made, so if a job lists several technicians, release its hold for each of them.

`release` refuses any name but a booking id as it's printed, a hyphen, and a number from 1 with no leading zero. Exit code 0 doesn't show that there was such a hold. A well-formed name with the wrong technician, id or number frees nothing, and that can't be detected.

## What a calendar server has to do
Paths are below the technician's URL, and times are RFC 3339.

| Request | What the server does |
|-|-|
| `GET /free?start=…&end=…` | Answers `{"free": [{"start": …, "end": …}, …]}`, in any order. A period that ends when it starts is skipped, and one that ends before it starts makes the calendar unreadable. A slot that's held isn't listed as free. |
| `PUT /holds/ID` with `{"start", "end", "address", "task"}` | Holds exactly that slot, or refuses with a 4xx and holds nothing. It answers 409 if the slot is taken. |
| `POST /holds/ID/confirm` | Makes the hold final, or refuses if it's gone. |
| `DELETE /holds/ID` | Frees the slot, even if it's confirmed. It succeeds for an unknown ID too, and from then on refuses that ID, since its hold request may still be on the way. |

The last three succeed only with 200, 201 or 204. Any request may be repeated, and has to have the same effect as one. A server should let a hold expire if nobody confirms it.

## Ship it
Run `stet release -o out/book-visit`, and ship the whole of out/. The program needs the `stet-tls-…` file that's built beside it, and exits with 101 without it.

## What's proved, and what's only tested
In short, it's proved that nothing is confirmed until every hold has been granted, that a failed booking tries to release every hold that it asked for, and that the exit code says whether a hold may be left. It's also proved that the slots fit the window, the order, the gaps and the free time that was listed, and are as early as they can be.

Timing, signals, retries, reading the files and the wording of what's printed are only tested. So it isn't proved that a visit is booked whenever it could be.

`stet prove --thorough` checks the proofs, and `stet test --thorough --scripts` runs the tests.

### The proofs in detail
**Holding and confirming**
- No confirmation is sent until every hold has been granted. Holds are asked for in the jobs' order, and only for the slots that the search found and the visit's address. Each has a name of its own, which `release` accepts.
- An attempt succeeds only if every slot was confirmed and none was released. Once it starts holding, it fails only if a hold or a confirmation failed or was cut short.
- After a failed attempt, a release is attempted for every hold that was asked for, whatever its answer was. Each of those holds was refused or never sent, or was released, or is on the list of those that may be left. A hold is on that list only if its release failed.

**Attempts and exit codes**
- One run never holds a visit twice. When an attempt starts holding, every earlier hold was refused or never sent, or has been released.
- A new attempt starts only if each earlier one lost a slot to someone else and left nothing, and it holds the slots of a search of its own. There are at most `--attempts`, and after such a loss it gives up sooner only if the next search fails or it's stopped.
- "Out of time" is final. It's said at most once, and after it no search starts, no hold or confirmation is asked for, no booking is printed, and the exit code is 1 or 3.
- The exit code is 0 or 4 after an attempt that succeeded, 3 after one that may have left a hold, and otherwise 1. `release` exits with 0 if its release was acknowledged, and otherwise with 3. Exit code 2 never follows a search or a release.

**Choosing the slots**
- Each slot lasts its job's minutes, is inside the customer's window, and keeps the order and gaps. The check of order and gaps takes only the slots, and can't use a clock, a file or a server.
- No slot starts sooner than `--notice` after the time that the clock gave once the calendars had listed their free time. A window counts as over only if none of it is left even without notice, and there's too little notice only if it's the notice that leaves none. If there's no room, the search's start is given exactly when the notice moved it.
- Each job goes to one technician from its own list, whose calendar listed all of the slot as free in that attempt. Everyone before them in the list was busy for some of it, or had a calendar that couldn't be read.
- If the calendars that were read have room after the notice, the search finds it unless it's stopped, and starts each job as early as they allow. Planning always comes to an end.
- The search says that there's no room only if every calendar was read, and no choice of technicians has room after the notice. Unless it's stopped, it reports every calendar that it couldn't read, and no other.

**Calling the calendars**
- The program reaches the network only to read free time, hold, confirm or release. Each call goes to the URL that was read for its technician, follows no redirect, and has `--timeout` as the limit for each try. A hold's request has its slot's start, end and task, and the address.
- A hold, a confirmation or a release counts as done only if a try of it got a 200, 201 or 204. A hold counts as refused or never sent only if Stet's HTTP client says that of every try. Its slot counts as taken exactly when the client reports a 409 for the last try.
- If a calendar counts as read, the search gets every free period that was decoded from its answer and isn't empty, and no other.

**Panics**
- `stet prove` proves that this program's own code can panic only by running out of room, or at one of its three `panic` calls. One is for a technician who wasn't looked up, and two are for Stet not giving back the calendars file's URLs as settings.

The proofs stop at Stet's HTTP client and its readers of JSON and options, whose own claims they assume. They suppose that the calendars keep to the protocol above, and that the program isn't killed and doesn't panic.

The rules for the files and options are checked on every run, as they're read. So is the rule that a free period doesn't end before it starts.

### What's only tested
The tests use scripted servers, simulated faults and kills, competing dispatchers, and the demo server over real sockets. They check these things, which no proof covers.
- **Stopping.** Only a signal or `--limit` stops a booking. Releases still go out after a signal, at most 32 at a time, and no attempt starts.
- **The limit.** "Out of time" is said when the limit passes, and the calendars get half of what's left. You hear by a second after the limit, even if 32 lists near the 16 MiB maximum arrive at once. The limit changes no answer if every calendar answers in time.
- **The calls.** The paths are right, including the window in `/free`, and a try really ends at its time limit. Each call gets its three tries whatever happened to others, and a failure gives its last try's status. A 200, 201 or 204 is always believed, and of the other statuses only a 4xx counts as refusing a hold.
- **The lists.** A calendar that sends a good list in time counts as read, even if the list is gzipped or has empty periods, and those periods never change the answer. A search's memory is in proportion to the visit and the lists.
- **The files and options.** Each technician gets their own URL, 50,000 on one server load in under a second, and the defaults are as above. No calendar is called if the notice leaves none of the window at the outset.
- **The names.** Each attempt has a new id, and `release` refuses every name that a booking couldn't have made.
- **What's printed.** The slots, the reasons and the names of the holds that may be left are right, and a refused URL is never printed.

## Where the code is
| In src/ | What it does |
|-|-|
| main, options, inputs, config, visit | These read the command line and the files, and choose the exit code. |
| attempts | This searches and books, and starts again if a slot is taken. |
| search, plan, free_time | These read the calendars and choose the slots. |
| booking, holds | These hold, confirm and release the slots. |
| calendars, servers | These say what's asked of a calendar, and ask it over HTTP. |
| stopping, deadline | These say what a signal or `--limit` cuts short. |
| dispatcher | This prints the messages and the booked visit. |
| end_to_end/ | These tests run the whole program against simulated calendars. The scripts in the project's test/ folder use real sockets. |
