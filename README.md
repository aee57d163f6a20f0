# book-visit
Books several technicians for one repair visit, in a set order, all or none. It reads their calendars, picks the earliest slots that fit the customer's window, holds each slot in order, and then confirms them. If a hold or a confirmation fails, it releases every hold that it asked for, even one whose request was never answered. If someone else took a slot first, it looks again.

## Try it
    stet build
    python3 demo/calendar_server.py 8700 &
    tmp/main --calendars demo/calendars.json book demo/visit.json

That prints the booking's id and its slots, in UTC:

    Booked 0b8f6c1e-5a52-4c3b-9d57-6f2a41c7e9d0
    2040-05-07T08:00:00Z to 2040-05-07T09:00:00Z  ann: Make the panel safe
    2040-05-07T09:15:00Z to 2040-05-07T10:45:00Z  bob: Replace the water heater

To ship it, build with `stet release -o out/book-visit`.

## Using it
    book-visit --calendars FILE [--timeout 10s] [--notice 30m] [--attempts 5] [--limit TIME] book VISIT
    book-visit --calendars FILE [--timeout 10s] release TECHNICIAN HOLD

FILE gives each technician's calendar URL, as [demo/calendars.json](demo/calendars.json) does. A file that names thousands of different servers is slow to load. VISIT is a file like [demo/visit.json](demo/visit.json), or `-` for standard input. It has the `address`, the customer's `window`, and the `jobs` in their order. A job has a `technician`, a `task` and its length in `minutes`. Any job but the first may have `min_gap_minutes` and `max_gap_minutes`, counted from the end of the job before it.

In place of `technician`, a job may have `"technicians": ["ann", "cy"]`, the most preferred first, with no name twice. One of them does the whole job. Time comes first: each job starts as early as any choice allows, and then goes to the first in its list who's free for that slot. A calendar that can't be read is named on standard error, and the visit is booked among the rest. If they can't do it, you're told which calendars couldn't be read, and not that the jobs don't fit.

`--notice` is the least time that a technician gets before a slot starts. It's 30 minutes by default, may be `0s`, and counts from when the calendars have answered. If the window starts before the notice ends, the search starts at the first whole minute at or after that end. So if they answer at 09:03:20, a window from 08:00 is searched from 09:34, and one from 09:33:30 from its start. If that leaves none of the window, you're told that there isn't enough notice. If it moved the search's start and the jobs don't fit, you're told that start, so that you can phone the technician and try with less. The notice is counted once in each attempt: slow holds or confirmations use some of it up, but don't make the booking fail for want of it.

If a hold's last try is answered 409, its slot is taken, and the attempt's holds are released. That hold may still have been granted, if an earlier try went unanswered or the response broke off. Unless one of the holds may be left, a new attempt then starts from scratch, with a new booking id. It reads every calendar again, and may move any job or give it to someone else. `--attempts` limits the attempts in all, from 1 to 20. No other failure starts one.

`--limit` is the time for the whole booking, with all its attempts, from when the files have been read. Without it there's none. Each attempt waits for the calendars' free time for at most half of the time that's left, and one that's still being read then can't be read, for the reason "too slow for --limit". So with `--limit 20s`, a silent second choice delays a booking by 10 seconds. If the limit passes before every slot is confirmed, you're told "not booked: out of time" right then. The command goes on until its releases have ended, and only then says what's held, so leave it running. `--timeout` still limits each try, and `release` isn't limited.

| Exit code | Meaning |
|-|-|
| 0 | The visit is booked, or the calendar acknowledged the release. |
| 1 | The visit isn't booked, and nothing is held. |
| 2 | An option or a file is wrong, and no server was called. |
| 3 | The visit isn't booked, and a release failed. Each hold that may be left is named, for you to `release`. |
| 4 | The visit is booked, but its slots couldn't be printed. |

Ctrl-C during a booking releases its holds, and no attempt starts after it. A second Ctrl-C, a Ctrl-\\, a `kill -9` or a power cut doesn't, and may leave some slots confirmed. So each attempt's id goes to standard error before its first hold, and only the last one can have left anything. Its holds are `ID-1`, `ID-2` and so on, in the jobs' order, and it's safe to `release` one that was never made. So if a job lists several technicians, `release` its hold for each.

`release` refuses any name but a booking id as it's printed, a hyphen, and a number from 1 with no leading zero. Exit code 0 doesn't show that there was such a hold: a well-formed name with the wrong technician, or the wrong id or number, frees nothing and can't be detected.

## What a calendar server has to do
Paths are below the technician's URL, and times are RFC 3339.

| Request | What the server does |
|-|-|
| `GET /free?start=…&end=…` | Answers `{"free": [{"start": …, "end": …}, …]}`, in any order. A period that ends when it starts is skipped, and one that ends before it starts makes the calendar unreadable. A slot that's held isn't listed as free. |
| `PUT /holds/ID` with `{"start", "end", "address", "task"}` | Holds exactly that slot, or refuses with a 4xx and holds nothing. It answers 409 if the slot is taken. |
| `POST /holds/ID/confirm` | Makes the hold final, or refuses if it's gone. |
| `DELETE /holds/ID` | Frees the slot, even if it's confirmed. It succeeds for an unknown ID too, and from then on refuses that ID, since its hold request may still be on the way. |

The last three succeed only with 200, 201 or 204. Any request may be repeated, and has to have the same effect as one. A server should let a hold expire if nobody confirms it.

## What's proved
**Booking**
- No confirmation is sent until every hold has been granted. Holds are asked for in the jobs' order, each under a name of its own, and only for the slots that the search found and the visit's address.
- Every hold that a booking asks for has a name that `release` accepts.
- After a failed attempt, a release is attempted for every hold that was asked for, whatever its answer was. Each of those holds was refused or never sent, or was released, or is on the list of those that may be left. A hold is on that list only if its release failed.
- An attempt succeeds only if every slot was confirmed and none was released. Once it starts holding, it fails only if a hold or a confirmation failed or was cut short.
- One run never holds a visit twice: when an attempt starts holding, every earlier hold was refused or never sent, or has been released. Running the command again does book it again.
- A new attempt starts only if each earlier one lost a slot to someone else and left nothing, and there are at most `--attempts`. Each holds the slots of a search of its own.
- After such a loss, it gives up only if the attempts are used up, the next search fails, or it's stopped.
- "Out of time" is final. It's said at most once, and after it no search starts, no hold or confirmation is asked for, no booking is printed, and the exit code is 1 or 3.
- The exit code is 0 or 4 after an attempt that succeeded, 3 after one that may have left a hold, and otherwise 1. `release` exits with 0 if its release was acknowledged, and otherwise with 3. Exit code 2 never follows a search or a release.

**Choosing the slots**
- Each slot lasts its job's minutes, is inside the customer's window, and keeps the order and gaps. The check of order and gaps takes only the slots, each with its job, and can't use a clock, a file or a server.
- No slot starts sooner than `--notice` after the time that the clock gave once the calendars had listed their free time. Holding and confirming take more time, which isn't covered.
- Each job goes to one technician from its own list, whose calendar listed all of the slot as free in that attempt. Everyone before them in the list was busy for some of it, or had a calendar that couldn't be read.
- Unless it's stopped, the search reports every calendar that it couldn't read, and no other. If there was such a calendar, it never says that there's no room.
- The search finds no room only if no choice of technicians has room after the notice, by their calendars' lists.
- If the calendars that were read have room after the notice, the search finds it unless it's stopped, and starts each job as early as they allow. Planning always comes to an end.
- A window counts as over only if none of it is left even without notice. There's too little notice only if it's the notice that leaves none. If there's no room, the search's start is given exactly when the notice moved it.

**Calling the calendars**
- The program reaches the network only to read free time, hold, confirm or release, and none of those four sends another kind of request.
- Each call goes to the URL that was read for its technician from the calendars file, follows no redirect, and has `--timeout` as the limit for each try. A hold's request has its slot's start, end and task, and the address.
- A hold, a confirmation or a release counts as done only if a try of it got a 200, 201 or 204.
- A hold counts as refused or never sent only if Stet's HTTP client says that of every try. Its slot counts as taken exactly when the client reports a 409 for the last try.
- If a calendar counts as read, the search gets every free period that was decoded from its answer and isn't empty, and no other.

Two things that these rules rest on are only tested. One is that a booking is stopped or cut short only by a signal or by `--limit`. The other is that a calendar that sends a good list in time counts as read. So it isn't proved that a visit is booked whenever it could be.

The proofs stop at Stet's HTTP client and its readers of JSON and options, whose own claims they assume. They suppose that the calendars keep to the protocol above, and that the program isn't killed and doesn't panic. `stet release`, but not `stet prove`, also proves that this program's own code can only panic by running out of room, or at one of its three `panic` calls: for a technician who wasn't looked up, or if Stet won't give back the calendars file's URLs as settings.

**Checked at run time:** the rules for the files and options, such as that a window ends after it starts and before the year 10000, and that a job's list has no name twice, as they're read. So is the rule that a free period doesn't end before it starts.

**Only tested**
- The text of the paths, including the window in `/free`, and that a try really ends at its time limit.
- The retries, including that each call gets its three tries whatever happened to others, and that a failure gives its last try's status.
- That `release` refuses every name that a booking couldn't have made.
- That a 200, 201 or 204 is always believed, and that of the other statuses only a 4xx counts as refusing a hold. The tests try each from 200 to 599.
- That a gzipped list or one with empty free periods is decoded at all, and that those periods never change the answer.
- Signals, including that releases still go out after one and that no attempt starts, and that at most 32 releases run at once.
- All of `--limit`'s timing, with calendars of many speeds: that "out of time" is said when the limit passes, and that the calendars get half of what's left.
- That you hear by a second after the limit, even if 32 lists near the 16 MiB maximum arrive at once.
- That `--limit` changes no answer if every calendar answers in time. Calendars are read 32 at a time, so with more than that, a quick one can be too slow just by waiting for its turn.
- That a search's memory is in proportion to the visit and the calendars' lists.
- That there are five attempts and 30 minutes' notice by default, and that no calendar is called if the notice leaves none of the window at the outset.
- Reading the files, including that each technician gets their own URL and that 50,000 on one server take under a second, and that each attempt has a new id.
- Everything that's printed, such as the slots, the reason for a failure or a refused URL and the names of the holds that may be left, and that a refused URL isn't.

The tests use scripted servers, simulated faults and kills, competing dispatchers, and the demo server over real sockets.
