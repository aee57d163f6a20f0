#!/usr/bin/env python3
# Runs the built program against the demo's calendar server, over real sockets.
import contextlib
import json
import os
import pathlib
import resource
import signal
import sys
import threading
import time

sys.dont_write_bytecode = True
demo = pathlib.Path(__file__).resolve().parent.parent / "demo"
sys.path.insert(0, str(demo))
import calendar_server
from support import at, finish, period, start, write_calendars


class Handler(calendar_server.Handler):
    """Sets aside Bob's hold requests while `server.is_stalling`, for the test to deliver late."""

    def do_PUT(self):
        if barrier := server.first_holds:  # Nobody gets a hold until all have chosen the same slots.
            barrier.wait(60)
        if not (server.is_stalling and self.path.startswith("/bob/")):
            return self.respond()
        server.stalled.append(self.path.split("/")[-1])
        server.has_stalled.set()
        with contextlib.suppress(ConnectionResetError):
            self.rfile.read()  # This ends when the program hangs up.

    def do_DELETE(self):
        time.sleep(0.1)  # Releases overlap, as they would over a real network.
        self.respond()

    def log_message(self, *_):
        pass


server = calendar_server.Server(int(os.environ["PORT"]), Handler)
threading.Thread(target=server.serve_forever, daemon=True).start()
urls = {name: f"http://127.0.0.1:{server.server_port}/{name}" for name in ["ann", "bob", "cy"]}
write_calendars(urls)
heater_visit = json.loads((demo / "visit.json").read_text())


def reset(is_stalling=False):
    server.calendars = {name: calendar_server.Calendar() for name in urls}
    server.is_stalling, server.stalled, server.has_stalled = is_stalling, [], threading.Event()
    server.first_holds = None
    return server.calendars["ann"], server.calendars["bob"]


def start_booking(visit, *options):
    pathlib.Path("visit.json").write_text(json.dumps(visit))
    return start(*options, "book", "visit.json")


def wait_for_cpu(process, seconds):
    stat = pathlib.Path(f"/proc/{process.pid}/stat")
    while int(stat.read_text().rpartition(")")[2].split()[11]) < seconds * os.sysconf("SC_CLK_TCK"):
        assert process.poll() is None
        time.sleep(0.01)


def books_the_demo_visit():
    ann, bob = reset()
    stdout, _ = finish(start_booking(heater_visit), 0)
    assert stdout.splitlines()[1:] == [
        "2040-05-07T08:00:00Z to 2040-05-07T09:00:00Z  ann: Make the panel safe",
        "2040-05-07T09:15:00Z to 2040-05-07T10:45:00Z  bob: Replace the water heater",
    ], stdout
    assert len(ann.confirmed) == len(bob.confirmed) == 1


def books_for_four_dispatchers_at_once():
    ann, bob = reset()
    cy = server.calendars["cy"]
    server.first_holds = threading.Barrier(4, lambda: setattr(server, "first_holds", None))
    jobs = [{"technicians": names, "task": "Repair", "minutes": 30} for names in [["ann", "cy"], ["bob"]]]
    pathlib.Path("visit.json").write_text(json.dumps({**heater_visit, "jobs": jobs}))
    processes = [start("--attempts", "20", "book", "visit.json") for _ in range(4)]
    assert sum("was taken" in finish(process, 0)[1] for process in processes) >= 3
    assert len(ann.holds) + len(cy.holds) == len(bob.holds) == 4
    assert all(calendar.confirmed == set(calendar.holds) for calendar in [ann, bob, cy])


def releases_a_hold_that_timed_out():
    ann, bob = reset(is_stalling=True)
    finish(start_booking(heater_visit, "--timeout", "2s"), 1)
    assert not ann.holds and len(ann.released) == 1
    assert [bob.hold(name, at(75), at(165)) for name in server.stalled] == [410] * 3


def releases_after_ctrl_c():
    ann, bob = reset(is_stalling=True)
    process = start_booking(heater_visit)
    assert server.has_stalled.wait(60) and ann.holds
    process.send_signal(signal.SIGINT)
    finish(process, 1)
    assert not ann.holds and bob.released == set(server.stalled)


def says_it_booked_if_stopped_while_printing():
    ann, bob = reset()
    jobs = [{**job, "task": "Repair " * 500_000} for job in heater_visit["jobs"]]
    process = start_booking({**heater_visit, "jobs": jobs})
    assert process.stdout.read(6) == "Booked"  # The rest is more than the pipe can take.
    process.terminate()
    process.wait(60)
    _, stderr = finish(process, 4)
    assert "its slots can't be printed" in stderr, stderr
    assert len(ann.confirmed) == len(bob.confirmed) == 1


def can_be_cleaned_up_after_a_kill():
    ann, _ = reset(is_stalling=True)
    process = start_booking(heater_visit)
    assert server.has_stalled.wait(60) and ann.holds
    process.kill()
    _, stderr = finish(process, -signal.SIGKILL)
    finish(start("release", "ann", stderr.split()[-1] + "-1"), 0)
    assert not ann.holds


crowded_hours = 100_000


def visit_among_crowded_calendars(ann, bob, first_crew, second_crew):
    # Ann and Bob are free in alternate hours, a minute too far apart, until the very end.
    hours = crowded_hours
    ann.free = lambda *_: [(at(120 * i), at(120 * i + 30)) for i in range(hours + 1)]
    bob.free = lambda *_: [(at(120 * i + 30 + (i < hours)), at(120 * i + 90)) for i in range(hours + 1)]
    jobs = [{"technicians": names, "task": "Repair", "minutes": 30} for names in [first_crew, second_crew]]
    jobs[1]["max_gap_minutes"] = 0
    return {**heater_visit, "window": period(0, 120 * hours + 120), "jobs": jobs}


def plans_around_crowded_calendars():
    ann, bob = reset()
    finish(start_booking(visit_among_crowded_calendars(ann, bob, ["ann"], ["bob"])), 0)
    assert list(bob.holds.values()) == [(at(120 * crowded_hours + 30), at(120 * crowded_hours + 60))]


def passes_over_a_calendar_of_short_periods():
    # None of Cy's periods is long enough, which mustn't be found out again each time the job moves.
    ann, bob = reset()
    server.calendars["cy"].free = lambda *_: [(at(60 * i), at(60 * i + 29)) for i in range(2 * crowded_hours)]
    visit = visit_among_crowded_calendars(ann, bob, ["cy", "ann"], ["cy", "bob"])
    cpu_before = resource.getrusage(resource.RUSAGE_CHILDREN).ru_utime
    finish(start_booking(visit), 0)
    assert resource.getrusage(resource.RUSAGE_CHILDREN).ru_utime - cpu_before < 5
    assert list(ann.holds.values()) == [(at(120 * crowded_hours), at(120 * crowded_hours + 30))]


def visit_that_is_slow_to_plan(ann, bob, anns_jobs):
    # Each of Bob's periods moves all of the jobs before his, so planning takes seconds.
    count, cycle = 40_000, anns_jobs + 200
    ann.free = lambda *_: [(at(cycle * i), at(cycle * i + anns_jobs)) for i in range(count + 1)]
    periods = [(at(cycle * i + anns_jobs + (i < count)), at(cycle * i + anns_jobs + 2)) for i in range(count + 1)]
    bob.free = lambda *_: periods
    jobs = [{"technician": name, "task": "Repair", "minutes": 1} for name in ["ann"] * anns_jobs + ["bob"]]
    jobs[1:] = [{**job, "max_gap_minutes": 0} for job in jobs[1:]]
    return {**heater_visit, "window": period(0, cycle * count + cycle), "jobs": jobs}


def holds_nothing_after_ctrl_c_while_planning():
    ann, bob = reset()
    process = start_booking(visit_that_is_slow_to_plan(ann, bob, 300))
    wait_for_cpu(process, 0.3)  # Reading the lists takes a tenth of that.
    process.send_signal(signal.SIGINT)
    _, stderr = finish(process, 1)
    assert stderr == "book-visit: not booked: stopped by a signal\n", stderr
    assert not ann.holds and not ann.released


def expect_out_of_time(visit, limit):
    began = time.monotonic()
    process = start_booking(visit, "--limit", f"{limit}s", "--timeout", "1m")
    answer = next(line for line in process.stderr if "not booked" in line)
    elapsed = time.monotonic() - began
    assert answer == "book-visit: not booked: out of time\n" and limit <= elapsed < limit + 1, (answer, elapsed)
    finish(process, 1)


def runs_out_of_time_while_planning():
    ann, bob = reset()
    expect_out_of_time(visit_that_is_slow_to_plan(ann, bob, 10_000), 6)
    assert not ann.holds and not ann.released


def runs_out_of_time_while_holding():
    ann, bob = reset(is_stalling=True)
    expect_out_of_time(heater_visit, 2)
    assert not ann.holds and len(ann.released) == 1
    assert [bob.hold(name, at(75), at(165)) for name in server.stalled] == [410]


def prints_a_booking_to_a_reader_who_is_later_than_the_limit():
    reset()
    jobs = [{**job, "task": "Repair " * 50_000} for job in heater_visit["jobs"]]
    process = start_booking({**heater_visit, "jobs": jobs}, "--limit", "2s")
    time.sleep(3)  # The slots are more than the pipe can take.
    stdout, stderr = finish(process, 0)
    assert stdout.count("Repair") == 100_000 and "not booked" not in stderr, stderr


def releases_more_holds_than_it_can_open_connections():
    ann, bob = reset()
    bob.confirm = lambda _: 410
    jobs = [{"technician": name, "task": "Repair", "minutes": 1} for name in ["ann"] * 1999 + ["bob"]]
    process = start_booking({**heater_visit, "window": period(0, 2000), "jobs": jobs})
    resource.prlimit(process.pid, resource.RLIMIT_NOFILE, (128, 128))
    finish(process, 1)
    assert not ann.holds and not bob.holds and len(ann.released) == 1999


books_the_demo_visit()
books_for_four_dispatchers_at_once()
releases_a_hold_that_timed_out()
releases_after_ctrl_c()
says_it_booked_if_stopped_while_printing()
can_be_cleaned_up_after_a_kill()
plans_around_crowded_calendars()
passes_over_a_calendar_of_short_periods()
holds_nothing_after_ctrl_c_while_planning()
runs_out_of_time_while_planning()
runs_out_of_time_while_holding()
prints_a_booking_to_a_reader_who_is_later_than_the_limit()
releases_more_holds_than_it_can_open_connections()
