"""What the scripts in this folder share: times, and running the built program."""
import datetime
import json
import os
import pathlib
import subprocess

# The start of the window in demo/visit.json.
opening = datetime.datetime(2040, 5, 7, 8, tzinfo=datetime.timezone.utc)


def at(minute):
    return opening + datetime.timedelta(minutes=minute)


def period(start, end):
    """Returns the time between two minutes after the opening, as a visit or a list has it."""
    first, last = (at(minute).isoformat().replace("+00:00", "Z") for minute in [start, end])
    return {"start": first, "end": last}


def write_calendars(urls):
    pathlib.Path("calendars.json").write_text(json.dumps({"calendars": urls}))


def start(*arguments):
    command = [os.environ["PROGRAM"], "--calendars", "calendars.json", *arguments]
    pipe = subprocess.PIPE
    return subprocess.Popen(command, stdin=pipe, stdout=pipe, stderr=pipe, text=True)


def finish(process, *exit_codes, input=None):
    """Waits for the program to end with one of these codes, and returns its two outputs."""
    try:
        stdout, stderr = process.communicate(input, timeout=120)
    finally:
        process.kill()
    assert process.returncode in exit_codes, (process.returncode, stderr[:2000])
    return stdout, stderr
