#!/usr/bin/env python3
# Times the built program on the longest inputs, over real sockets.
import contextlib
import gzip
import http.server
import json
import os
import random
import sys
import threading
import time
import zlib

sys.dont_write_bytecode = True
from support import finish, period, start, write_calendars


class Handler(http.server.BaseHTTPRequestHandler):
    """Every calendar grants everything, sends the same list, and ends it at the same moment."""

    def do_GET(self):
        body = memoryview(server.list)
        with contextlib.suppress(ConnectionError):
            self.send_response(200)
            self.send_header("Content-Length", str(len(body)))
            if body[0] != ord("{"):
                self.send_header("Content-Encoding", "gzip")
            self.end_headers()
            self.wfile.write(body[:-8])
            time.sleep(max(0, server.lists_end_at - time.monotonic()))
            self.wfile.write(body[-8:])

    def do_PUT(self):
        self.rfile.read(int(self.headers.get("Content-Length", 0)))
        self.send_response(204)
        self.end_headers()

    do_POST = do_DELETE = do_PUT

    def log_message(self, *_):
        pass


class Server(http.server.ThreadingHTTPServer):
    request_queue_size = 128


server = Server(("127.0.0.1", int(os.environ["PORT"])), Handler)
threading.Thread(target=server.serve_forever, daemon=True).start()
crew = {f"t{i}": f"http://127.0.0.1:{server.server_port}/t{i}" for i in range(32)}


def visit_for(technicians):
    jobs = [{"technicians": technicians, "task": "Repair", "minutes": 1}]
    return json.dumps({"address": "1 Quay Street", "window": period(0, 480), "jobs": jobs})


def timed(arguments, exit_codes, input=None):
    """Returns the program's exit code, its two outputs, and how many seconds it took."""
    began = time.monotonic()
    process = start(*arguments)
    stdout, stderr = finish(process, *exit_codes, input=input)
    return process.returncode, stdout, stderr, time.monotonic() - began


periods = [period(2 * i, 2 * i + 1) for i in range(265_000)]
random.Random(1).shuffle(periods)
longest_list = json.dumps({"free": periods}, separators=(",", ":")).encode()
packer = zlib.compressobj(6, zlib.DEFLATED, 31, 1, zlib.Z_HUFFMAN_ONLY)  # This makes tiny blocks.
slow_to_unpack = packer.compress(longest_list) + packer.flush()


def book_among_crew(body, lists_end, options, exit_codes, count=32):
    write_calendars(crew)
    server.list, server.lists_end_at = body, time.monotonic() + lists_end
    return timed([*options, "book", "-"], exit_codes, visit_for(list(crew)[:count]))


def expect_answer_in_time(body, lists_end, limit):
    exit_code, stdout, stderr, elapsed = book_among_crew(body, lists_end, ["--limit", f"{limit}s"], [0, 1])
    assert elapsed < limit + 1, (elapsed, stderr)
    answer = (exit_code, "Booked" in stdout, "not booked" in stderr)
    assert answer in [(0, True, False), (1, False, True)], (answer, stderr)


def answers_in_time_as_the_longest_lists_arrive():
    body = gzip.compress(longest_list, 6)
    for _ in range(3):  # On a busy machine, some lists come too late to be decoded at all.
        expect_answer_in_time(body, lists_end=0.15, limit=0.4)


def answers_in_time_whichever_step_is_slow():
    # Over these limits, time runs out while the lists are read, unpacked, decoded or sorted.
    for body in [longest_list, longest_list[:-1] + b"?", slow_to_unpack]:
        for limit in [0.2, 0.7, 1.5]:
            expect_answer_in_time(body, lists_end=0.4 * limit, limit=limit)


def uses_lists_that_came_in_time_but_are_slow_to_decode():
    *_, elapsed = book_among_crew(slow_to_unpack, 0, [], [0], count=16)
    half = elapsed + 4
    _, _, stderr, _ = book_among_crew(slow_to_unpack, half - 1, ["--limit", f"{2 * half:.3f}s"], [0], count=16)
    assert "can't read" not in stderr, stderr


def books_at_once_with_a_long_calendars_file():
    server.list, server.lists_end_at = json.dumps({"free": [period(0, 480)]}).encode(), 0
    others = {f"t{i}": f"http://127.0.0.1:9/t{i}" for i in range(50_000)}
    write_calendars({"ann": crew["t0"], **others})
    *_, elapsed = timed(["book", "-"], [0], visit_for(["ann"]))
    assert elapsed < 1, elapsed


def reads_a_long_calendars_file_at_once_whatever_its_urls():
    hold = "0b8f6c1e-5a52-4c3b-9d57-6f2a41c7e9d0-1"
    for url, exit_code in [
        ("http://127.0.0.1:{port}/secret/{i}", 0),
        ("http://127.0.0.1:{port}?secret={i}", 0),
        ("http://127.0.0.1:{port}#secret{i}", 2),
        ("http://t{i}:secret@127.0.0.1:{port}", 2),
        ("ftp://secret{i}.invalid", 2),
        ("secret\n{i}", 2),
    ]:
        write_calendars({f"t{i}": url.format(i=i, port=server.server_port) for i in range(50_000)})
        _, _, stderr, elapsed = timed(["release", "t49999", hold], [exit_code])
        assert "secret" not in stderr and elapsed < 1, (elapsed, stderr)


books_at_once_with_a_long_calendars_file()
reads_a_long_calendars_file_at_once_whatever_its_urls()
answers_in_time_as_the_longest_lists_arrive()
answers_in_time_whichever_step_is_slow()
uses_lists_that_came_in_time_but_are_slow_to_decode()
