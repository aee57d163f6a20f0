"""Calendars for trying book-visit: python3 calendar_server.py PORT

Any technician's calendar is at /NAME. It's kept in memory, and is free wherever nothing is held.
Unlike a real server, it never expires a hold.
"""
import datetime
import http.server
import json
import sys
import threading
import urllib.parse


def moment(text):
    return datetime.datetime.fromisoformat(text.replace("Z", "+00:00"))


class Calendar:
    def __init__(self):
        self.holds = {}
        self.confirmed = set()
        self.released = set()

    def free(self, start, end):
        periods = []
        for taken_from, taken_until in sorted(self.holds.values()) + [(end, end)]:
            if start < min(taken_from, end):
                periods.append((start, min(taken_from, end)))
            start = max(start, taken_until)
        return periods

    def hold(self, name, start, end):
        if name in self.released:
            return 410
        if name in self.holds:
            return 200
        if any(taken[0] < end and start < taken[1] for taken in self.holds.values()):
            return 409
        self.holds[name] = (start, end)
        return 201

    def confirm(self, name):
        if name not in self.holds:
            return 410
        self.confirmed.add(name)
        return 204

    def release(self, name):
        self.holds.pop(name, None)
        self.confirmed.discard(name)
        self.released.add(name)
        return 204


class Handler(http.server.BaseHTTPRequestHandler):
    def answer(self, body):
        url = urllib.parse.urlsplit(self.path)
        technician, *route = url.path.strip("/").split("/")
        calendar = self.server.calendars.setdefault(technician, Calendar())
        match [self.command, *route]:
            case ["GET", "free"]:
                query = dict(urllib.parse.parse_qsl(url.query))
                periods = calendar.free(moment(query["start"]), moment(query["end"]))
                free = [{"start": start.isoformat(), "end": end.isoformat()} for start, end in periods]
                return 200, json.dumps({"free": free})
            case ["PUT", "holds", name]:
                slot = json.loads(body)
                return calendar.hold(name, moment(slot["start"]), moment(slot["end"])), ""
            case ["POST", "holds", name, "confirm"]:
                return calendar.confirm(name), ""
            case ["DELETE", "holds", name]:
                return calendar.release(name), ""
        return 404, ""

    def respond(self):
        body = self.rfile.read(int(self.headers.get("Content-Length", 0)))
        with self.server.lock:
            status, text = self.answer(body)
        self.send_response(status)
        self.send_header("Content-Length", str(len(text)))
        self.send_header("Connection", "close")
        self.end_headers()
        self.wfile.write(text.encode())

    do_GET = do_PUT = do_POST = do_DELETE = respond


class Server(http.server.ThreadingHTTPServer):
    request_queue_size = 128

    def __init__(self, port, handler=Handler):
        super().__init__(("127.0.0.1", port), handler)
        self.calendars = {}
        self.lock = threading.Lock()


if __name__ == "__main__":
    Server(int(sys.argv[1])).serve_forever()
