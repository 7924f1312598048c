"""Pretend loggers on this machine, for trying the worker and for the scripts here.

`python3 test/loggers.py FILE` lists three of them in FILE, and serves them for five minutes.
"""
import json
import sys
import threading
import time
from http.server import BaseHTTPRequestHandler, ThreadingHTTPServer
from urllib.parse import parse_qsl, urlsplit


def reading(number):
    return number % 201 - 100


class Logger:
    def __init__(self, name, period_us, ring_seconds, is_silent=False):
        self.name = name
        self.period_us = period_us
        self.capacity = ring_seconds * 1_000_000 // period_us
        self.is_silent = is_silent
        self.trips = []

    def latest(self):
        return time.time_ns() // 1000 // self.period_us

    def trip(self, seconds_ago=0):
        self.trips.append(self.latest() + 1 - int(seconds_ago * 1_000_000) // self.period_us)

    def answer(self, query):
        end = self.latest() + 1
        oldest = end - self.capacity
        first = max(query["from"], oldest)
        numbers = range(first, min(query["to"], end, first + query["limit"]))
        return {
            "period_us": self.period_us,
            "oldest": oldest,
            "next": end,
            "trips": [trip for trip in self.trips if query["trips_from"] <= trip < end],
            "samples": [
                {"number": n, "time_us": n * self.period_us, "microstrain": reading(n)}
                for n in numbers
            ],
        }


def serve(loggers, list_path):
    """Serves the loggers in the background until the program ends, and lists them in a file."""
    by_path = {f"/{logger.name}/readings": logger for logger in loggers}

    class Handler(BaseHTTPRequestHandler):
        protocol_version = "HTTP/1.1"
        disable_nagle_algorithm = True

        def do_GET(self):
            url = urlsplit(self.path)
            logger = by_path[url.path]
            if logger.is_silent:
                return
            query = {key: int(value) for key, value in parse_qsl(url.query)}
            body = json.dumps(logger.answer(query)).encode()
            self.send_response(200)
            self.send_header("Content-Length", str(len(body)))
            self.end_headers()
            self.wfile.write(body)

        def log_message(self, *_):
            pass

    class Server(ThreadingHTTPServer):
        request_queue_size = 128

        def handle_error(self, request, client_address):
            # A worker that's stopped hangs up in the middle of a request.
            if not isinstance(sys.exc_info()[1], ConnectionError):
                super().handle_error(request, client_address)

    server = Server(("127.0.0.1", 0), Handler)
    threading.Thread(target=server.serve_forever, daemon=True).start()
    entries = [
        {
            "name": logger.name,
            "url": f"http://127.0.0.1:{server.server_port}/{logger.name}",
            "period_us": logger.period_us,
        }
        for logger in loggers
    ]
    with open(list_path, "w") as file:
        json.dump({"loggers": entries}, file)


if __name__ == "__main__":
    north = Logger("north", 10_000, ring_seconds=60)
    deck = Logger("deck", 5_000, ring_seconds=3)
    serve([north, deck, Logger("south", 10_000, ring_seconds=60, is_silent=True)], sys.argv[1])
    for _ in range(5):
        time.sleep(5)
        north.trip()
        time.sleep(55)
