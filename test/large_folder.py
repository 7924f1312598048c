#!/usr/bin/env python3
"""Checks that a folder of 50,000 files, thousands of them unfilled, holds up no new truck."""
import json
import os
import sys
import threading
import time
from datetime import datetime, timezone

sys.dont_write_bytecode = True
from harness import TimedLogger, running, stop, wait_until
from loggers import reading

FILES, UNFILLED, PERIOD = 50_000, 2000, 10_000
OPTIONS = ["--before", "100ms", "--after", "100ms", "--patience", "1s"]


def stamp(number):
    seconds, micros = divmod(number * PERIOD, 1_000_000)
    return f"{datetime.fromtimestamp(seconds, timezone.utc):%Y-%m-%dT%H-%M-%S}.{micros:06}Z"


def path_of(first, last):
    return f"events/{stamp(first)}_{stamp(last)}.json"


def write_event(first, count, is_whole):
    """Writes a file as the worker does. South's samples are unfetched unless it's whole."""
    last = first + count - 1
    samples = ",".join(
        f'{{"number":{n},"time_us":{n * PERIOD},"microstrain":{reading(n)}}}'
        for n in range(first, last + 1)
    )
    held = f'"missing":[],"samples":[{samples}]'
    lacking = f'"missing":[{{"first":{first},"last":{last},"reason":"unfetched"}}],"samples":[]'
    loggers = ",".join(
        f'{{"name":"{name}","period_us":{PERIOD},"oldest":0,{account}}}'
        for name, account in [("north", held), ("south", held if is_whole else lacking)]
    )
    with open(path_of(first, last), "w") as file:
        file.write(f'{{"from_us":{first * PERIOD},"to_us":{last * PERIOD},"triggers":[')
        file.write(f'{{"time_us":{first * PERIOD},"logger":"north"}}],"loggers":[{loggers}]}}\n')
    return path_of(first, last)


def south_lacks(path):
    with open(path) as file:
        return [gap["reason"] for gap in json.load(file)["loggers"][1]["missing"]]


def measure(worker, table, row):
    with open(f"/proc/{worker.pid}/{table}") as file:
        return next(int(line.split()[1]) for line in file if line.startswith(row))


def wait_for_a_truck():
    """Trips north, and checks that the event is soon saved. Returns its file."""
    north.trip()
    path = path_of(north.trips[-1] - 10, north.trips[-1] + 10)
    began = time.monotonic()
    wait_until(lambda: os.path.exists(path), "the truck's event")
    assert time.monotonic() - began < 10, "the truck's event was late"
    return path


north, south = TimedLogger("north", PERIOD, 600), TimedLogger("south", PERIOD, 600)
os.mkdir("events")
long_ago = north.latest() - 1000 * FILES - 10_000_000
paths = [write_event(long_ago + 1000 * n, 2, True) for n in range(FILES - UNFILLED - 100)]
paths += [write_event(long_ago + 1000 * n, 1000, True) for n in range(FILES - UNFILLED - 100, FILES - UNFILLED)]
unfilled = [write_event(long_ago + 1000 * n, 500, False) for n in range(FILES - UNFILLED, FILES)]
recent = write_event(north.latest() - 3000, 1000, False)
unfilled_bytes = sum(os.path.getsize(path) for path in unfilled)


def indexed():
    if not os.path.exists("events/.index"):
        return 0
    with open("events/.index", "rb") as file:
        return file.read().count(b"\n")


# The first start reads every file, while south is dead.
south.is_silent = True
with running([north, south], "events", *OPTIONS) as worker:
    wait_until(lambda: north.asked_at, "a request")
    with north.asked_often("the first start"):
        during_outage = wait_for_a_truck()
        wait_until(lambda: indexed() > FILES, "every file to be read")
    assert "filled" not in stop(worker)

# The next start reads none of them, and then south comes back.
with running([north, south], "events", *OPTIONS) as worker:
    time.sleep(6)
    hidden_bytes = os.path.getsize("events/.ledger") + os.path.getsize("events/.index")
    assert measure(worker, "io", "rchar") < hidden_bytes + unfilled_bytes / 10

    reports = []
    reader = threading.Thread(target=lambda: reports.extend(worker.stdout))
    reader.start()
    with north.asked_often("catching up"):
        south.is_silent = False
        wait_until(lambda: south_lacks(recent) == [], "the file that south still has")
        assert south_lacks(wait_for_a_truck()) == []
        for path in unfilled[::100]:
            wait_until(lambda: south_lacks(path) == ["overwritten"], "the old files")
    worker.terminate()
    assert worker.wait() == 0
    reader.join()

assert sum(line.startswith("filled ") for line in reports) == UNFILLED + 2
assert south_lacks(during_outage) == []
assert all(south_lacks(path) == ["overwritten"] for path in unfilled)
