#!/usr/bin/env python3
"""Checks that a folder of 50,000 files, thousands of them unfilled, holds up no new truck."""
import os
import sys
import threading
import time

sys.dont_write_bytecode = True
from folders import PERIOD, indexed, path_of, south_lacks, write_event
from harness import TimedLogger, running, stop, wait_until

FILES, UNFILLED = 50_000, 2000
OPTIONS = ["--before", "100ms", "--after", "100ms", "--patience", "1s"]


def measure(worker, table, row):
    with open(f"/proc/{worker.pid}/{table}") as file:
        return next(int(line.split()[1]) for line in file if line.startswith(row))


def wait_for_a_truck():
    """Trips north, and checks that the event is soon saved. Returns its file."""
    north.trip()
    path = path_of(north.trips[-1] - 10, north.trips[-1] + 10)
    began = time.monotonic()
    wait_until(lambda: os.path.exists(path), "the truck's event")
    assert time.monotonic() - began < 10, "the truck's event was late"
    return path


north, south = TimedLogger("north", PERIOD, 600), TimedLogger("south", PERIOD, 600)
os.mkdir("events")
long_ago = north.latest() - 1000 * FILES - 10_000_000
paths = [write_event(long_ago + 1000 * n, 2, True) for n in range(FILES - UNFILLED - 100)]
paths += [write_event(long_ago + 1000 * n, 1000, True) for n in range(FILES - UNFILLED - 100, FILES - UNFILLED)]
unfilled = [write_event(long_ago + 1000 * n, 500, False) for n in range(FILES - UNFILLED, FILES)]
recent = write_event(north.latest() - 3000, 1000, False)
unfilled_bytes = sum(os.path.getsize(path) for path in unfilled)

# The first start reads every file, while south is dead.
south.is_silent = True
with running([north, south], "events", *OPTIONS) as worker:
    wait_until(lambda: north.asked_at, "a request")
    with north.asked_often("the first start"):
        during_outage = wait_for_a_truck()
        wait_until(lambda: indexed() > FILES, "every file to be read")
    assert "filled" not in stop(worker)

# The next start reads none of them, and then south comes back.
with running([north, south], "events", *OPTIONS) as worker:
    time.sleep(6)

    # If the index isn't loaded during the search's head start, it's read once more.
    hidden_bytes = os.path.getsize("events/.ledger") + 2 * os.path.getsize("events/.index")
    assert measure(worker, "io", "rchar") < hidden_bytes + unfilled_bytes / 10

    reports = []
    reader = threading.Thread(target=lambda: reports.extend(worker.stdout))
    reader.start()
    with north.asked_often("catching up"):
        south.is_silent = False
        wait_until(lambda: south_lacks(recent) == [], "the file that south still has")
        assert south_lacks(wait_for_a_truck()) == []
        for path in unfilled[::100]:
            wait_until(lambda: south_lacks(path) == ["overwritten"], "the old files")
    worker.terminate()
    assert worker.wait() == 0
    reader.join()

assert sum(line.startswith("filled ") for line in reports) == UNFILLED + 2
assert south_lacks(during_outage) == []
assert all(south_lacks(path) == ["overwritten"] for path in unfilled)
