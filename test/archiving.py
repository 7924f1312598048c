#!/usr/bin/env python3
"""Archives files on a real disk as fast as it can, while the worker writes and updates them."""
import glob
import json
import os
import sys
import threading

sys.dont_write_bytecode = True
from harness import TimedLogger, checked_events, running, stop, wait_until

EVENTS = 300


def archive():
    """Takes the newest first, so that it meets a worker that's saving the oldest first."""
    for path in sorted(glob.glob("events/*.json"), reverse=True):
        target = path.replace("events/", "archive/")
        assert not os.path.exists(target), f"{target} would be replaced"
        os.rename(path, target)


def run(north, is_archiving):
    """The worker only saves at its stop, in one batch. Returns its report."""
    north.asked_at = []
    reports = []
    options = ["--before", "100ms", "--after", "100ms", "--poll", "1m"]
    with running([north], "events", *options) as worker:
        wait_until(lambda: len(north.asked_at) > EVENTS, "the samples")
        stopping = threading.Thread(target=lambda: reports.append(stop(worker)))
        stopping.start()
        while stopping.is_alive():
            stopping.join(0.02)
            if is_archiving:
                archive()
    return reports[0]


os.mkdir("archive")
north = TimedLogger("north", 10_000, 1000)
first = north.latest() - 100 * (EVENTS + 10)

# Each run has more triggers in the same windows.
for offsets, is_archiving in [([0, 9], True), ([1], False), ([2], True), ([3], True)]:
    north.trips += [first + 100 * n + offset for n in range(EVENTS) for offset in offsets]
    assert run(north, is_archiving).count("saved ") == EVENTS

archive()
assert run(north, False) == "" and os.listdir("events") == [".ledger"]

# Each of the four stops may have come just before the last event's samples did.
assert sum(reasons != [[]] for reasons in checked_events("archive")) <= 4

times = set()
for path in glob.glob("archive/*.json"):
    with open(path) as file:
        times.update(trigger["time_us"] for trigger in json.load(file)["triggers"])
assert times == {trip * north.period_us for trip in north.trips}
