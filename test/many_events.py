#!/usr/bin/env python3
"""Checks that thousands of separate events hold up neither the fetching nor a stop."""
import os
import sys
import time

sys.dont_write_bytecode = True
from harness import TimedLogger, running, stop, wait_until
from loggers import Logger

SHORT_WINDOWS = ["--before", "200ms", "--after", "200ms"]


class CountingLogger(Logger):
    sent = 0

    def answer(self, query):
        reply = super().answer(query)
        self.sent += len(reply["samples"])
        return reply


def close_a_backlog():
    """12,000 old events, and one of a million samples, close when a silent logger answers."""
    busy = CountingLogger("busy", 1000, ring_seconds=2000)
    quiet = TimedLogger("quiet", 100_000, 1)
    silent = Logger("silent", 100_000, ring_seconds=1, is_silent=True)
    for seconds in range(12_000):
        busy.trip(seconds_ago=15_000 - seconds)
    for quarters in range(4000):
        busy.trip(seconds_ago=1010 - quarters / 4)
    options = [*SHORT_WINDOWS, "--patience", "2m", "--batch", "10000"]
    with running([busy, quiet, silent], "backlog", *options):
        wait_until(lambda: busy.sent >= 1_000_000, "the samples")
        with quiet.asked_often("backlog"):
            silent.is_silent = False
            wait_until(lambda: os.listdir("backlog"), "a save")


def seconds_to_stop(folder, earlier_events):
    """Stops the worker with 300 events open, in a folder that has others from long ago."""
    os.mkdir(folder)
    for n in range(earlier_events):
        start = f"2020-01-01T00-00-00.{n:06}Z"
        open(f"{folder}/{start}_{start}.json", "w").close()
    busy = CountingLogger("busy", 100_000, ring_seconds=2000)
    silent = Logger("silent", 100_000, ring_seconds=1, is_silent=True)
    for seconds in range(300):
        busy.trip(seconds_ago=10 + seconds)
    with running([busy, silent], folder, *SHORT_WINDOWS, "--patience", "2m") as worker:
        wait_until(lambda: busy.sent > 0, "the trips to be heard of")
        began = time.monotonic()
        assert stop(worker).count("saved ") == 300
        return time.monotonic() - began


close_a_backlog()

# Most of a stop should be spent syncing, which is as slow as the disk is.
when_empty, when_full = seconds_to_stop("empty", 0), seconds_to_stop("full", 50_000)
assert when_full < 3 * when_empty + 3, f"a stop took {when_full:.1f} s, and not {when_empty:.1f} s"
