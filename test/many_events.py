#!/usr/bin/env python3
"""Checks that thousands of separate events don't hold up the fetching."""
import os
import sys

sys.dont_write_bytecode = True
from harness import TimedLogger, running, wait_until
from loggers import Logger

SHORT_WINDOWS = ["--before", "200ms", "--after", "200ms"]


class CountingLogger(Logger):
    sent = 0

    def answer(self, query):
        reply = super().answer(query)
        self.sent += len(reply["samples"])
        return reply


def close_a_backlog():
    """12,000 old events, and one of a million samples, close when a silent logger answers."""
    busy = CountingLogger("busy", 1000, ring_seconds=2000)
    quiet = TimedLogger("quiet", 100_000, 1)
    silent = Logger("silent", 100_000, ring_seconds=1, is_silent=True)
    for seconds in range(12_000):
        busy.trip(seconds_ago=15_000 - seconds)
    for quarters in range(4000):
        busy.trip(seconds_ago=1010 - quarters / 4)
    options = [*SHORT_WINDOWS, "--patience", "2m", "--batch", "10000"]
    with running([busy, quiet, silent], "backlog", *options):
        wait_until(lambda: busy.sent >= 1_000_000, "the samples")
        with quiet.asked_often("backlog"):
            silent.is_silent = False
            wait_until(lambda: os.listdir("backlog"), "a save")


close_a_backlog()
