#!/usr/bin/env python3
"""Checks that an event with tens of thousands of triggers doesn't hold up another logger."""
import sys

sys.dont_write_bytecode = True
from harness import TimedLogger, checked_events, running, stop
from loggers import Logger

TRIGGERS = 90_000


def hear(folder, order):
    """One gauge lists its trips in this order. Only neighbors' windows overlap."""
    busy = Logger("busy", 10_000, ring_seconds=3600)
    quiet = TimedLogger("quiet", 1_000_000, 3600)
    first = busy.latest() - TRIGGERS - 300
    busy.trips = [first + n for n in order]
    with running([busy, quiet], folder, "--before", "5ms", "--after", "5ms") as worker:
        with quiet.asked_often(folder):
            line = worker.stdout.readline()
        stop(worker)
    assert f"({TRIGGERS:,} triggers)" in line, line
    assert checked_events(folder) == [[[], []]]


numbers = range(TRIGGERS)
hear("oldest_first", numbers)
hear("newest_first", numbers[::-1])

# Without every tenth trip there are thousands of events, which those trips then join one by one.
apart = [n for n in numbers if n % 10 != 5]
hear("joined_oldest_first", [*apart, *numbers[5::10]])
hear("joined_newest_first", [*apart, *reversed(numbers[5::10])])
