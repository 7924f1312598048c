#!/usr/bin/env python3
"""Runs the built program, $PROGRAM, against loggers on real sockets, with a real clock and disk."""
import sys
import time

sys.dont_write_bytecode = True
from harness import checked_events, running, stop
from loggers import Logger


def stop_during_an_event():
    north = Logger("north", 10_000, ring_seconds=600)
    deck = Logger("deck", 5_000, ring_seconds=3)
    south = Logger("south", 10_000, ring_seconds=600, is_silent=True)
    north.trip()
    with running([north, deck, south], "stopped", "--before", "10s", "--after", "5m") as worker:
        time.sleep(3)
        report = stop(worker)
    assert "south: 0 of 31001 samples" in report, report
    [[north_reasons, deck_reasons, south_reasons]] = checked_events("stopped")
    assert north_reasons == south_reasons == ["unfetched"]
    assert deck_reasons[0] == "overwritten" and deck_reasons[-1] == "unfetched"


def one_long_event():
    """A queue of trucks trips four 1 kHz gauges ten times a second for five minutes."""
    loggers = [Logger(f"gauge{n}", 1000, ring_seconds=3600) for n in range(4)]
    for tenths in range(3000):
        loggers[tenths % 4].trip(seconds_ago=330 - tenths / 10)
    with running(loggers, "long") as worker:
        line = worker.stdout.readline()
        assert "(3,000 triggers)" in line, line
        stop(worker)
    assert checked_events("long") == [[[], [], [], []]]


stop_during_an_event()
one_long_event()
