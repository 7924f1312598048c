#!/usr/bin/env python3
"""Runs the built program, $PROGRAM, against loggers on real sockets, with a real clock and disk."""
import contextlib
import glob
import json
import os
import signal
import subprocess
import sys
import time

sys.dont_write_bytecode = True
from loggers import Logger, reading, serve


@contextlib.contextmanager
def running(loggers, folder, *options):
    serve(loggers, "loggers.json")
    command = [os.environ["PROGRAM"], "loggers.json", folder, *options]
    worker = subprocess.Popen(command, stdout=subprocess.PIPE, text=True)
    signal.signal(signal.SIGALRM, lambda *_: worker.kill())
    signal.alarm(120)
    try:
        yield worker
    finally:
        worker.kill()
        worker.wait()


def stop(worker):
    worker.terminate()
    report = worker.communicate()[0]
    assert worker.returncode == 0, worker.returncode
    return report


def checked_events(folder):
    """Returns each event's reasons for missing samples, once it has checked that they add up."""
    events = []
    for path in sorted(glob.glob(f"{folder}/*.json")):
        with open(path) as file:
            event = json.load(file)
        for logger in event["loggers"]:
            listed = [sample["number"] for sample in logger["samples"]]
            assert [s["microstrain"] for s in logger["samples"]] == [reading(n) for n in listed]
            for gap in logger["missing"]:
                listed += range(gap["first"], gap["last"] + 1)
            period = logger["period_us"]
            taken = range(-(-event["from_us"] // period), event["to_us"] // period + 1)
            assert sorted(listed) == list(taken), logger["name"]
        events.append([[gap["reason"] for gap in each["missing"]] for each in event["loggers"]])
    return events


def stop_during_an_event():
    north = Logger("north", 10_000, ring_seconds=600)
    deck = Logger("deck", 5_000, ring_seconds=3)
    south = Logger("south", 10_000, ring_seconds=600, is_silent=True)
    north.trip()
    with running([north, deck, south], "stopped", "--before", "10s", "--after", "5m") as worker:
        time.sleep(3)
        report = stop(worker)
    assert "south: 0 of 31001 samples" in report, report
    [[north_reasons, deck_reasons, south_reasons]] = checked_events("stopped")
    assert north_reasons == south_reasons == ["unfetched"]
    assert deck_reasons[0] == "overwritten" and deck_reasons[-1] == "unfetched"


def one_long_event():
    """A queue of trucks trips four 1 kHz gauges ten times a second for five minutes."""
    loggers = [Logger(f"gauge{n}", 1000, ring_seconds=3600) for n in range(4)]
    for tenths in range(3000):
        loggers[tenths % 4].trip(seconds_ago=330 - tenths / 10)
    with running(loggers, "long") as worker:
        line = worker.stdout.readline()
        assert "(3,000 triggers)" in line, line
        stop(worker)
    assert checked_events("long") == [[[], [], [], []]]


stop_during_an_event()
one_long_event()
