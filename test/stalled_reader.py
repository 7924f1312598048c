#!/usr/bin/env python3
"""Checks that events are still fetched and saved while nobody reads what the worker prints."""
import glob
import subprocess
import sys

sys.dont_write_bytecode = True
from harness import Pipe, checked_events, running, stalled_in_a_report, stop, wait_until
from loggers import Logger


def stall(folder, stderr):
    north = Logger("north", 10_000, ring_seconds=600)
    pipe = Pipe(f"{folder}.pipe")
    options = ["--before", "100ms", "--after", "100ms"]

    def save_an_event():
        count = len(glob.glob(f"{folder}/*.json"))
        north.trip()
        wait_until(lambda: len(glob.glob(f"{folder}/*.json")) > count, f"event {count + 1}")

    with running([north], folder, *options, stdout=pipe.workers_end, stderr=stderr) as worker:
        save_an_event()
        wait_until(lambda: pipe.has_printed(b"21 of 21 samples"), "the first report")

        # The third event is saved after the second one's report has been given up on.
        pipe.fill()
        save_an_event()
        save_an_event()

        pipe.printed = b""
        wait_until(lambda: pipe.has_printed(b"21 of 21 samples"), "the reports to resume")

        pipe.fill()
        save_an_event()
        stop(worker)
    assert checked_events(folder) == [[[]]] * 4


def cut_off(folder):
    """The reports of a backlog are more than the pipe holds, so only their start is printed."""
    with stalled_in_a_report(folder, 4096) as (worker, _):
        worker.terminate()
        assert worker.wait() == 101, worker.returncode
    assert checked_events(folder) == [[["overwritten"]]] * 100


with open("log", "w") as log:
    stall("reports", stderr=log)
with open("log") as log:
    assert "couldn't print a report" in log.read()

# As with `2>&1 | less`, the log is stuck behind the same reader.
stall("reports_and_log", stderr=subprocess.STDOUT)

cut_off("cut_off")
