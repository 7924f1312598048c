#!/usr/bin/env python3
"""Checks that a stop keeps to --grace on a real disk and real pipes."""
import contextlib
import os
import re
import shutil
import subprocess
import sys
import time

sys.dont_write_bytecode = True
from folders import PERIOD, indexed, path_of, south_lacks, write_event
from harness import Pipe, TimedLogger, checked_events, running, stalled_in_a_report, wait_until

OPTIONS = ["--before", "100ms", "--after", "100ms"]


@contextlib.contextmanager
def backlog(files, *options, is_failing=False, **streams):
    """Gives a worker that has found every file while south was silent, and has now heard from it.

    South only has the samples of the last 10 files.
    """
    north, south = TimedLogger("north", PERIOD, 600), TimedLogger("south", PERIOD, 600)
    shutil.rmtree("events", ignore_errors=True)
    os.mkdir("events")
    if is_failing:
        os.makedirs("events/.draft/in-the-way")
    now = north.latest()
    paths = [write_event(now - 100_000 - 100 * n, 2, False) for n in range(files - 10, 0, -1)]
    paths += [write_event(now - 1000 * n, 101, False) for n in range(10, 0, -1)]
    south.is_silent = True
    with running([north, south], "events", *OPTIONS, *options, **streams) as worker:
        wait_until(lambda: indexed() == files, "every file to be read")
        south.is_silent = False
        wait_until(lambda: len(south.asked_at) > 11, "south's samples")
        yield worker, north, paths


def stop_in_time(worker, grace):
    worker.terminate()
    return worker.wait(timeout=grace + 1)


def read(path):
    with open(path) as file:
        return file.read()


def files_left():
    [count] = re.findall(r"stopped with (\d+) files? left to fill", read("log")) or [0]
    return int(count)


def many_files():
    """There's only time for a few of 20,000 fills."""
    with open("log", "w") as log, open("out", "w") as out:
        with backlog(20_000, "--grace", "300ms", stdout=out, stderr=log) as (worker, _, paths):
            assert stop_in_time(worker, 0.3) == 0
    filled = [f"events/{name}" for name in re.findall("^filled (.*)", read("out"), re.MULTILINE)]
    assert sorted(filled) == [path for path in paths if south_lacks(path) != ["unfetched"]]
    assert set(paths[-10:]) <= set(filled)
    assert files_left() == len(paths) - len(filled)


def many_failures():
    """Thousands of fills have failed, and there's no time to look at their files for the report."""
    with open("log", "w") as log, open("out", "w") as out:
        streams = {"stdout": out, "stderr": log}
        with backlog(50_000, "--grace", "3s", is_failing=True, **streams) as (worker, _, paths):
            assert stop_in_time(worker, 3) == 1
    failed = set(re.findall(r"couldn't fill the event from (\S+)", read("log")))
    assert read("out").count("NOT SAVED") == len(failed) == len(paths) - files_left()


def nobody_reads(name, stderr):
    """A report is stuck when the stop comes, which holds up neither an event nor the fills."""
    pipe = Pipe(f"{name}.pipe")
    pipe.fill()
    streams = {"stdout": pipe.workers_end, "stderr": stderr}
    with backlog(300, "--grace", "3s", **streams) as (worker, north, paths):
        wait_until(lambda: south_lacks(paths[-10]) == [], "the first fill")
        north.trip()
        time.sleep(1)
        stopped_at = time.time()
        assert stop_in_time(worker, 3) == 101
    event = path_of(north.trips[0] - 10, north.trips[0] + 10)
    assert os.path.getmtime(event) < stopped_at + 2, "the event waited for the reader"
    assert checked_events("events")[-11:] == [[[], []]] * 11


def half_read(name, seconds):
    """The reader stalls in the middle of a write, this long before the stop. It has the log too."""
    options = ["--grace", "100ms"]
    with stalled_in_a_report(name, 8192, *options, stderr=subprocess.STDOUT) as (worker, pipe):
        time.sleep(seconds)
        pipe.fill()
        assert stop_in_time(worker, 0.1) == 101


def late_reader():
    """A reader that comes back before the time runs out gets every report."""
    pipe = Pipe("late.pipe")
    pipe.fill()
    with backlog(30, "--grace", "30s", stdout=pipe.workers_end) as (worker, _, paths):
        wait_until(lambda: south_lacks(paths[-10]) == [], "the first fill")
        worker.terminate()
        time.sleep(1)
        wait_until(lambda: pipe.has_printed(b"") and worker.poll() is not None, "the stop")
        assert worker.returncode == 0, worker.returncode
    assert pipe.has_printed(b"") and pipe.printed.count(b"filled ") == 30


def nobody_reads_a_loss():
    """The log gets a NOT SAVED report that there's no time to print."""
    north = TimedLogger("north", PERIOD, 600)
    north.trip()
    pipe = Pipe("loss.pipe")
    pipe.fill()
    with open("loss.log", "w") as log:
        streams = {"stdout": pipe.workers_end, "stderr": log}
        with running([north], "loss", "--grace", "500ms", **streams) as worker:
            wait_until(lambda: len(north.asked_at) > 3, "the trip to be heard of")
            shutil.rmtree("loss")
            assert stop_in_time(worker, 0.5) == 1
    assert "NOT SAVED" in read("loss.log")


many_files()
many_failures()
nobody_reads("reports", stderr=subprocess.DEVNULL)
nobody_reads("reports_and_log", stderr=subprocess.STDOUT)
half_read("still_writing", 0.5)
half_read("given_up", 8)
late_reader()
nobody_reads_a_loss()
