#!/usr/bin/env python3
"""Checks that a stop accounts for every open event in the log, when nobody reads the reports."""
import contextlib
import fcntl
import glob
import json
import os
import re
import select
import sys
import threading
import time

sys.dont_write_bytecode = True
from folders import PERIOD
from harness import Pipe, running, wait_until
from loggers import Logger

OPTIONS = ["--before", "1s", "--after", "2s", "--patience", "300s"]

WHOLE_REPORT = re.compile(
    r"^NOT SAVED: .*\n"
    r"  north: 0 of 301 samples\n"
    r"    fetched but not saved: (\d+) to .*\)\n"
    r"  south: 0 of 301 samples\n"
    r"    unfetched: \1 to .*\)\n",
    re.MULTILINE,
)


class North(Logger):
    """Lists a trip every 10 s, and keeps all of their samples."""

    def __init__(self, events):
        super().__init__("north", PERIOD, ring_seconds=100_000)
        self.trips = [1000 * n for n in range(1, events + 1)]
        self.sent = 0
        self.is_done = False

    def latest(self):
        return self.trips[-1] + 10_000

    def answer(self, query):
        self.is_done = self.sent == 301 * len(self.trips)
        reply = super().answer(query)
        reply["oldest"] = 0
        self.sent += len(reply["samples"])
        return reply


@contextlib.contextmanager
def open_events(folder, events, *options, **streams):
    """Gives a worker that has all of north's samples, and is waiting for south's."""
    north, south = North(events), Logger("south", PERIOD, 100_000, is_silent=True)
    with running([north, south], folder, *OPTIONS, *options, **streams) as worker:
        wait_until(lambda: north.is_done, "north's samples")
        yield worker


@contextlib.contextmanager
def reading(pipe, size, pause):
    """Reads so many bytes after each pause, and all the rest once the block ends."""
    is_over = threading.Event()

    def read():
        while not is_over.wait(pause):
            with contextlib.suppress(BlockingIOError):
                pipe.printed += os.read(pipe.own_end, size)

    reader = threading.Thread(target=read)
    reader.start()
    try:
        yield
    finally:
        is_over.set()
        reader.join()
    pipe.has_printed(b"")


def full_pipe(name):
    pipe = Pipe(name)
    pipe.fill()
    return pipe


def check_accounts(folder, events, log):
    """Each event is in a file or in a whole report."""
    firsts = {int(first) for first in WHOLE_REPORT.findall(log.printed.decode())}
    for path in glob.glob(f"{folder}/*.json"):
        with open(path) as file:
            firsts.add(json.load(file)["from_us"] // PERIOD)
    assert len(firsts) == events, f"{folder}: {events - len(firsts)} events vanished"


def out_of_time():
    """The time runs out while the events are being saved."""
    out, log = full_pipe("late.out"), Pipe("late.log")
    streams = {"stdout": out.workers_end, "stderr": log.workers_end}
    with reading(log, 4096, 0.004), open_events("late", 2000, "--grace", "1ms", **streams) as worker:
        worker.terminate()
        assert worker.wait() == 1, worker.returncode
    check_accounts("late", 2000, log)


def all_lost(output, grace, size, pause):
    """No event can be saved, and the reports fill the log's pipe several times over."""
    folder = f"{output}-{grace}-{size}"
    log = Pipe(f"{folder}.log")
    out = log if output == "shared" else full_pipe(f"{folder}.out")
    streams = {"stdout": out.workers_end, "stderr": log.workers_end}
    options = ["--grace", grace] if grace else []
    with open_events(folder, 500, *options, **streams) as worker:
        if output == "closed":
            os.close(out.own_end)
        os.rename(folder, f"{folder}.gone")
        log.fill()
        with reading(log, size, pause):
            worker.terminate()
            assert worker.wait() == 1, worker.returncode
    check_accounts(folder, 500, log)


def shared_with_saved():
    """The reports of the events that were saved are still on their way down the log's pipe."""
    log = Pipe("shared.log")
    streams = {"stdout": log.workers_end, "stderr": log.workers_end}
    with open_events("shared", 2000, "--grace", "1ms", **streams) as worker:
        fcntl.fcntl(log.own_end, fcntl.F_SETPIPE_SZ, 4096)
        worker.terminate()
        time.sleep(0.4)
        with reading(log, 4096, 0.03):
            assert worker.wait() == 1, worker.returncode
    check_accounts("shared", 2000, log)


def reader_pauses():
    """Once the log's reader has shown that it's there, the stop waits for it."""
    out, log = full_pipe("pause.out"), Pipe("pause.log")
    streams = {"stdout": out.workers_end, "stderr": log.workers_end}
    with open_events("pause", 500, "--grace", "1ms", **streams) as worker:
        os.rename("pause", "pause.gone")
        worker.terminate()
        while b"NOT SAVED" not in log.printed:
            select.select([log.own_end], [], [], 10)
            log.printed += os.read(log.own_end, 16_384)
        time.sleep(0.05)
        log.printed += os.read(log.own_end, 16_384)
        time.sleep(1.5)
        with reading(log, 4096, 0.004):
            assert worker.wait() == 1, worker.returncode
    check_accounts("pause", 500, log)


def nobody_reads_the_log(is_full):
    folder = f"unread-{is_full}"
    out, log = full_pipe(f"{folder}.out"), (full_pipe if is_full else Pipe)(f"{folder}.log")
    streams = {"stdout": out.workers_end, "stderr": log.workers_end}
    with open_events(folder, 500, "--grace", "1s", **streams) as worker:
        os.rename(folder, f"{folder}.gone")
        worker.terminate()
        assert worker.wait(timeout=2) == 1


out_of_time()
shared_with_saved()
reader_pauses()
for is_full in [True, False]:
    nobody_reads_the_log(is_full)
for output in ["stalled", "closed", "shared"]:
    all_lost(output, None, 4096, 0.004)
    all_lost(output, "1ms", 4096, 0.004)
    all_lost(output, "1ms", 16_384, 0.1)
