"""Runs the built program, $PROGRAM, for the scripts here, and checks the files that it saves."""
import contextlib
import fcntl
import glob
import json
import os
import signal
import subprocess
import time

from loggers import Logger, reading, serve

# The worker polls every 0.25 s. Work that grows with the square of its input takes far longer.
LONGEST_PAUSE = 3


class TimedLogger(Logger):
    def __init__(self, *args):
        super().__init__(*args)
        self.asked_at = []

    def answer(self, query):
        self.asked_at.append(time.monotonic())
        return super().answer(query)

    @contextlib.contextmanager
    def asked_often(self, case):
        """Checks that the worker keeps asking this logger until the block ends."""
        self.asked_at = [time.monotonic()]
        yield
        times = sorted([*self.asked_at, time.monotonic()])
        pause = max(later - earlier for earlier, later in zip(times, times[1:]))
        assert pause < LONGEST_PAUSE, f"{case}: {self.name} wasn't asked for {pause:.1f} s"


class Pipe:
    """A named pipe, so that the test can fill it without changing how the worker's end blocks."""

    def __init__(self, path):
        os.mkfifo(path)
        self.own_end = os.open(path, os.O_RDWR | os.O_NONBLOCK)
        self.workers_end = os.open(path, os.O_WRONLY)
        self.printed = b""

    def fill(self):
        with contextlib.suppress(BlockingIOError):
            while True:
                os.write(self.own_end, b"\n")

    def has_printed(self, text):
        with contextlib.suppress(BlockingIOError):
            while True:
                self.printed += os.read(self.own_end, 1 << 16)
        return text in self.printed


@contextlib.contextmanager
def running(loggers, folder, *options, stdout=subprocess.PIPE, stderr=None):
    serve(loggers, "loggers.json")
    command = [os.environ["PROGRAM"], "loggers.json", folder, *options]
    worker = subprocess.Popen(command, stdout=stdout, stderr=stderr, text=True)
    signal.signal(signal.SIGALRM, lambda *_: worker.kill())
    signal.alarm(120)
    try:
        yield worker
    finally:
        worker.kill()
        worker.wait()


def stop(worker):
    worker.terminate()
    report = worker.communicate()[0]
    assert worker.returncode == 0, worker.returncode
    return report


def wait_until(is_so, what):
    deadline = time.monotonic() + 40
    while not is_so():
        assert time.monotonic() < deadline, f"gave up waiting for {what}"
        time.sleep(0.05)


@contextlib.contextmanager
def stalled_in_a_report(folder, pipe_size, *options, stderr=None):
    """Gives a worker that has saved 100 events, and the pipe that only had room for some reports.

    The worker would enlarge the pipe for a much longer write.
    """
    north = Logger("north", 10_000, ring_seconds=1)
    for seconds in range(100):
        north.trip(seconds_ago=10 + seconds)
    pipe = Pipe(f"{folder}.pipe")
    fcntl.fcntl(pipe.own_end, fcntl.F_SETPIPE_SZ, pipe_size)
    options = ["--before", "100ms", "--after", "100ms", *options]
    with running([north], folder, *options, stdout=pipe.workers_end, stderr=stderr) as worker:
        wait_until(lambda: len(glob.glob(f"{folder}/*.json")) == 100, "the events")
        yield worker, pipe
    assert pipe.has_printed(b"saved ") and pipe.printed.count(b"saved ") < 100


def checked_events(folder):
    """Returns each event's reasons for missing samples, once it has checked that they add up."""
    events = []
    for path in sorted(glob.glob(f"{folder}/*.json")):
        with open(path) as file:
            event = json.load(file)
        for logger in event["loggers"]:
            listed = [sample["number"] for sample in logger["samples"]]
            assert [s["microstrain"] for s in logger["samples"]] == [reading(n) for n in listed]
            for gap in logger["missing"]:
                listed += range(gap["first"], gap["last"] + 1)
            period = logger["period_us"]
            taken = range(-(-event["from_us"] // period), event["to_us"] // period + 1)
            assert sorted(listed) == list(taken), logger["name"]
        events.append([[gap["reason"] for gap in each["missing"]] for each in event["loggers"]])
    return events
