"""Makes and reads the files that earlier runs would have left in the folder `events`."""
import json
import os
from datetime import datetime, timezone

from loggers import reading

PERIOD = 10_000


def stamp(number):
    seconds, micros = divmod(number * PERIOD, 1_000_000)
    return f"{datetime.fromtimestamp(seconds, timezone.utc):%Y-%m-%dT%H-%M-%S}.{micros:06}Z"


def path_of(first, last):
    return f"events/{stamp(first)}_{stamp(last)}.json"


def write_event(first, count, is_whole):
    """Writes a file as the worker does. South's samples are unfetched unless it's whole."""
    last = first + count - 1
    samples = ",".join(
        f'{{"number":{n},"time_us":{n * PERIOD},"microstrain":{reading(n)}}}'
        for n in range(first, last + 1)
    )
    held = f'"missing":[],"samples":[{samples}]'
    lacking = f'"missing":[{{"first":{first},"last":{last},"reason":"unfetched"}}],"samples":[]'
    loggers = ",".join(
        f'{{"name":"{name}","period_us":{PERIOD},"oldest":0,{account}}}'
        for name, account in [("north", held), ("south", held if is_whole else lacking)]
    )
    with open(path_of(first, last), "w") as file:
        file.write(f'{{"from_us":{first * PERIOD},"to_us":{last * PERIOD},"triggers":[')
        file.write(f'{{"time_us":{first * PERIOD},"logger":"north"}}],"loggers":[{loggers}]}}\n')
    return path_of(first, last)


def south_lacks(path):
    with open(path) as file:
        return [gap["reason"] for gap in json.load(file)["loggers"][1]["missing"]]


def indexed():
    if not os.path.exists("events/.index"):
        return 0
    with open("events/.index", "rb") as file:
        return file.read().count(b"\n")
