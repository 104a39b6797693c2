#!/usr/bin/env python3
"""Fills every bin with as many thin layers as it takes, ships the largest truck, and prints timings.

Usage: PROGRAM=tmp/main slow/largest.py
"""
import pathlib
import random
import resource
import sys
import tempfile
import time

sys.path.append(str(pathlib.Path(__file__).resolve().parents[1] / "test"))
from driver import Caller, server
from limits import LONG_NAMES

PREFIX = LONG_NAMES["prefix"]  # This gives every delivery the longest ticket.
PATIENCE = 300  # Seconds, for any reply.


def timed(caller, request):
    """Returns the lines that are listed after the OK."""
    start = time.monotonic()
    _, *lines = caller.ask(request)
    print(f"{request}: {len(lines)} lines in {time.monotonic() - start:.3f} s", flush=True)
    return lines


def thin_layers(kg):
    rng = random.Random(1)
    return [
        [(kg, f"{10 + outlet / 4 + rng.uniform(0, 4):.2f}") for _ in range(1000)]
        for outlet in range(1, 25)
    ]


def total_kg(lines):
    return sum(int(line.split(" kg=")[1].split()[0]) for line in lines)


def crowd_in(port):
    """More of the slowest quotes than can be served arrive at once. Each has to get an answer."""
    callers = [Caller(port, PATIENCE) for _ in range(100)]
    start = time.monotonic()
    for caller in callers:
        caller.send("QUOTE corn 100000 15")
    timed(Caller(port, PATIENCE), "QUOTE corn 1000 15")
    replies = [caller.replies.readline().strip() for caller in callers]
    found = sum(reply.startswith("OK") for reply in replies)
    assert found >= 2 and found + replies.count("ERR overloaded try again later") == 100, replies
    print(f"{found} of 100 quotes found, and all answered in {time.monotonic() - start:.0f} s")


def exercise(port):
    caller = Caller(port, PATIENCE)
    caller.build_bins(thin_layers(100), prefix=PREFIX)
    for request in ["BINS", "BIN 1", f"DELIVERY {PREFIX}01-000", "QUOTE corn 100000 15"]:
        timed(caller, request)

    crowd_in(port)
    caller = Caller(port, PATIENCE)  # The first has been silent for so long that it may be closed.

    # Other callers are served while the blend is worked out.
    caller.send("SHIP t corn 100000 15")
    time.sleep(0.5)
    assert timed(Caller(port, PATIENCE), "STATUS")[2] == "truck none"
    caller.receive()

    timed(caller, "WAIT truck")
    _, loaded, *sources = timed(caller, "SHIPMENT t")
    assert loaded == "loaded crop=corn kg=100000 moisture=15.00 damage=1.00", loaded
    assert total_kg(sources) == total_kg(timed(caller, "GATES t")) == 100000


def ship_every_layer(port):
    """One truck takes all 24,000 layers, which makes the largest changes that the store can see."""
    caller = Caller(port, PATIENCE)
    caller.build_bins(thin_layers(4), prefix=PREFIX)
    timed(caller, "SHIP t corn 96000 100")
    timed(caller, "WAIT truck")
    _, loaded, *sources = timed(caller, "SHIPMENT t")
    assert loaded.startswith("loaded crop=corn kg=96000 ") and len(sources) == 24000, loaded


def finish_among_thin_layers(port):
    """The hardest FINISH: a wet truck that needs most of 100 tonnes, in 23,000 layers, to dry it."""
    caller = Caller(port, PATIENCE)
    deep, thin = [(40000, 30), (34746, 10)], [(100, 30)] + [(1, 10), (1, 11)] * 499
    caller.build_bins([deep] + [thin] * 23, prefix=PREFIX)

    timed(caller, "SHIP t corn 100000 18.7")
    while total_kg(caller.ask("STATUS")[3:]) < 15000:
        pass
    timed(caller, "FINISH t")
    timed(caller, "FINISH t")
    timed(caller, "WAIT truck")
    _, loaded, *sources = timed(caller, "SHIPMENT t")
    assert " moisture=18.70 " in loaded, loaded
    assert total_kg(sources) == total_kg(timed(caller, "GATES t")) < 100000
    print(loaded)


def move_deep_bin(port):
    """Moves 1,000 layers of 10 tonnes. Full truckloads would only take ten times as long."""
    caller = Caller(port, PATIENCE)
    caller.build_bins([[(10000, 14)] * 1000, []], prefix=PREFIX)

    layers = caller.ask("BIN 1")
    for request in ["MOVE 1 2 1000000000", "STATUS", "WAIT lift"]:
        timed(caller, request)
    assert caller.ask("BIN 1") == ["OK 0"] and caller.ask("BIN 2") == layers


for scenario in [exercise, ship_every_layer, finish_among_thin_layers, move_deep_bin]:
    with tempfile.TemporaryDirectory() as folder, server(folder, 10000) as port:
        scenario(port)

print(f"peak memory: {resource.getrusage(resource.RUSAGE_CHILDREN).ru_maxrss // 1024} MB")
