#!/usr/bin/env python3
"""Fills every bin with as many thin layers as it takes, ships the largest truck, and prints timings.

Usage: slow/largest.py PROGRAM
"""
import random
import resource
import socket
import subprocess
import sys
import tempfile
import time


class Caller:
    def __init__(self, port):
        self.socket = socket.create_connection(("127.0.0.1", port), timeout=300)
        self.replies = self.socket.makefile()

    def send(self, request):
        self.socket.sendall(f"{request}\n".encode())

    def receive(self):
        words = self.replies.readline().split()
        assert words[:1] == ["OK"], words
        count = int(words[-1]) if words[-1].isdigit() else 0
        return [self.replies.readline().strip() for _ in range(count)]

    def ask(self, request):
        self.send(request)
        return self.receive()

    def timed(self, request):
        start = time.monotonic()
        lines = self.ask(request)
        print(f"{request}: {len(lines)} lines in {time.monotonic() - start:.3f} s", flush=True)
        return lines


def fill(caller, layer_kg):
    rng = random.Random(1)
    for outlet in range(1, 25):
        for request in [f"BUILD {outlet} 1000000000", f"AIM {outlet}", "WAIT spout"]:
            caller.ask(request)
        for layer in range(1000):
            moisture = 10 + outlet / 4 + rng.uniform(0, 4)
            caller.ask(f"RECEIVE {outlet:016}{layer:016} 1 corn {layer_kg} {moisture:.2f} 1")
            caller.ask(f"LIFT 1 {outlet}")
            caller.ask("WAIT lift")


def total_kg(lines):
    return sum(int(line.split(" kg=")[1].split()[0]) for line in lines)


def crowd_in(port):
    """More of the slowest quotes than can be served arrive at once. Each has to get an answer."""
    callers = [Caller(port) for _ in range(100)]
    start = time.monotonic()
    for caller in callers:
        caller.send("QUOTE corn 100000 15")
    Caller(port).timed("QUOTE corn 1000 15")
    replies = [caller.replies.readline().strip() for caller in callers]
    found = sum(reply.startswith("OK") for reply in replies)
    assert found >= 2 and found + replies.count("ERR overloaded try again later") == 100, replies
    print(f"{found} of 100 quotes found, and all answered in {time.monotonic() - start:.0f} s")


def exercise(port):
    caller = Caller(port)
    fill(caller, 100)
    for request in ["BINS", "BIN 1", f"DELIVERY {1:016}{0:016}", "QUOTE corn 100000 15"]:
        caller.timed(request)

    crowd_in(port)
    caller = Caller(port)  # The first has been silent for long enough that it may be closed.

    # Other callers are served while the blend is worked out.
    caller.send("SHIP t corn 100000 15")
    time.sleep(0.5)
    assert Caller(port).timed("STATUS")[2] == "truck none"
    caller.receive()

    caller.timed("WAIT truck")
    _, loaded, *sources = caller.timed("SHIPMENT t")
    assert loaded == "loaded crop=corn kg=100000 moisture=15.00 damage=1.00", loaded
    assert total_kg(sources) == total_kg(caller.timed("GATES t")) == 100000


def ship_every_layer(port):
    """One truck takes all 24,000 layers, which makes the largest changes that the store can see."""
    caller = Caller(port)
    fill(caller, 4)
    caller.timed("SHIP t corn 96000 100")
    caller.timed("WAIT truck")
    _, loaded, *sources = caller.timed("SHIPMENT t")
    assert loaded.startswith("loaded crop=corn kg=96000 ") and len(sources) == 24000, loaded


def finish_among_thin_layers(port):
    """The hardest FINISH: a wet truck that needs most of 100 tonnes, in 23,000 layers, to dry it."""
    caller = Caller(port)
    for outlet in range(1, 25):
        for request in [f"BUILD {outlet} 1000000000", f"AIM {outlet}", "WAIT spout"]:
            caller.ask(request)
        loads = ["40000 30", "34746 10"] if outlet == 1 else ["100 30"] + ["1 10", "1 11"] * 499
        for layer, load in enumerate(loads):
            caller.ask(f"RECEIVE {outlet:016}{layer:016} 1 corn {load} 1")
            caller.ask(f"LIFT 1 {outlet}")
            caller.ask("WAIT lift")

    caller.timed("SHIP t corn 100000 18.7")
    while total_kg(caller.ask("STATUS")[2:]) < 15000:
        pass
    caller.timed("FINISH t")
    caller.timed("FINISH t")
    caller.timed("WAIT truck")
    _, loaded, *sources = caller.timed("SHIPMENT t")
    assert " moisture=18.70 " in loaded, loaded
    assert total_kg(sources) == total_kg(caller.timed("GATES t")) < 100000
    print(loaded)


def move_deep_bin(port):
    """Moves 1,000 layers of 10 tonnes. Full truckloads would only take ten times as long."""
    caller = Caller(port)
    for outlet in [1, 2]:
        caller.ask(f"BUILD {outlet} 1000000000")
    for layer in range(1000):
        for request in [f"RECEIVE {layer:032} 1 corn 10000 14 1", "LIFT 1 1", "WAIT lift"]:
            caller.ask(request)

    layers = caller.ask("BIN 1")
    for request in ["AIM 2", "WAIT spout", "MOVE 1 2 1000000000", "STATUS", "WAIT lift"]:
        caller.timed(request)
    assert caller.ask("BIN 1") == [] and caller.ask("BIN 2") == layers


for scenario in [exercise, ship_every_layer, finish_among_thin_layers, move_deep_bin]:
    with tempfile.TemporaryDirectory() as folder:
        command = [sys.argv[1], "--port", "0", "--data", folder, "--speed", "10000"]
        with subprocess.Popen(command, stdout=subprocess.PIPE, text=True) as server:
            try:
                scenario(int(server.stdout.readline().split(":")[-1]))
            finally:
                server.terminate()

print(f"peak memory: {resource.getrusage(resource.RUSAGE_CHILDREN).ru_maxrss // 1024} MB")
