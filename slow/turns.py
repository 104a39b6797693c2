#!/usr/bin/env python3
"""In the largest plant, orders that need no search are answered behind twelve of the slowest.

Usage: PROGRAM=tmp/main slow/turns.py
"""
import pathlib
import sys
import tempfile
import time

sys.path.append(str(pathlib.Path(__file__).resolve().parents[1] / "test"))
from driver import Caller, server

with tempfile.TemporaryDirectory() as folder, server(folder, 10000) as port:
    Caller(port, 30).build_bins([[(100, 14), (100, 16)] * 500] * 22 + [[(40, 14)] * 1000] * 2)
    crowd = [Caller(port) for _ in range(12)]
    for caller in crowd:
        caller.send("QUOTE corn 100000 15")
    time.sleep(0.5)

    caller = Caller(port, 1)
    caller.ask("QUOTE corn 100000 14.5 1", "ERR too_wet the driest blend would be 15.00")
    caller.ask("QUOTE corn 100000 20 23 24", "ERR short")
    assert caller.ask("SHIP t corn 60000 20 1") == [
        "OK 2",
        "blend crop=corn kg=60000 moisture=15.00 damage=1.00",
        "bin 1 crop=corn kg=60000 moisture=15.00 damage=1.00",
    ]
