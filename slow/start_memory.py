#!/usr/bin/env python3
"""Starts the largest plant, and one that has filled its limit, with little memory.

Usage: PROGRAM=tmp/main slow/start_memory.py
"""
import itertools
import pathlib
import sys
import tempfile
import time

sys.path.append(str(pathlib.Path(__file__).resolve().parents[1] / "test"))
from driver import Caller, copy_of, server
from limits import LONG_NAMES, starts_under

CROP, TRUCK = LONG_NAMES["crop"], "t" * 32


def test_truck_of_24000_layers(plant):
    with server(plant, 10000) as port:
        Caller(port, 30).build_bins([[(4, 14)] * 1000] * 24, **LONG_NAMES)
    with server(plant, 1) as port:
        Caller(port, 120).ask(f"SHIP {TRUCK} {CROP} 96000 100")

    for megabytes in range(16, 30):
        starts_under(megabytes, plant)

    # Between these two, a request may lose its connection during a tick, as NOTES.md says.
    with server(plant, 1, megabytes=32) as port:
        Caller(port, 2).ask("STATUS")
    assert starts_under(64, plant)
    with copy_of(plant) as folder, server(folder, 1, megabytes=64) as port:
        for request in ["BINS", "STOP", f"FINISH {TRUCK}"]:
            Caller(port, 2).ask(request)

    for megabytes in range(32, 39):
        with copy_of(plant) as folder, server(folder, 10000, megabytes=megabytes) as port:
            print(f"loading in {megabytes} MB", flush=True)
            time.sleep(3)  # It has loaded all that there's memory for.
            Caller(port, 2).ask("STATUS")

    with server(plant, 10000, megabytes=128) as port:
        caller = Caller(port, 300)
        caller.ask("WAIT truck")
        _, _, loaded, *sources = caller.ask(f"SHIPMENT {TRUCK}")
        assert loaded == f"loaded crop={CROP} kg=96000 moisture=14.00 damage=1.00"
        assert len(set(sources)) == 24000 and all(" kg=4 " in source for source in sources)


def ship_until_down(caller):
    for ticket in (f"{number:032}" for number in itertools.count()):
        for request in [
            f"RECEIVE {ticket} 1 {CROP} 1 14 1",
            "LIFT 1 1",
            "WAIT lift",
            f"SHIP {ticket} {CROP} 1 14",
            "WAIT truck",
        ]:
            if caller.ask(request, ("OK", "ERR down"))[0].startswith("ERR"):
                return


def test_plant_that_filled_32_megabytes(plant):
    with server(plant, 10000, megabytes=32) as port:
        caller = Caller(port, 30)
        caller.build_bins([[]])
        ship_until_down(caller)
    with server(plant, 1, megabytes=32) as port:
        for request in ["STATUS", "BINS", "STOP"]:
            Caller(port, 2).ask(request)


for test in [test_truck_of_24000_layers, test_plant_that_filled_32_megabytes]:
    with tempfile.TemporaryDirectory() as folder:
        test(folder)
