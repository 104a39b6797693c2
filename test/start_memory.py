#!/usr/bin/env python3
"""Under any memory limit, the server either answers or refuses to start, and loses nothing.

The test runner sets PROGRAM, and starts this in an empty folder.
"""
import itertools

from driver import Caller, server
from limits import LONG_NAMES, starts_under

CROP = LONG_NAMES["crop"]


def fill_two_megabytes(caller, truck):
    """The quickest way is a log of 1,000 settings of all 24 gates."""
    for outlet in range(1, 25):
        layers = [(1, 14)] * 1000 if outlet == 1 else [(1000, 14)]
        caller.store(outlet, layers, CROP, f"{truck:026}")
    caller.ask(f"SHIP t{truck} {CROP} 24000 14")
    caller.ask("WAIT truck")


def records(port, trucks):
    caller = Caller(port, 30)
    reports = [f"{word} t{truck}" for word in ["SHIPMENT", "GATES"] for truck in range(trucks)]
    return [caller.ask(request) for request in ["STATUS", "BINS"] + reports]


with server("plant", 10000) as port:
    Caller(port, 30).build_bins([[]] * 24)

# The plant grows until the least limit that can be set is too little for it.
for trucks in itertools.count(1):
    with server("plant", 10000) as port:
        fill_two_megabytes(Caller(port, 60), trucks - 1)
        saved = records(port, trucks)
    if not starts_under(16, "plant"):
        break

assert trucks > 1 and [starts_under(megabytes, "plant") for megabytes in range(17, 23)][-1]
with server("plant", 1) as port:
    assert records(port, trucks) == saved
