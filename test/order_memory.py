#!/usr/bin/env python3
"""An order that there isn't the memory to work out is told so at once, and changes nothing.

The test runner sets PROGRAM, and starts this in an empty folder.
"""
import random
import socket

from driver import Caller, server
from limits import NO_MEMORY, try_order_under


def test_largest_quote_from_24_bins():
    def blend_of(kg):
        return f"blend crop=corn kg={kg} moisture=15.00 damage=1.00"

    with server("even", 10000, megabytes=32) as port:
        Caller(port, 30).build_bins([[(25000, 15)]] * 24)
        caller = Caller(port, 2)
        reply = caller.ask("QUOTE corn 100000 15", ("OK", "ERR no_memory"))
        assert reply[0].startswith("ERR") or reply[1] == blend_of(100000)
        assert caller.ask("QUOTE corn 25000 15")[1] == blend_of(25000)
    with server("even", 1, megabytes=48) as port:
        assert Caller(port).ask("QUOTE corn 100000 15")[1] == blend_of(100000)


def test_any_order_under_any_limit():
    with server("lopsided", 10000) as port:
        Caller(port, 30).build_bins([[(98000, 15)]] + [[(50, 14), (50, 16)]] * 23)
    rng = random.Random(1)
    for plant in ["even", "lopsided"]:
        for command in ["QUOTE", "SHIP t"]:
            for kg in [100000, rng.randint(1, 100000), rng.randint(1, 100000)]:
                request = f"{command} corn {kg} 15"
                refused = try_order_under(range(16, 50, 2), plant, request)
                # What NOTES.md says that it needs, beside 6 MB of code and a small plant.
                assert all(0.75 * limit < 7 + (24 + 4) * 8 * kg / 2**20 for limit in refused)


def test_piped_script_is_told_too():
    with server("lopsided", 1, megabytes=16) as port:
        caller = Caller(port, 2)
        caller.send("SHIP t corn 100000 15\nQUOTE corn 100000 15 1 2\nQUOTE corn 98000 15 1")
        caller.socket.shutdown(socket.SHUT_WR)
        for expected in [NO_MEMORY, "ERR short", "OK 2"]:
            caller.receive(expected)


def test_orders_that_fit_only_by_themselves_are_all_found():
    with server("even", 1, megabytes=48) as port:
        crowd = [Caller(port, 60) for _ in range(12)]
        for caller in crowd:
            caller.send("QUOTE corn 100000 15")
        Caller(port, 2).ask("QUOTE corn 25000 15 1")
        for caller in crowd:
            assert caller.receive()[1] == "blend crop=corn kg=100000 moisture=15.00 damage=1.00"


test_largest_quote_from_24_bins()
test_any_order_under_any_limit()
test_piped_script_is_told_too()
test_orders_that_fit_only_by_themselves_are_all_found()
