#!/usr/bin/env python3
"""An order that there isn't the memory to work out is told so at once, and changes nothing.

The test runner sets PROGRAM, and starts this in an empty folder.
"""
from driver import Caller, server


def test_largest_quote_from_24_bins():
    def blend_of(kg):
        return f"blend crop=corn kg={kg} moisture=15.00 damage=1.00"

    with server("even", 10000, megabytes=32) as port:
        Caller(port, 30).build_bins([[(25000, 15)]] * 24)
        caller = Caller(port, 2)
        reply = caller.ask("QUOTE corn 100000 15", ("OK", "ERR no_memory"))
        assert reply[0].startswith("ERR") or reply[1] == blend_of(100000)
        assert caller.ask("QUOTE corn 25000 15")[1] == blend_of(25000)
    with server("even", 1, megabytes=48) as port:
        assert Caller(port).ask("QUOTE corn 100000 15")[1] == blend_of(100000)


test_largest_quote_from_24_bins()
