#!/usr/bin/env python3
"""An order that README.md spares the wait is answered at once, whatever blends others ask for.

The test runner sets PROGRAM, and starts this in an empty folder.
"""
import random
import time

from driver import Caller, copy_of, server

SLOW_QUOTE = "QUOTE oats 100000 15"
LARGEST_QUICK_QUOTE = "QUOTE oats 24000 15"


def stock_bins():
    """The crowd's oats are in bins 4 and 5. Bin 1 has 90 tonnes of corn, and bin 2 has five."""
    with server("stocked", 10000) as port:
        caller = Caller(port, 30)
        caller.build_bins([[(90, 14), (90, 16)] * 500, [(5000, 13)], [], [], []])
        caller.store(4, [(100000, 14)], "oats")
        caller.store(5, [(1, 14), (1, 16)] * 500, "oats")
        for request in ["AIM 2", "WAIT spout"]:
            caller.ask(request)


def expect_no_wait(job, crowd_request, orders):
    """Each order gets the answer that the idle server gives. The last is shipped too."""
    with copy_of("stocked") as folder, server(folder, 1) as port:
        caller = Caller(port, 2)
        caller.ask(job)
        answers = [caller.ask(f"QUOTE {order}", ("OK", "ERR")) for order in orders]

        crowd = [Caller(port) for _ in range(200)]
        for other in crowd:
            other.ask("PITS")
        for other in crowd:
            other.send(crowd_request)
        time.sleep(0.5)
        Caller(port, 30).ask("PITS")  # The crowd's requests have all been read by now.

        for order, answer in zip(orders, answers):
            print(f"{order}, after {job} and behind {crowd_request}", flush=True)
            assert caller.ask(f"QUOTE {order}", answer[0]) == answer
        if not job.startswith("SHIP"):
            assert caller.ask(f"SHIP last {order}", answer[0]) == answer


def draw_orders(least_kg, most_kg, choices_of_bins):
    return [
        f"corn {kg} {rng.choice([14.5, 15, 20])} {bins}"
        for bins in choices_of_bins
        for kg in [least_kg, most_kg] + [rng.randint(least_kg, most_kg) for _ in range(3)]
    ]


rng = random.Random(1)
stock_bins()
for request in [SLOW_QUOTE, LARGEST_QUICK_QUOTE]:
    short = draw_orders(95001, 100000, ["", "1 2", "1", "3"])
    expect_no_wait("STATUS", request, short + draw_orders(1, 90000, ["1", "1 1", "3 1"]))

    # Bin 1 is all that's left once a move has bin 2's gate, or a truck has all of its grain.
    expect_no_wait("SHIP first corn 5000 13 2", request, draw_orders(1, 90000, ["", "1 2"]))
    expect_no_wait("MOVE 2 2 5000", request, draw_orders(1, 90000, [""]))

# These reach at most 527 layers, in two bins.
expect_no_wait("STATUS", SLOW_QUOTE, draw_orders(1, 47340, [""]))
