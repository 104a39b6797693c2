#!/usr/bin/env python3
"""Callers who ask for something slow and hang up mustn't keep the others from being served.

The test runner sets PROGRAM, and starts this in an empty folder.
"""
import contextlib
import socket
import tempfile

from driver import Caller, copy_of, server

CROWD = 300
FEW_FILES = 256  # Too few for the server to keep a whole crowd's connections open.


def stock_bins():
    """A deep layer beside 1,000 thin ones makes the largest blend take most of a second."""
    with server("stocked", 10000) as port:
        caller = Caller(port, 30)
        caller.build_bins([[], [(1, 14 + layer % 3) for layer in range(1000)]])
        caller.store(1, [(100000, 14)])  # This comes last, to leave the spout over bin 1.


@contextlib.contextmanager
def stocked_server(max_files=None, speed=1):
    with copy_of("stocked") as folder, server(folder, speed, max_files) as port:
        yield port


def abandon(port, request, count=CROWD):
    for _ in range(count):
        caller = Caller(port)
        caller.ask("PITS")  # This keeps the crowd from arriving faster than it's accepted.
        caller.send(request)
        caller.hang_up()


def expect_ordinary_service(port):
    caller = Caller(port)
    for request in ["STATUS", "RECEIVE late 4 corn 100 14 0", "STOP", "WAIT spout"]:
        caller.ask(request)
    for request in ["QUOTE corn 100 14", "SHIP small corn 100 14"]:
        assert caller.ask(request)[1] == "blend crop=corn kg=100 moisture=14.00 damage=1.00"
    assert caller.ask("WAIT truck") == ["OK"]


def test_others_are_served_behind_slow_blends():
    for request in [
        "QUOTE corn 100000 15",
        "QUOTE corn 100000 1 1 2",
        "SHIP too-wet corn 100000 1",
    ]:
        print(request, flush=True)
        with stocked_server() as port:
            abandon(port, request)
            expect_ordinary_service(port)


def test_slow_blends_that_arrive_together_are_all_found():
    with stocked_server() as port:
        callers = [Caller(port, 60) for _ in range(6)]
        for caller in callers:
            caller.send("QUOTE corn 100000 14")
        for caller in callers:
            assert caller.receive()[1] == "blend crop=corn kg=100000 moisture=14.00 damage=1.00"


def start_long_jobs(caller, elevator):
    """Starts a truck, and either the lift or the spout, since they can't move at once."""
    for request in ["BUILD 13 1000000", "RECEIVE long 1 corn 100000 14 0"]:
        caller.ask(request)
    caller.ask("SHIP long corn 20000 14")
    caller.ask("LIFT 1 1" if elevator == "lift" else "AIM 13")


def test_others_are_served_behind_waits():
    for elevator, request in [
        ("spout", "WAIT spout"),
        ("lift", "WAIT lift"),
        ("lift", "WAIT truck"),
        ("lift", "WAIT spout\nWAIT lift\nWAIT truck"),
    ]:
        print(request, flush=True)
        with stocked_server(FEW_FILES) as port:
            start_long_jobs(Caller(port), elevator)
            abandon(port, request)
            assert Caller(port).ask("STOP") == ["OK"]


def test_others_are_served_behind_second_waits():
    """The server is told of a hang-up only once, and here that's in the first of two WAITs."""
    with stocked_server(FEW_FILES, speed=10) as port:
        caller = Caller(port)
        for request in ["RECEIVE long 1 corn 100000 14 0", "LIFT 1 1"]:
            caller.ask(request)
        for truck in range(10):
            caller.ask(f"SHIP t{truck} corn 300 14 1")
            abandon(port, "WAIT truck\nWAIT lift", CROWD // 10)
            caller.ask("WAIT truck")
        assert Caller(port).ask("STOP") == ["OK"]


def test_caller_who_stays_is_answered_behind_waits():
    with stocked_server(FEW_FILES) as port:
        caller = Caller(port, 30)
        caller.ask("SHIP t corn 500 14")
        abandon(port, "WAIT truck")
        assert caller.ask("WAIT truck") == ["OK"]
        assert caller.ask("STATUS")[3] == "truck none"


def test_piped_script_gets_its_replies():
    with stocked_server(FEW_FILES) as port:
        caller = Caller(port, 30)
        caller.send("AIM 2\nSHIP t corn 200 14\nWAIT spout\nWAIT truck\nSTATUS")
        caller.socket.shutdown(socket.SHUT_WR)
        replies = [caller.receive() for _ in range(5)]
        assert replies[4] == ["OK 3", "spout still at=2", "lift still", "truck none"]


def test_wait_ends_with_its_own_job():
    """Another caller takes the lift the moment that it's free. That's a race, so it's repeated."""
    for closes_sending_side in [True, False] * 10:
        with tempfile.TemporaryDirectory(dir=".") as folder, server(folder, 50) as port:
            waiter, rival = Caller(port), Caller(port)
            waiter.ask("BUILD 1 900000")
            waiter.ask("RECEIVE a 1 corn 100 14 1")
            rival.ask("RECEIVE b 2 corn 100000 14 1")
            waiter.send("LIFT 1 1\nWAIT lift\nDELIVERY a")
            if closes_sending_side:
                waiter.socket.shutdown(socket.SHUT_WR)
            assert waiter.receive() == ["OK kg=100"]

            reply = "ERR flowing"
            while reply.startswith("ERR flowing"):
                rival.send("LIFT 2 1")
                reply = rival.replies.readline()
            assert reply == "OK kg=100000\n", reply
            assert waiter.receive() == ["OK"]
            assert waiter.receive()[2:] == ["bin 1 kg=100"]
            assert rival.ask("STATUS")[2].startswith("lift running pit=2 delivery=b")


stock_bins()
test_piped_script_gets_its_replies()
test_wait_ends_with_its_own_job()
test_slow_blends_that_arrive_together_are_all_found()
test_others_are_served_behind_slow_blends()
test_others_are_served_behind_waits()
test_others_are_served_behind_second_waits()
test_caller_who_stays_is_answered_behind_waits()
