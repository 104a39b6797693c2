#!/usr/bin/env python3
"""A server that can't start says why by its exit code, and never says that it's listening.

The test runner sets PROGRAM, and starts this in an empty folder.
"""
import pathlib
import signal

from driver import Caller, NotStarted, server


def exit_code(folder, speed=1, port=0):
    try:
        with server(folder, speed, port=port):
            raise AssertionError("the server started")
    except NotStarted as refusal:
        return refusal.args[0]


def test_speed_out_of_range():
    assert exit_code("unused", speed=0) == 2
    assert exit_code("unused", speed=10001) == 2


def test_second_server():
    with server("first", 1) as port:
        assert exit_code("first") == 3
        assert exit_code("second", port=port) == 1
        assert Caller(port).ask("BINS") == ["OK 0"]


def save_two_bins(folder, stop):
    """Returns the data file, and how long it was with no bins and with one."""
    file = pathlib.Path(folder, "state.1")
    sizes = []
    with server(folder, 1, stop=stop) as port:
        for outlet in [1, 2]:
            sizes.append(len(file.read_bytes().rstrip(b"\0")))  # It's padded with zeros.
            Caller(port).ask(f"BUILD {outlet} 5")
    return file, *sizes


def cut(file, size):
    file.write_bytes(file.read_bytes()[:size])


def test_file_cut_short_after_a_crash():
    file, _, with_one_bin = save_two_bins("crashed", signal.SIGKILL)
    cut(file, with_one_bin + 10)
    with server("crashed", 1) as port:
        assert Caller(port).ask("BINS") == ["OK 1", "bin 1 capacity=5 kg=0"]


def test_file_cut_too_short_to_hold_any_plant():
    file, with_no_bins, _ = save_two_bins("ruined", signal.SIGKILL)
    cut(file, with_no_bins // 2)
    assert exit_code("ruined") == 4


def test_file_cut_short_after_a_clean_stop():
    file, _, with_one_bin = save_two_bins("stopped", signal.SIGTERM)
    cut(file, with_one_bin + 10)
    assert exit_code("stopped") == 4


test_speed_out_of_range()
test_second_server()
test_file_cut_short_after_a_crash()
test_file_cut_too_short_to_hold_any_plant()
test_file_cut_short_after_a_clean_stop()
