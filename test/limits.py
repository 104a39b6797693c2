"""Tries a saved plant under each of several memory limits. This is for the other scripts."""
import tempfile
import time

from driver import Caller, NotStarted, copy_of, server

LONG_NAMES = {"crop": "c" * 32, "prefix": "d" * 26}
NO_MEMORY = (
    "ERR no_memory there's too little memory for this order, so raise the limit (STET_MEMORY)"
)


def try_order_under(limits, plant, request):
    """It gets its usual answer, or NO_MEMORY in two seconds. Returns the limits that refused."""
    with copy_of(plant) as folder, server(folder, 1) as port:
        caller = Caller(port, 120)
        status, answer = caller.ask("STATUS"), caller.ask(request, ("OK", "ERR"))

    refused = []
    for megabytes in limits:
        print(f"{request}, in {megabytes} MB", flush=True)
        with copy_of(plant) as folder, server(folder, 1, megabytes=megabytes) as port:
            caller, start = Caller(port, 120), time.monotonic()
            reply = caller.ask(request, (answer[0], NO_MEMORY))
            if reply == [NO_MEMORY]:
                assert time.monotonic() - start < 2
                assert caller.ask("STATUS") == status
                refused.append(megabytes)
            else:
                assert reply == answer
    return refused


def starts_under(megabytes, plant):
    """The server either refuses to start, or answers STATUS, also once its machinery has run."""
    print(f"starting in {megabytes} MB", flush=True)
    with tempfile.TemporaryFile("a+") as log:
        try:
            with server(plant, 1, megabytes=megabytes, log=log) as port:
                for _ in range(15):
                    Caller(port, 2).ask("STATUS")
                    time.sleep(0.1)
            return True
        except NotStarted as refusal:
            log.seek(0)
            assert refusal.args == (1,) and "too little memory" in log.readlines()[-1]
            return False
