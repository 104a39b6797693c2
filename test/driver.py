"""Starts the built server, which PROGRAM names, and talks to it. This is for the other scripts."""
import contextlib
import os
import resource
import shutil
import signal
import socket
import subprocess
import tempfile

PROMPT = 5  # Seconds, for a reply that usually takes milliseconds.


class NotStarted(Exception):
    """The server exited with this code, and printed no line that it's listening."""


@contextlib.contextmanager
def server(folder, speed, max_files=None, megabytes=None, log=None, port=0, stop=signal.SIGKILL):
    def limit_files():
        if max_files:
            resource.setrlimit(resource.RLIMIT_NOFILE, (max_files, max_files))

    command = [os.environ["PROGRAM"], "--port", str(port), "--data", folder, "--speed", str(speed)]
    env = dict(os.environ, STET_MEMORY=f"{megabytes}M") if megabytes else None
    with subprocess.Popen(
        command, stdout=subprocess.PIPE, stderr=log, env=env, preexec_fn=limit_files
    ) as process:
        try:
            line = process.stdout.readline()
            if not line:
                raise NotStarted(process.wait(PROMPT))
            yield int(line.split(b":")[-1])
        finally:
            process.send_signal(stop)


@contextlib.contextmanager
def copy_of(plant):
    with tempfile.TemporaryDirectory() as folder:
        shutil.copytree(plant, folder, dirs_exist_ok=True)
        yield folder


class Caller:
    def __init__(self, port, timeout=PROMPT):
        self.socket = socket.create_connection(("127.0.0.1", port), timeout)
        self.replies = self.socket.makefile()

    def send(self, request):
        self.socket.sendall(f"{request}\n".encode())

    def receive(self, expected="OK"):
        """Returns the reply's lines, and fails unless it begins as expected."""
        first = self.replies.readline().strip()
        assert first.startswith(expected), first
        count = int(first[3:]) if first[3:].isdigit() else 0
        return [first] + [self.replies.readline().strip() for _ in range(count)]

    def ask(self, request, expected="OK"):
        self.send(request)
        return self.receive(expected)

    def hang_up(self):
        self.replies.close()
        self.socket.close()

    def store(self, outlet, layers, crop="corn", prefix="d"):
        """Lifts a delivery of each weight and moisture into a bin."""
        for request in [f"AIM {outlet}", "WAIT spout"]:
            self.ask(request)
        for layer, (kg, moisture) in enumerate(layers):
            self.ask(f"RECEIVE {prefix}{outlet:02}-{layer:03} 1 {crop} {kg} {moisture} 1")
            self.ask(f"LIFT 1 {outlet}")
            self.ask("WAIT lift")

    def build_bins(self, bins, **names):
        """Builds bins 1, 2, 3…, with these layers in them."""
        for outlet, layers in enumerate(bins, 1):
            self.ask(f"BUILD {outlet} 1000000000")
            self.store(outlet, layers, **names)
