"""Starts the built program and calls it, for the scripts in the folder above."""
import contextlib
import json
import os
import subprocess
import time
import urllib.error
import urllib.request

from .timing import timed

ADMIN_TOKEN = "a token that is only for tests"


class Server:
    def __init__(self, port):
        self.url = f"http://127.0.0.1:{port}"

    def call(self, method, path, body=None):
        """Returns the reply's JSON, and fails unless its status is a 2xx."""
        request = urllib.request.Request(
            self.url + path,
            method=method,
            data=None if body is None else json.dumps(body).encode(),
            headers={"authorization": f"Bearer {ADMIN_TOKEN}", "content-type": "application/json"},
        )
        try:
            with urllib.request.urlopen(request, timeout=60) as reply:
                return json.load(reply)
        except urllib.error.HTTPError as e:
            raise AssertionError(f"{method} {path}: {e.code} {e.read().decode()}") from None

    def timed_call(self, method, path, body=None, within=None, tries=1):
        return timed(f"{method} {path}", lambda: self.call(method, path, body), within, tries)

    def check_health(self):
        """Fails with an OSError unless the health check passes."""
        urllib.request.urlopen(self.url + "/healthz", timeout=10).close()


@contextlib.contextmanager
def running(copy=0):
    port = int(os.environ["PORT"]) + copy
    settings = {**os.environ, "PORT": str(port), "ADMIN_TOKEN": ADMIN_TOKEN}
    process = subprocess.Popen([os.environ["PROGRAM"]], env=settings)
    try:
        server = Server(port)
        wait_until_up(server, process)
        yield server
    finally:
        process.terminate()
        process.wait()


def wait_until_up(server, process):
    deadline = time.monotonic() + 60
    while True:
        try:
            server.check_health()
            return
        except OSError:
            assert process.poll() is None and time.monotonic() < deadline, "it didn't start"
            time.sleep(0.1)
