"""Runs the built server, whose path is the script's argument, and calls it as the page would."""
import json
import socket
import subprocess
import sys
import time
import urllib.request
from contextlib import contextmanager

with socket.socket() as probe:
    probe.bind(("127.0.0.1", 0))
    PORT = probe.getsockname()[1]
SITE = f"http://127.0.0.1:{PORT}"


class Client:
    """One person's browser."""

    def __init__(self):
        self.headers = {"content-type": "application/json", "sec-fetch-site": "same-origin"}

    def call(self, export, **arguments):
        body = json.dumps(arguments).encode()
        request = urllib.request.Request(f"{SITE}/_calls/{export}", body, self.headers)
        with urllib.request.urlopen(request, timeout=60) as reply:
            if cookies := reply.headers.get_all("set-cookie"):
                self.headers["cookie"] = "; ".join(cookie.split(";")[0] for cookie in cookies)
            return json.loads(reply.read() or "null")


def wait_for(find):
    for _ in range(1200):
        if found := find():
            return found
        time.sleep(0.05)
    sys.exit("The server took too long.")


def is_listening():
    with socket.socket() as connection:
        return connection.connect_ex(("127.0.0.1", PORT)) == 0


@contextmanager
def serving(folder):
    settings = {
        "PORT": str(PORT),
        "DATA": str(folder / "data"),
        "SMTP": "log",
        "ADMIN_EMAIL": "farmer@example.com",
        "ADMIN_PASSWORD": "a-password",
    }
    with open(folder / "log", "a") as log:
        server = subprocess.Popen([sys.argv[1]], env=settings, stdout=log, stderr=log)
        try:
            wait_for(is_listening)
            yield
        finally:
            server.kill()
            server.wait()
