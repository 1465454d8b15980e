"""Starts the built server, and calls it as the page would. One person is signed in at a time."""
import http.cookiejar
import json
import os
import re
import shutil
import subprocess
import time
import urllib.request
import uuid
from contextlib import contextmanager
from pathlib import Path

URL = os.environ["URL"]
ADMIN = "admin@example.com"
PASSWORD = "a-password"  # everyone's
LOG = Path("server.log")
TEST_FOLDER = Path(__file__).resolve().parent.parent
cookies = http.cookiejar.CookieJar()
client = urllib.request.build_opener(
    urllib.request.ProxyHandler({}), urllib.request.HTTPCookieProcessor(cookies)
)


def call(name, /, **arguments):
    headers = {"content-type": "application/json", "idempotency-key": str(uuid.uuid4())}
    request = urllib.request.Request(f"{URL}/_calls/{name}", json.dumps(arguments).encode(), headers)
    with client.open(request, timeout=30) as reply:
        return json.loads(reply.read() or "null")


def timed(name, **arguments):
    began = time.monotonic()
    result = call(name, **arguments)
    seconds = time.monotonic() - began
    assert seconds < 1, f"{name} took {seconds:.1f} s"
    return result


def sign_in(email):
    call("account/sign_in", email=email, password=PASSWORD)


def sign_in_when_ready():
    for _ in range(200):
        try:
            return sign_in(ADMIN)
        except OSError:
            time.sleep(0.1)
    raise SystemExit("the server didn't start")


def join(name, email):
    """Leaves the client signed in as the new member. The server prints their code in its log."""
    details = {"name": name, "email": email, "password": PASSWORD}
    logged_before = LOG.stat().st_size  # which may have an older code for this address
    call("account/join", **details)
    for _ in range(200):
        logged_since = LOG.read_bytes()[logged_before:].decode(errors="replace")
        mail = re.search(f'to "{email}": "Your code to join"\n.* (\\S+)\n', logged_since)
        if mail:
            return call("account/join", **details, code=mail[1])
        time.sleep(0.1)
    raise SystemExit("no code was mailed")


@contextmanager
def new_server(folder):
    """Runs a server that saves in this folder, and signs in as its admin."""
    settings = {
        **os.environ,
        "ADMIN_EMAIL": ADMIN,
        "ADMIN_PASSWORD": PASSWORD,
        "DATA": folder,
        "SMTP": "log",
    }
    with LOG.open("a") as log:
        server = subprocess.Popen([os.environ["PROGRAM"]], env=settings, stdout=log, stderr=log)
    try:
        sign_in_when_ready()
        yield
    finally:
        server.kill()
        server.wait()


@contextmanager
def server_on_old_data(archive):
    """The same, on a copy of what an earlier release saved, which is in this file of test/."""
    shutil.unpack_archive(TEST_FOLDER / archive, "old")
    with new_server("old"):
        yield
