"""Starts the built server, and calls it as the page would. One person is signed in at a time."""
import http.cookiejar
import json
import os
import re
import subprocess
import time
import urllib.request
import uuid
from contextlib import contextmanager

URL = os.environ["URL"]
ADMIN = {"email": "admin@example.com", "password": "a-password"}
cookies = http.cookiejar.CookieJar()
client = urllib.request.build_opener(
    urllib.request.ProxyHandler({}), urllib.request.HTTPCookieProcessor(cookies)
)


def call(name, /, **arguments):
    headers = {"content-type": "application/json", "idempotency-key": str(uuid.uuid4())}
    request = urllib.request.Request(f"{URL}/_calls/{name}", json.dumps(arguments).encode(), headers)
    with client.open(request, timeout=30) as reply:
        return json.loads(reply.read() or "null")


def timed(name, **arguments):
    began = time.monotonic()
    result = call(name, **arguments)
    seconds = time.monotonic() - began
    assert seconds < 1, f"{name} took {seconds:.1f} s"
    return result


def sign_in_when_ready():
    for _ in range(200):
        try:
            return call("account/sign_in", **ADMIN)
        except OSError:
            time.sleep(0.1)
    raise SystemExit("the server didn't start")


def join(name, email):
    """Leaves the client signed in as the new member. The server prints their code in its log."""
    details = {"name": name, "email": email, "password": "a-password"}
    call("account/join", **details)
    for _ in range(200):
        with open("server.log") as log:
            mail = re.search(f'to "{email}": "Your code to join"\n.* (\\S+)\n', log.read())
        if mail:
            return call("account/join", **details, code=mail[1])
        time.sleep(0.1)
    raise SystemExit("no code was mailed")


@contextmanager
def new_server(folder):
    settings = {
        **os.environ,
        "ADMIN_EMAIL": ADMIN["email"],
        "ADMIN_PASSWORD": ADMIN["password"],
        "DATA": folder,
        "SMTP": "log",
    }
    with open("server.log", "a") as log:
        server = subprocess.Popen([os.environ["PROGRAM"]], env=settings, stdout=log, stderr=log)
    try:
        sign_in_when_ready()
        yield
    finally:
        server.kill()
        server.wait()
