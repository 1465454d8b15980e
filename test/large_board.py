#!/usr/bin/env python3
"""Fills the built server with a large, tangled board, and checks its answers against our own."""
import json
import os
import random
import subprocess
import time
import urllib.request
import uuid
from concurrent.futures import ThreadPoolExecutor

OPERATIONS, JIGS, PROJECTS, TOOLS = 120, 500, 1500, 20
URL = os.environ["URL"]
ADMIN = {"email": "admin@example.com", "password": "a-password"}
client = urllib.request.build_opener(
    urllib.request.ProxyHandler({}), urllib.request.HTTPCookieProcessor()
)


def call(name, **arguments):
    headers = {"content-type": "application/json", "idempotency-key": str(uuid.uuid4())}
    request = urllib.request.Request(f"{URL}/_calls/{name}", json.dumps(arguments).encode(), headers)
    with client.open(request, timeout=30) as reply:
        return json.loads(reply.read() or "null")


def timed(name, **arguments):
    began = time.monotonic()
    result = call(name, **arguments)
    print(f"{name} took {(time.monotonic() - began) * 1000:.0f} ms")
    return result


def sign_in_when_ready():
    for _ in range(200):
        try:
            return call("account/sign_in", **ADMIN)
        except OSError:
            time.sleep(0.1)
    raise SystemExit("the server didn't start")


def fill_board(rng):
    """Returns the member's tools, and each post's details by its id."""
    wordings = [{"name": f"Operation {n}", "category": "other"} for n in range(OPERATIONS)]
    operations = [call("operations/add", wording=wording) for wording in wordings]
    for operation in operations[:TOOLS]:
        call("bench/set_tool", operation_id=operation, is_ticked=True)

    # No jig provides the last few operations, so that some projects stay out of reach.
    posts = [
        {
            "title": f"Post {n}",
            "instructions": "Measure twice. " * 100,
            "needs": rng.sample(operations, rng.randint(1, 3 if n < JIGS else 8)),
            "provides": rng.sample(operations[:-20], rng.randint(1, 2)) if n < JIGS else [],
        }
        for n in range(JIGS + PROJECTS)
    ]

    def add(post):
        return call("posts/add", kind="jig" if post["provides"] else "project", details=post)

    with ThreadPoolExecutor(8) as pool:
        return set(operations[:TOOLS]), dict(zip(pool.map(add, posts), posts))


def within_reach(tools, posts):
    covered = set(tools)
    for _ in range(OPERATIONS):
        for post in posts.values():
            if covered.issuperset(post["needs"]):
                covered.update(post["provides"])
    return covered


def check_guide(guide, needs, tools, posts, reachable):
    steps = [step["id"] for step in guide["steps"]]
    assert len(set(steps)) == len(steps)
    covered = set(tools)
    for step in steps:
        assert covered.issuperset(posts[step]["needs"])
        covered.update(posts[step]["provides"])
    assert {gap["id"] for gap in guide["gaps"]} == needs - covered == needs - reachable


def check_board(tools, posts):
    reachable = within_reach(tools, posts)
    projects = {id: set(post["needs"]) for id, post in posts.items() if not post["provides"]}
    ready = sum(needs <= tools for needs in projects.values())
    buildable = sum(needs <= reachable for needs in projects.values())
    totals = [ready, buildable - ready, PROJECTS - buildable]

    lanes = timed("board/lanes", filter={"search": "post"}, pages={})
    assert [lane["total"] for lane in lanes] == totals and min(totals) > 0
    assert [tally["projects"] for tally in timed("advice/for_bench")["tallies"]] == totals

    for id in list(posts)[::40]:
        guide = call("guide/for_post", id=id)
        check_guide(guide, set(posts[id]["needs"]), tools, posts, reachable)
        assert id not in [step["id"] for step in guide["steps"]]

    wanted = list(projects)[:100]
    for id in wanted:
        call("build_list/set_wanted", id=id, is_wanted=True)
    needs = set().union(*(projects[id] for id in wanted))
    check_guide(timed("build_list/show")["guide"], needs, tools, posts, reachable)


settings = {**os.environ, "ADMIN_EMAIL": ADMIN["email"], "ADMIN_PASSWORD": ADMIN["password"]}
with open("server.log", "w") as log:
    server = subprocess.Popen([os.environ["PROGRAM"]], env=settings, stdout=log, stderr=log)
try:
    sign_in_when_ready()
    check_board(*fill_board(random.Random(1)))
finally:
    server.kill()
    server.wait()
