#!/usr/bin/env python3
"""Fills the built server with boards of 2,000 posts, and checks its answers and how long they take."""
import http.cookiejar
import json
import os
import random
import re
import subprocess
import time
import urllib.request
import uuid
from concurrent.futures import ThreadPoolExecutor
from contextlib import contextmanager

POSTS = 2000
URL = os.environ["URL"]
ADMIN = {"email": "admin@example.com", "password": "a-password"}
cookies = http.cookiejar.CookieJar()
client = urllib.request.build_opener(
    urllib.request.ProxyHandler({}), urllib.request.HTTPCookieProcessor(cookies)
)


def call(name, /, **arguments):
    headers = {"content-type": "application/json", "idempotency-key": str(uuid.uuid4())}
    request = urllib.request.Request(f"{URL}/_calls/{name}", json.dumps(arguments).encode(), headers)
    with client.open(request, timeout=30) as reply:
        return json.loads(reply.read() or "null")


def timed(name, **arguments):
    began = time.monotonic()
    result = call(name, **arguments)
    seconds = time.monotonic() - began
    assert seconds < 1, f"{name} took {seconds:.1f} s"
    return result


def sign_in_when_ready():
    for _ in range(200):
        try:
            return call("account/sign_in", **ADMIN)
        except OSError:
            time.sleep(0.1)
    raise SystemExit("the server didn't start")


def join(name, email):
    """Leaves the client signed in as the new member. The server prints their code in its log."""
    details = {"name": name, "email": email, "password": "a-password"}
    call("account/join", **details)
    for _ in range(200):
        with open("server.log") as log:
            mail = re.search(f'to "{email}": "Your code to join"\n.* (\\S+)\n', log.read())
        if mail:
            return call("account/join", **details, code=mail[1])
        time.sleep(0.1)
    raise SystemExit("no code was mailed")


def tangled_board(rng, operations):
    """Returns the tools, and what each post needs and provides, for 120 operations."""
    # No jig provides the last few operations, so that some projects stay out of reach.
    jigs = [
        (rng.sample(operations, rng.randint(1, 3)), rng.sample(operations[:-20], rng.randint(1, 2)))
        for _ in range(500)
    ]
    projects = [(rng.sample(operations, rng.randint(1, 8)), []) for _ in range(POSTS - len(jigs))]
    return operations[:20], jigs + projects


def board_at_the_limit(rng, operations):
    """The same for 30 operations and 60 jigs, which lead from two tools to all but the last."""
    jigs = []
    for n in range(60):
        level = 2 + n % 27
        needs = rng.sample(operations[:level], min(level, rng.randint(1, 4)))
        jigs.append((needs, sorted({operations[level], rng.choice(operations[:-1])})))
    projects = [(rng.sample(operations, rng.randint(1, 30)), []) for _ in range(POSTS - len(jigs))]
    return operations[:2], jigs + projects


def ring_board(rng, operations):
    """Any one operation leads to all the rest, by jigs that were posted after many wide ones."""
    ring = [([a], [b]) for a, b in zip(operations, operations[1:] + operations[:1])]
    projects = [(rng.sample(operations, rng.randint(1, 8)), []) for _ in range(100)]
    wide = [rng.sample(operations, 30) for _ in range(POSTS - len(ring) - len(projects))]
    return [], [(both, both) for both in wide] + ring + projects


def sparse_board(rng, operations):
    """Most posts are jigs that need one operation, so most operations lead a long way."""
    jigs = [
        (rng.sample(operations, 1), rng.sample(operations, rng.randint(1, 2))) for _ in range(1500)
    ]
    projects = [(rng.sample(operations, rng.randint(1, 8)), []) for _ in range(POSTS - len(jigs))]
    return [], jigs + projects


def wide_board(rng, operations):
    """Each post names as many operations as it may."""
    jigs = [(rng.sample(operations, 30), rng.sample(operations, 30)) for _ in range(POSTS - 100)]
    return [], jigs + [(rng.sample(operations, 30), []) for _ in range(100)]


def fill_board(operation_count, draw, writers=8):
    """Returns the member's tools, and each post's details by its id."""
    wordings = [{"name": f"Operation {n}", "category": "other"} for n in range(operation_count)]
    operations = [call("operations/add", wording=wording) for wording in wordings]
    tools, recipes = draw(random.Random(1), operations)
    for operation in tools:
        call("bench/set_tool", operation_id=operation, is_ticked=True)

    posts = [
        {
            "title": f"Post {n}",
            "instructions": "Measure twice. " * 100,
            "needs": needs,
            "provides": provides,
        }
        for n, (needs, provides) in enumerate(recipes)
    ]

    def add(post):
        return call("posts/add", kind="jig" if post["provides"] else "project", details=post)

    with ThreadPoolExecutor(writers) as pool:
        return set(tools), dict(zip(pool.map(add, posts), posts))


def within_reach(tools, posts):
    covered, size = set(tools), 0
    while size < len(covered):
        size = len(covered)
        for post in posts:
            if covered.issuperset(post["needs"]):
                covered.update(post["provides"])
    return covered


def check_guide(guide, needs, tools, posts, reachable):
    """Returns the ids of its jigs."""
    steps = [step["id"] for step in guide["steps"]]
    assert len(set(steps)) == len(steps)
    covered = set(tools)
    for step in steps:
        assert covered.issuperset(posts[step]["needs"])
        covered.update(posts[step]["provides"])
    assert {gap["id"] for gap in guide["gaps"]} == needs - covered == needs - reachable

    for spare in steps:
        others = [posts[step] for step in steps if step != spare]
        assert not within_reach(tools, others).issuperset(needs & reachable)
    return steps


def check_board(tools, posts, is_within_limit):
    reachable = within_reach(tools, posts.values())
    projects = {id: set(post["needs"]) for id, post in posts.items() if not post["provides"]}
    ready = sum(needs <= tools for needs in projects.values())
    buildable = sum(needs <= reachable for needs in projects.values())
    totals = [ready, buildable - ready, len(projects) - buildable]

    def plan_of(guide, needs):
        assert guide["is_fewest"] or not is_within_limit
        return check_guide(guide, needs, tools, posts, reachable)

    def own_plan(id):
        return plan_of(timed("guide/for_post", id=id), set(posts[id]["needs"]))

    lanes = timed("board/lanes", filter={"search": "post"}, pages={})
    assert [lane["total"] for lane in lanes] == totals and min(totals) > 0
    assert [tally["projects"] for tally in timed("advice/for_bench")["tallies"]] == totals
    for card in lanes[1]["cards"]:
        assert card["jigs"] == [posts[step]["title"] for step in own_plan(card["id"])]

    for id in list(posts)[::40]:
        assert id not in own_plan(id)

    # The list grows until it has every project, and is looked at on the way.
    needs, own_jigs = set(), set()
    for count, id in enumerate(projects, 1):
        call("build_list/set_wanted", project_id=id, is_wanted=True)
        needs |= projects[id]
        if count <= 100:
            own_jigs.update(own_plan(id))
        if count <= 10 or count in (100, len(projects)):
            steps = plan_of(timed("build_list/show")["guide"], needs)
            assert count > 100 or len(steps) <= len(own_jigs)


def time_every_screen(posts):
    """Goes from an empty bench to a full one, since each screen is slowest for a different one."""
    jig = next(id for id, post in posts.items() if post["provides"])
    projects = [id for id, post in posts.items() if not post["provides"]][:10]
    for id in projects:
        call("build_list/set_wanted", project_id=id, is_wanted=True)
    for id in call("bench/tools"):
        call("bench/set_tool", operation_id=id, is_ticked=False)

    operations = [operation["id"] for operation in timed("operations/list")]
    random.Random(1).shuffle(operations)
    for count, id in enumerate(operations):
        if count in (0, 1, 2, 5, 20, len(operations) // 2, len(operations) - 1):
            timed("advice/for_bench")
            for kind in ("project", "jig"):
                timed("board/lanes", filter={"kind": kind, "search": "post"}, pages={})
            timed("guide/for_post", id=projects[0])
            timed("jigs/benefits", id=jig)
            timed("build_list/show")
        call("bench/set_tool", operation_id=id, is_ticked=True)


@contextmanager
def new_server(folder):
    settings = {
        **os.environ,
        "ADMIN_EMAIL": ADMIN["email"],
        "ADMIN_PASSWORD": ADMIN["password"],
        "DATA": folder,
        "SMTP": "log",
    }
    with open("server.log", "a") as log:
        server = subprocess.Popen([os.environ["PROGRAM"]], env=settings, stdout=log, stderr=log)
    try:
        sign_in_when_ready()
        yield
    finally:
        server.kill()
        server.wait()


def main():
    with new_server("tangled"):
        tools, posts = fill_board(120, tangled_board)
        check_board(tools, posts, is_within_limit=False)
        time_every_screen(posts)

    with new_server("at_the_limit"):
        tools, posts = fill_board(30, board_at_the_limit)
        check_board(tools, posts, is_within_limit=True)
        time_every_screen(posts)

    with new_server("sparse"):
        time_every_screen(fill_board(500, sparse_board)[1])

    with new_server("wide"):
        time_every_screen(fill_board(120, wide_board)[1])

    with new_server("ring"):
        _, posts = fill_board(120, ring_board)
        assert [tip["projects"] for tip in timed("advice/for_bench")["tips"]] == [100, 100, 100]
        time_every_screen(posts)


if __name__ == "__main__":
    main()
