"""Draws large boards, and posts them.

Each function that draws one returns the reader's tools, and what each post needs and provides.
Those that only one script uses are in that script.
"""
import random
from concurrent.futures import ThreadPoolExecutor

from .server import call, timed

POSTS = 2000


def tangled_board(rng, operations):
    """It has 500 jigs that are drawn at random, for 120 operations."""
    # No jig provides the last few operations, so that some projects stay out of reach.
    jigs = [
        (rng.sample(operations, rng.randint(1, 3)), rng.sample(operations[:-20], rng.randint(1, 2)))
        for _ in range(500)
    ]
    projects = [(rng.sample(operations, rng.randint(1, 8)), []) for _ in range(POSTS - len(jigs))]
    return operations[:20], jigs + projects


def fewest_limit_board(rng, operations):
    """It's at the limit on finding the fewest jigs, with 30 operations and 60 jigs.

    Those lead from two tools to all but the last operation.
    """
    jigs = []
    for n in range(60):
        level = 2 + n % 27
        needs = rng.sample(operations[:level], min(level, rng.randint(1, 4)))
        jigs.append((needs, sorted({operations[level], rng.choice(operations[:-1])})))
    projects = [(rng.sample(operations, rng.randint(1, 30)), []) for _ in range(POSTS - len(jigs))]
    return operations[:2], jigs + projects


def ring_board(rng, operations):
    """Any one operation leads to all the rest, by jigs that were posted after many wide ones."""
    ring = [([a], [b]) for a, b in zip(operations, operations[1:] + operations[:1])]
    projects = [(rng.sample(operations, rng.randint(1, 8)), []) for _ in range(100)]
    wide = [rng.sample(operations, 30) for _ in range(POSTS - len(ring) - len(projects))]
    return [], [(both, both) for both in wide] + ring + projects


def fill_board(operation_count, draw, writers=8):
    """Returns the member's tools, and each post's details by its id."""
    wordings = [{"name": f"Operation {n}", "category": "other"} for n in range(operation_count)]
    operations = [call("operations/add", wording=wording) for wording in wordings]
    tools, recipes = draw(random.Random(1), operations)
    for operation in tools:
        call("bench/set_tool", operation_id=operation, is_ticked=True)

    posts = [
        {
            "title": f"Post {n}",
            "instructions": "Measure twice. " * 100,
            "needs": needs,
            "provides": provides,
        }
        for n, (needs, provides) in enumerate(recipes)
    ]

    def add(post):
        return call("posts/add", kind="jig" if post["provides"] else "project", details=post)

    with ThreadPoolExecutor(writers) as pool:
        return set(tools), dict(zip(pool.map(add, posts), posts))


def jigs_among(posts):
    return [id for id, post in posts.items() if post["provides"]]


def projects_among(posts):
    return [id for id, post in posts.items() if not post["provides"]]


def needs_of(projects, posts):
    return {need for id in projects for need in posts[id]["needs"]}


def put_on_list(projects):
    for id in projects:
        call("build_list/set_wanted", project_id=id, is_wanted=True)


def turn_down(jigs):
    for id in jigs:
        timed("jigs/set_turned_down", jig_id=id, is_turned_down=True)
