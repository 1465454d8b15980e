#!/usr/bin/env python3
"""Checks that with 5,000 hidden jigs, plans still have the fewest jigs and come within a second."""
import sys
from concurrent.futures import ThreadPoolExecutor

sys.dont_write_bytecode = True
from support.boards import fewest_limit_board, fill_board
from support.checks import check_board, time_every_screen
from support.server import ADMIN, call, join, new_server, sign_in, timed


def flood_and_hide(count):
    """A stranger posts jigs that provide every operation, and the admin hides them."""
    join("Stranger", "stranger@example.com")
    operations = [operation["id"] for operation in call("operations/list")]
    jig = {"title": "Post", "instructions": "x" * 10_000, "provides": operations}

    def add(n):
        call("posts/add", kind="jig", details={**jig, "needs": [operations[n % len(operations)]]})

    with ThreadPoolExecutor(8) as pool:
        list(pool.map(add, range(count)))

    sign_in(ADMIN)
    stranger = call("people/list")[-1]["id"]
    call("people/set_disabled", id=stranger, is_disabled=True)
    timed("people/set_posts_hidden", id=stranger, are_hidden=True)


with new_server("flooded"):
    tools, posts = fill_board(30, fewest_limit_board)
    flood_and_hide(5000)
    check_board(tools, posts, is_within_fewest_limit=True)
    time_every_screen(posts)
