#!/usr/bin/env python3
"""Fills the built server with boards of 2,000 posts, and checks its answers and how long they take."""
import sys

sys.dont_write_bytecode = True
from support.boards import POSTS, fewest_limit_board, fill_board, ring_board, tangled_board
from support.checks import check_board, time_every_screen
from support.server import new_server, timed


def sparse_board(rng, operations):
    """Most posts are jigs that need one operation, so most operations lead a long way."""
    jigs = [
        (rng.sample(operations, 1), rng.sample(operations, rng.randint(1, 2))) for _ in range(1500)
    ]
    projects = [(rng.sample(operations, rng.randint(1, 8)), []) for _ in range(POSTS - len(jigs))]
    return [], jigs + projects


def wide_board(rng, operations):
    """Each post names as many operations as it may."""
    jigs = [(rng.sample(operations, 30), rng.sample(operations, 30)) for _ in range(POSTS - 100)]
    return [], jigs + [(rng.sample(operations, 30), []) for _ in range(100)]


with new_server("tangled"):
    tools, posts = fill_board(120, tangled_board)
    check_board(tools, posts, is_within_fewest_limit=False)
    time_every_screen(posts)

with new_server("fewest_limit"):
    tools, posts = fill_board(30, fewest_limit_board)
    check_board(tools, posts, is_within_fewest_limit=True)
    time_every_screen(posts)

with new_server("sparse"):
    time_every_screen(fill_board(500, sparse_board)[1])

with new_server("wide"):
    time_every_screen(fill_board(120, wide_board)[1])

with new_server("ring"):
    _, posts = fill_board(120, ring_board)
    assert [tip["projects"] for tip in timed("advice/for_bench")["tips"]] == [100, 100, 100]
    time_every_screen(posts)
