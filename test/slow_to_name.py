#!/usr/bin/env python3
"""Checks and times boards on which naming all the turned-down jigs would take many seconds."""
import sys

sys.dont_write_bytecode = True
from support.boards import POSTS, fill_board, projects_among, put_on_list, turn_down
from support.checks import within_reach
from support.server import call, new_server, timed


def projects_for(operations):
    return [(operations[n : n + 30], []) for n in range(0, len(operations), 30)]


def one_way_board(rng, operations):
    """Each operation has one jig, which needs 20 earlier ones, so most take hundreds of jigs."""
    jigs = [(rng.sample(operations[:n], min(n, 20)), [operations[n]]) for n in range(1, 901)]
    return operations[:1], jigs + projects_for(rng.sample(operations[1:], 900))


def locked_board(rng, operations):
    """Each wide jig needs one of 200 narrow ones, so the names are few but are hard to find."""
    near, far = operations[1:201], operations[201:]
    projects = projects_for(operations[1:])
    jigs = [(operations[:1], [it]) for it in near] + [(rng.sample(near, 30), far[:30])]
    count = POSTS - len(jigs) - len(projects)
    for n in range(count):
        level = 30 + n * (len(far) - 30) // count
        needs = rng.sample(far[:level], 29) + [rng.choice(near)]
        jigs.append((needs, [far[level]] + rng.sample(far[:level], 29)))
    return operations[:1], jigs + projects


def turn_down_and_list(posts, count):
    """Turns down the first jigs, and lists every project. Returns those jigs and the list's gaps."""
    turned_down = list(posts)[:count]
    turn_down(turned_down)
    put_on_list(projects_among(posts))

    timed("guide/for_post", id=list(posts)[-1])
    timed("advice/for_bench")
    assert [link["id"] for link in timed("bench/jigs")["turned_down"]] == turned_down
    gaps = timed("build_list/show")["guide"]["gaps"]
    assert all(gap["is_skipped"] == (gap["turned_down"] == []) for gap in gaps)
    assert 0 < sum(len(gap["turned_down"]) for gap in gaps) <= 5000
    return turned_down, gaps


with new_server("one_way"):
    tools, posts = fill_board(901, one_way_board)
    turned_down, gaps = turn_down_and_list(posts, 900)
    assert len({gap["id"] for gap in gaps}) == 900
    for gap in gaps:
        named = {link["id"] for link in gap["turned_down"]}
        assert named <= set(turned_down)
        assert gap["is_skipped"] or gap["id"] in within_reach(tools, [posts[id] for id in named])
        for spare in named:
            assert gap["id"] not in within_reach(tools, [posts[id] for id in named - {spare}])

with new_server("locked"):
    _, posts = fill_board(1800, locked_board)
    _, gaps = turn_down_and_list(posts, 201)
    assert [len(gap["turned_down"]) for gap in gaps[:230]] == [1] * 200 + [31] * 30
    assert len(gaps) == 1799 and gaps[-1]["is_skipped"]

    # Deleting the one jig that leads to all the wide ones, and bringing it back, are quick too.
    lock = call("posts/show", id=list(posts)[200])
    timed("posts/delete", id=lock["id"], seen=lock["details"])
    assert not any(gap["is_skipped"] for gap in timed("build_list/show")["guide"]["gaps"])
    assert timed("posts/last_deleted")["id"] == lock["id"]
    timed("posts/bring_back", id=lock["id"])
    assert timed("build_list/show")["guide"]["gaps"] == gaps
