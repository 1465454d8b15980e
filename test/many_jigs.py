#!/usr/bin/env python3
"""Checks and times boards of 2,000 posts for a member who turns down and builds hundreds of jigs."""
import sys

sys.dont_write_bytecode = True
from support.boards import (
    POSTS, fill_board, jigs_among, needs_of, projects_among, put_on_list, ring_board, tangled_board,
    turn_down,
)
from support.checks import check_guide, time_every_screen, within_reach
from support.server import new_server, timed


def gated_board(rng, operations):
    """One jig needs 30 of 200 others, and opens the way to many wide ones."""
    near, far = operations[1:201], operations[201:]
    jigs = [(operations[:1], [it]) for it in near] + [(rng.sample(near, 30), far[:30])]
    for n in range(1600):
        level = 30 + n * (len(far) - 30) // 1600
        jigs.append((rng.sample(far[:level], 30), [far[level]] + rng.sample(far[:level], 29)))
    return operations[:1], jigs + [(rng.sample(operations, 30), []) for _ in range(POSTS - len(jigs))]


def build(jigs, posts):
    for id in jigs:
        timed("jigs/mark_built", jig_id=id, seen=posts[id]["provides"])


def check_list(needs, tools, posts, turned_down):
    allowed = {id: post for id, post in posts.items() if post["provides"] and id not in turned_down}
    guide = timed("build_list/show")["guide"]
    check_guide(guide, needs, tools, allowed, within_reach(tools, allowed.values()))

    def reach_with(ids):
        return within_reach(tools, [*allowed.values(), *(posts[id] for id in ids)])

    with_all = reach_with(turned_down)
    assert guide["steps"] and any(gap["turned_down"] for gap in guide["gaps"])
    for gap in guide["gaps"]:
        named = {link["id"] for link in gap["turned_down"]}
        assert named <= turned_down
        assert (gap["id"] in reach_with(named)) == (gap["id"] in with_all)
        assert not any(gap["id"] in reach_with(named - {spare}) for spare in named)


with new_server("tangled"):
    tools, posts = fill_board(120, tangled_board)
    jigs, projects = jigs_among(posts), projects_among(posts)[:100]
    needs = needs_of(projects, posts)
    put_on_list(projects)
    turn_down(jigs[:400])
    check_list(needs, tools, posts, set(jigs[:400]))
    build(jigs[390:410], posts)
    tools.update(*(posts[id]["provides"] for id in jigs[390:410]))
    check_list(needs, tools, posts, set(jigs[:400]))
    time_every_screen(posts)

with new_server("ring"):
    _, posts = fill_board(120, ring_board)
    put_on_list(projects_among(posts)[:100])
    turn_down(jigs_among(posts)[-500:])
    time_every_screen(posts)

with new_server("gated"):
    _, posts = fill_board(300, gated_board)
    jigs = jigs_among(posts)
    put_on_list(projects_among(posts)[:100])
    turn_down(jigs[:201])
    assert max(len(gap["turned_down"]) for gap in timed("build_list/show")["guide"]["gaps"]) == 31

    build(jigs[-500:], posts)
    mine = timed("bench/jigs")
    assert [jig["id"] for jig in mine["built"]] == jigs[-500:]
    assert [link["id"] for link in mine["turned_down"]] == jigs[:201]
    assert not timed("bench/is_bare")
    timed("jigs/take_off", jig_id=jigs[-1])
    time_every_screen(posts)
