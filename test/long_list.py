#!/usr/bin/env python3
"""Checks and times long build lists on deep boards, where a plan has hundreds of jigs."""
import itertools
import sys

sys.dont_write_bytecode = True
from support.boards import POSTS, fill_board, needs_of, projects_among, put_on_list
from support.checks import check_guide, within_reach
from support.server import new_server, timed


def deep_and_wide_board(rng, operations):
    """Each jig needs 30 operations below its level, and provides that level and 29 below it."""
    jigs = []
    for k in range(1800):
        level = 1 + k * 499 // 1800
        below = operations[:level]
        needs, others = rng.sample(below, min(level, 30)), rng.sample(below, min(level, 29))
        jigs.append((needs, [operations[level]] + others))
    return operations[:1], jigs + [([operations[1 + (k + 1) * 498 // 199]], []) for k in range(199)]


def drawn_board(needs, provides, span):
    """It's at the limit on answering in a second. Its jigs name operations up to `span` below."""

    def draw(rng, operations):
        jigs = []
        for k in range(POSTS - 200):
            level = 1 + k * 499 // (POSTS - 200)
            below = operations[max(0, level - span) : level]
            needed, others = (rng.sample(below, min(len(below), n)) for n in (needs, provides - 1))
            jigs.append((needed, [operations[level]] + others))
        rng.shuffle(jigs)
        levels = [499 - k * 498 // 200 for k in reversed(range(200))]
        projects = [[operations[it], rng.choice(operations[:it])] for it in levels]
        return operations[:1], jigs + [(needed, []) for needed in projects]

    return draw


with new_server("deep"):
    tools, posts = fill_board(500, deep_and_wide_board, writers=1)
    projects = projects_among(posts)
    put_on_list(projects)
    shown = timed("build_list/show")
    assert [lane["total"] for lane in timed("board/lanes", filter={}, pages={})] == [0, 199, 0]
    assert [entry["standing"] for entry in shown["entries"]] == ["after_jigs"] * 199
    assert shown["guide"]["gaps"] == []

    needs = needs_of(projects, posts)
    steps = check_guide(shown["guide"], needs, tools, posts, within_reach(tools, posts.values()))

    # The last projects have the longest plans, so it takes few to have as many jigs as the list.
    own_jigs = set()
    while len(own_jigs) < len(steps):
        own_jigs.update(step["id"] for step in timed("guide/for_post", id=projects.pop())["steps"])

for needs, provides, span in itertools.product((5, 30), (2, 30), (40, 500)):
    name = f"jigs that need {needs} and provide {provides}, from a span of {span}"
    with new_server(name):
        print(name)
        _, posts = fill_board(500, drawn_board(needs, provides, span), writers=1)
        projects = projects_among(posts)
        put_on_list(projects)
        assert timed("build_list/show")["guide"]["standing"] == "after_jigs"
        for kind in ("project", "jig"):
            timed("board/lanes", filter={"kind": kind}, pages={})
        timed("guide/for_post", id=projects[-1])
        timed("advice/for_bench")
