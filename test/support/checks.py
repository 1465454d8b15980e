"""Checks the server's answers on a large board against a plain model, and how long they take."""
import random

from .boards import jigs_among, projects_among, put_on_list
from .server import call, timed


def within_reach(tools, posts):
    covered, size = set(tools), 0
    while size < len(covered):
        size = len(covered)
        for post in posts:
            if covered.issuperset(post["needs"]):
                covered.update(post["provides"])
    return covered


def check_guide(guide, needs, tools, posts, reachable):
    """Returns the ids of its jigs."""
    steps = [step["id"] for step in guide["steps"]]
    assert len(set(steps)) == len(steps)
    covered = set(tools)
    for step in steps:
        assert covered.issuperset(posts[step]["needs"])
        covered.update(posts[step]["provides"])
    assert {gap["id"] for gap in guide["gaps"]} == needs - covered == needs - reachable

    for spare in steps:
        others = [posts[step] for step in steps if step != spare]
        assert not within_reach(tools, others).issuperset(needs & reachable)
    return steps


def check_board(tools, posts, is_within_fewest_limit):
    reachable = within_reach(tools, posts.values())
    projects = {id: set(posts[id]["needs"]) for id in projects_among(posts)}
    ready = sum(needs <= tools for needs in projects.values())
    buildable = sum(needs <= reachable for needs in projects.values())
    totals = [ready, buildable - ready, len(projects) - buildable]

    def plan_of(guide, needs):
        assert guide["is_fewest"] or not is_within_fewest_limit
        return check_guide(guide, needs, tools, posts, reachable)

    def own_plan(id):
        return plan_of(timed("guide/for_post", id=id), set(posts[id]["needs"]))

    lanes = timed("board/lanes", filter={"search": "post"}, pages={})
    assert [lane["total"] for lane in lanes] == totals and min(totals) > 0
    assert [tally["projects"] for tally in timed("advice/for_bench")["tallies"]] == totals
    for card in lanes[1]["cards"]:
        assert card["jigs"] == [posts[step]["title"] for step in own_plan(card["id"])]

    for id in list(posts)[::40]:
        assert id not in own_plan(id)

    # The list grows until it has every project, and is looked at on the way.
    needs, own_jigs = set(), set()
    for count, id in enumerate(projects, 1):
        put_on_list([id])
        needs |= projects[id]
        if count <= 100:
            own_jigs.update(own_plan(id))
        if count <= 10 or count in (100, len(projects)):
            steps = plan_of(timed("build_list/show")["guide"], needs)
            assert count > 100 or len(steps) <= len(own_jigs)


def time_every_screen(posts):
    """Goes from an empty bench to a full one, since each screen is slowest for a different one."""
    jig, projects = jigs_among(posts)[0], projects_among(posts)[:10]
    put_on_list(projects)
    for id in call("bench/tools"):
        call("bench/set_tool", operation_id=id, is_ticked=False)

    operations = [operation["id"] for operation in timed("operations/list")]
    random.Random(1).shuffle(operations)
    for count, id in enumerate(operations):
        if count in (0, 1, 2, 5, 20, len(operations) // 2, len(operations) - 1):
            timed("advice/for_bench")
            for kind in ("project", "jig"):
                timed("board/lanes", filter={"kind": kind, "search": "post"}, pages={})
            timed("guide/for_post", id=projects[0])
            timed("jigs/benefits", id=jig)
            timed("build_list/show")
        call("bench/set_tool", operation_id=id, is_ticked=True)
