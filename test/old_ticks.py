#!/usr/bin/env python3
"""Starts the built server on data that was saved when "I've built this" made ticks.

The program at commit 12d5870 wrote old_ticks.tar.gz. It has the board of src/scenes/workshop.tests,
on which Maya had said that of Circular saw track.
"""
import sys

sys.dont_write_bytecode = True
from support.server import call, server_on_old_data, sign_in

with server_on_old_data("old_ticks.tar.gz"):
    sign_in("maya@example.com")
    assert len(call("bench/tools")) == 7
    assert call("bench/jigs") == {"built": [], "givers": [], "turned_down": []}

    [frame] = call("board/lanes", filter={"search": "Splined"}, pages={})[1]["cards"]
    guide = call("guide/for_post", id=frame["id"])
    assert [step["title"] for step in guide["steps"]] == ["Crosscut and miter box", "Spline cradle"]
    sources = {need["name"]: need["source"] for need in guide["needs"]}
    assert sources["Rip a straight edge"] == "tools"

    # The old bench takes a jig, and keeps its ticks.
    box = guide["steps"][0]
    call("jigs/mark_built", jig_id=box["id"], seen=box["provided_ids"])
    assert [jig["title"] for jig in call("bench/jigs")["built"]] == [box["title"]]
    assert len(call("bench/tools")) == 7
