#!/usr/bin/env python3
"""Looks at how a name and a title are drawn that end in U+202E, the right-to-left override.

The program at commit cb0de4a wrote old_overrides.tar.gz. It has the starter set and Maya's ticks.
Ed Moss joined, and so did a stranger with his name and the override, and his address backwards. The
stranger posted Pegboard template, and then Sam posted one with the override in its title.
"""
import os
import shutil
import sys

sys.dont_write_bytecode = True
from browser import new_tab
from large_board import call, join, new_server


def id_of(kind, search):
    lanes = call("board/lanes", filter={"kind": kind, "search": search}, pages={})
    [id] = [card["id"] for lane in lanes for card in lane["cards"]]
    return id


def check_drawn(selector, *lines):
    drawn = tab.as_drawn(selector)
    wanted = [line.replace(" ", "") for line in lines]
    assert any(drawn[at : at + len(lines)] == wanted for at in range(len(drawn))), (lines, drawn)


shutil.unpack_archive(os.path.join(os.path.dirname(__file__), "old_overrides.tar.gz"), "old")
with new_server("old"), new_tab() as tab:
    join("שרה כהן", "sarah@example.com")
    tab.sign_in("admin@example.com")
    tab.visit("/people", "Invite someone")
    check_drawn(".list", "Ed Moss", "ed.moss@example.com")
    check_drawn(".list", "Ed Moss", "moc.elpmaxe@ssom.de")
    check_drawn(".list", "שרה כהן"[::-1], "sarah@example.com")

    tab.sign_in("maya@example.com")
    tab.visit(f"/posts/{id_of('project', 'Bookcase')}", "Pegboard template")
    check_drawn(".steps", "A jig by Ed Moss, which gives you: Drill evenly spaced holes")

    tab.visit(f"/posts/{id_of('jig', 'Pegboard Sam')}", "What it gives you")
    tab.click("button.primary", "I've built this")
    tab.wait_for("Undo")
    check_drawn(".toast", "“Pegboard template” is on your bench.")
