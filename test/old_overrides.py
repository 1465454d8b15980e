#!/usr/bin/env python3
"""Looks at how a name and a title are drawn that end in U+202E, the right-to-left override.

The program at commit cb0de4a wrote old_overrides.tar.gz. It has the starter set and Maya's ticks.
Ed Moss joined, and so did a stranger with his name and the override, and his address backwards. The
stranger posted Pegboard template, and then Sam posted one with the override in its title.
"""
import sys

sys.dont_write_bytecode = True
from support.browser import new_tab
from support.server import ADMIN, call, join, server_on_old_data, sign_in


def id_of(kind, search):
    lanes = call("board/lanes", filter={"kind": kind, "search": search}, pages={})
    [id] = [card["id"] for lane in lanes for card in lane["cards"]]
    return id


def check_row(name, address):
    lines = tab.as_drawn(".list")
    assert (name.replace(" ", ""), address) in zip(lines, lines[1:]), lines


def check_sentence(selector, sentence):
    lines = tab.as_drawn(selector)
    assert sentence.replace(" ", "") in "".join(lines), lines


with server_on_old_data("old_overrides.tar.gz"):
    join("שרה כהן", "sarah@example.com")
    sign_in(ADMIN)
    with new_tab() as tab:
        tab.visit("/people", "Invite someone")
        check_row("Ed Moss", "ed.moss@example.com")
        check_row("Ed Moss", "moc.elpmaxe@ssom.de")
        check_row("שרה כהן"[::-1], "sarah@example.com")

    sign_in("maya@example.com")
    with new_tab() as tab:
        tab.visit(f"/posts/{id_of('project', 'Bookcase')}", "Pegboard template")
        check_sentence(".steps", "A jig by Ed Moss, which gives you: Drill evenly spaced holes")

        tab.visit(f"/posts/{id_of('jig', 'Pegboard Sam')}", "What it gives you")
        tab.click("button.primary", "I've built this")
        tab.wait_for("Undo")
        check_sentence(".toast", "“Pegboard template” is on your bench.")
