#!/usr/bin/env python3
"""Starts the built server on data that was saved when an extra space made an operation's name new.

The program at commit cb0de4a wrote old_twins.tar.gz. It has the starter set, and a copy of "Rip a
straight edge" with two spaces. Sam's project Batten needs the copy, and Maya ticked the original.
"""
import sys
from urllib.error import HTTPError

sys.dont_write_bytecode = True
from support.server import ADMIN, call, server_on_old_data, sign_in

ORIGINAL, COPY = "Rip a straight edge", "Rip a  straight edge"


def listed():
    return {operation["wording"]["name"]: operation for operation in call("operations/list")}


def reword(current_name, **changes):
    operation = listed()[current_name]
    change = {"was": operation["wording"], "now": {**operation["wording"], **changes}}
    call("operations/reword", id=operation["id"], change=change)


def check_refused(current_name, name):
    try:
        reword(current_name, name=name)
    except HTTPError as refusal:
        assert b"is already on the list." in refusal.read()
    else:
        raise SystemExit(f"{current_name!r} was renamed to {name!r}")


def lacking_for_batten():
    sign_in("maya@example.com")
    assert original_id in call("bench/tools")
    [card] = call("board/lanes", filter={"search": "Batten"}, pages={})[2]["cards"]
    sign_in(ADMIN)
    return card["lacking"]


with server_on_old_data("old_twins.tar.gz"):
    original_id = listed()[ORIGINAL]["id"]
    assert lacking_for_batten() == [COPY]

    for name, tools in [(ORIGINAL, "Ripsaw"), (COPY, "Bandsaw")]:
        reword(name, usual_tools=tools)
        assert listed()[name]["wording"]["usual_tools"] == tools

    # Each may keep its name, but can't be given the other's.
    check_refused(COPY, ORIGINAL)
    check_refused(ORIGINAL, COPY)

    reword(COPY, name="Rip a long edge")
    assert lacking_for_batten() == ["Rip a long edge"]
    check_refused("Rip a long edge", COPY)
