#!/usr/bin/env python3
"""Starts the built server on data that was saved when two people could still take one name.

The program at commit 7f6e01f wrote old_shared_names.tar.gz. Its admin listed one operation. Two
members joined as "Maya", and one as "Sam", who posted a project and was disabled. Another "Sam" was
invited.
"""
import sys
from urllib.error import HTTPError

sys.dont_write_bytecode = True
from support.server import call, join, server_on_old_data, sign_in

with server_on_old_data("old_shared_names.tar.gz"):
    call("people/invite", name="Sam", email="other-sam@example.com", role="member")
    people = call("people/list")
    assert [person["name"] for person in people] == ["Admin", "Maya", "Maya", "Sam", "Sam"]
    assert [person["email"] for person in people if person["is_disabled"]] == ["sam@example.com"]
    assert not any(person["are_posts_hidden"] for person in people)

    [glue] = [operation["id"] for operation in call("operations/list")]
    for number in (1, 2):
        sign_in(f"maya{number}@example.com")
        call("bench/set_tool", operation_id=glue, is_ticked=True)
        call("posts/add", kind="project", details={"title": f"Shelf {number}", "needs": [glue]})

    ready = call("board/lanes", filter={}, pages={})[0]["cards"]
    cards = [(card["title"], card["author"]) for card in ready]
    assert cards == [("Shelf 2", "Maya"), ("Shelf 1", "Maya"), ("Glued block", "Sam")]

    try:
        join("Maya", "maya3@example.com")
    except HTTPError as refusal:
        assert b"Someone here already has that name." in refusal.read()
    else:
        raise SystemExit("a third Maya joined")
