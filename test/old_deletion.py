#!/usr/bin/env python3
"""Starts the built server on data that was saved when a deleted post was gone for good.

The program at commit 7a0192b wrote old_deletion.tar.gz. It has the board of
src/scenes/workshop.tests, on which Sam had deleted Pegboard template.
"""
import sys

sys.dont_write_bytecode = True
from support.server import ADMIN, call, server_on_old_data, sign_in

with server_on_old_data("old_deletion.tar.gz"):
    sign_in("sam@example.com")
    assert call("posts/last_deleted") is None

    sign_in("maya@example.com")
    [bookcase] = call("board/lanes", filter={"search": "Bookcase"}, pages={})[1]["cards"]
    assert len(bookcase["jigs"]) == 4

    # A post that the old program saved can be deleted and brought back.
    sign_in(ADMIN)
    post = call("posts/show", id=bookcase["id"])
    call("posts/delete", id=post["id"], seen=post["details"])
    call("posts/bring_back", id=post["id"])
    assert call("posts/show", id=post["id"]) == post
