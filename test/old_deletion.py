#!/usr/bin/env python3
"""Starts the built server on data that was saved when a deleted post was gone for good.

The program at commit 7a0192b wrote old_deletion.tar.gz. It has the board of
src/scenes/workshop.tests, on which Sam had deleted Pegboard template.
"""
import os
import shutil
import sys

sys.dont_write_bytecode = True
from support.server import call, new_server

shutil.unpack_archive(os.path.join(os.path.dirname(__file__), "old_deletion.tar.gz"), "old")
with new_server("old"):
    call("account/sign_in", email="sam@example.com", password="a-password")
    assert call("posts/last_deleted") is None

    call("account/sign_in", email="maya@example.com", password="a-password")
    [bookcase] = call("board/lanes", filter={"search": "Bookcase"}, pages={})[1]["cards"]
    assert len(bookcase["jigs"]) == 4

    # A post that the old program saved can be deleted and brought back.
    call("account/sign_in", email="admin@example.com", password="a-password")
    post = call("posts/show", id=bookcase["id"])
    call("posts/delete", id=post["id"], seen=post["details"])
    call("posts/bring_back", id=post["id"])
    assert call("posts/show", id=post["id"]) == post
