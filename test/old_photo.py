#!/usr/bin/env python3
"""Starts the built server on data that was saved when a photo could be any size.

The program at commit cb0de4a wrote old_photo.tar.gz. Sam posted Pegboard template, and sent it a
black PNG of 22,000 by 22,000 pixels.
"""
import struct
import sys

sys.dont_write_bytecode = True
from support.server import URL, call, client, server_on_old_data, sign_in

with server_on_old_data("old_photo.tar.gz"):
    sign_in("sam@example.com")
    lanes = call("board/lanes", filter={"kind": "jig", "only_mine": True}, pages={})
    [id] = [card["id"] for lane in lanes for card in lane["cards"]]

    # The photo stays, even when its post is changed, deleted and brought back.
    was = call("posts/show", id=id)["details"]
    now = call("posts/update", id=id, change={"was": was, "now": {**was, "title": "Peg strip"}})
    call("posts/delete", id=id, seen=now)
    call("posts/bring_back", id=id)
    with client.open(f"{URL}/photos/{id}") as photo:
        assert struct.unpack(">II", photo.read()[16:24]) == (22_000, 22_000)
