#!/usr/bin/env python3
"""Checks on every screen that nothing which members write moves the words that are beside it.

Every name, title and operation here is made of characters that the page itself never uses, so any
other character is the page's own, and has to be drawn just where it's written.
"""
import itertools
import json
import random
import sys
from urllib.error import HTTPError

sys.dont_write_bytecode = True
from support.browser import new_tab
from support.server import ADMIN, call, join, new_server, sign_in

THEIRS = "אבעرسΩλ７٣§"
CONTROLS = "\u061c\u200e\u200f\u202a\u202b\u202c\u202d\u202e\u2066\u2067\u2068\u2069"
BREAKS = " \n\r\x1c\x85\u2028\u2029"

# Some of these try to get out of whatever has been put around them.
ENDINGS = [
    "Ω\u202e", "אב", "７ر٣", "Ω\u2069\u2069\u202e", "Ω\u2067\u2067", "Ω\u2029\u202eΩ", "Ω\x85א",
]


def texts(draw):
    """Makes each one different by its length."""
    for count in itertools.count(1):
        yield "§" * count + draw()


def fill_every_screen(text):
    """Gives one editor something to see in each part of each screen, and returns the ids."""
    join(next(text), "ed@example.com")
    sign_in(ADMIN)
    call("people/set_role", id=call("people/list")[1]["id"], role="editor")
    sign_in("ed@example.com")
    wordings = {
        letter: {"name": next(text), "category": "other", "usual_tools": next(text)}
        for letter in "abcdefghijxy"
    }
    ids = {letter: call("operations/add", wording=it) for letter, it in wordings.items()}

    def post(name, needs, provides=""):
        needs, provides = [ids[it] for it in needs], [ids[it] for it in provides]
        details = {"title": next(text), "needs": needs, "provides": provides}
        ids[name] = call("posts/add", kind="jig" if provides else "project", details=details)
        return call("posts/show", id=ids[name])["details"]

    post("step", "a", "bc")
    post("detour", "fg", "h")
    call("bench/set_tool", operation_id=ids["a"], is_ticked=True)
    built = post("built", "a", "ij")
    call("jigs/mark_built", jig_id=ids["built"], seen=built["provides"])
    for name, needs, provides in [("unwanted", "a", "d"), ("also unwanted", "d", "e")]:
        post(name, needs, provides)
        call("jigs/set_turned_down", jig_id=ids[name], is_turned_down=True)
    for name, needs in [("far", "bcehi"), ("near", "bc"), ("ready", "a"), ("lacking", "f")]:
        post(name, needs)
        call("build_list/set_wanted", project_id=ids[name], is_wanted=True)
    deleted = post("deleted", "x")
    call("posts/delete", id=ids["deleted"], seen=deleted)
    call("operations/remove", id=ids["x"], seen=wordings["x"])
    return ids


def check(tab):
    for line in tab.lines():
        for (first, left), (second, right) in itertools.combinations(line, 2):
            if left >= right and not (first in THEIRS and second in THEIRS):
                moved.add("".join(character for character, _ in line).replace("§", ""))


def look_everywhere(tab, ids, text):
    def visit(path, sign):
        tab.visit(path, sign)
        check(tab)

    def click(selector, label, sign):
        tab.click(selector, label)
        tab.wait_for(sign)
        check(tab)

    visit("/?kind=jig", "Turned down")
    visit("/?only_mine=true", "First build")
    click("button", "Bring back", "can't be brought back")
    visit("/bench", "Worth getting next")
    visit("/list", "What you lack")
    visit("/people", "Invite someone")
    visit(f"/posts/{ids['far']}", "would give you this")
    click("button", "Delete", "Delete it")
    visit(f"/posts/{ids['step']}/edit", "Operations it provides")
    tab.type(".post-form input", "Ω")
    was = call("posts/show", id=ids["step"])["details"]
    call("posts/update", id=ids["step"], change={"was": was, "now": {**was, "title": next(text)}})
    click("button", "Save", "while you were editing")
    click("button", "Cancel", "What it gives you")
    visit(f"/posts/{ids['step']}", "You'd use that for")
    click("button.primary", "I've built this", "is on your bench")
    click("button", "Not this one", "won't use")

    visit("/operations", "Usual tools")
    click("td button[aria-label^=Remove]", "", "It will go from")
    visit("/operations", "Usual tools")
    click("td button[aria-label^=Edit]", "", "Edit an operation")
    tab.type("dialog input", "Ω")
    first = call("operations/list")[0]
    change = {"was": first["wording"], "now": {**first["wording"], "name": next(text)}}
    call("operations/reword", id=first["id"], change=change)
    click("dialog button", "Save", "while you were editing")
    wording = next(it["wording"] for it in call("operations/list") if it["id"] == ids["a"])

    # These two refusals are hard to get from the page, so the server's words are put on it.
    for name, arguments, sign in [
        ("add", {"wording": wording}, "already on the list"),
        ("remove", {"id": ids["a"], "seen": wording}, "can't be removed"),
    ]:
        try:
            call(f"operations/{name}", **arguments)
        except HTTPError as refusal:
            tab.run("text => document.body.textContent = text", json.load(refusal)["message"])
        tab.wait_for(sign)
        check(tab)


rng, moved = random.Random(1), set()
draws = [lambda ending=ending: ending for ending in ENDINGS]
draws += [lambda: "".join(rng.choices(THEIRS * 2 + CONTROLS + BREAKS, k=8))] * 5
for number, draw in enumerate(draws):
    with new_server(f"board {number}"):
        text = texts(draw)
        ids = fill_every_screen(text)
        with new_tab() as tab:
            look_everywhere(tab, ids, text)
    assert not moved, "\n".join(["These are drawn out of order:", *sorted(moved)])
