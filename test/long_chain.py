#!/usr/bin/env python3
"""Runs the built server with every petition marked as a duplicate of the next. Set PETITIONS and
OPPOSING to try more by hand."""
import os
import sys
from urllib.parse import quote

sys.dont_write_bytecode = True
from harness import PETITIONS, Server, begin, proposal, prose, timed

OPPOSING = int(os.environ.get("OPPOSING", 20))


def all_sent_to(server, citizen):
    """Large interviews take several pages."""
    numbers, cursor = [], ""
    while cursor is not None:
        page = server.call(citizen, "GET", f"/interviews?limit=200&from={quote(cursor)}")
        numbers, cursor = numbers + [each["join_now"] for each in page["items"]], page["next"]
    return numbers


def oppose_the_chain(server, clerk):
    """All that Bob has called opposite is near the head of the chain, and he joined another."""
    bob = server.token("/join", "bob")
    his, other = (server.call(clerk, "POST", "/petitions", proposal(prose))["number"] for _ in "12")
    for _ in range(OPPOSING):
        path = begin(server, bob, proposal(prose))
        for n in range(100):
            aim = {"about": "aim", "petition": n + 1, "answer": "opposite"}
            server.call(bob, "POST", f"{path}/answers", aim)
        server.call(bob, "POST", f"{path}/outcome", {"type": "join", "petition": his})

    for number, expected in [(his, other), (PETITIONS, None)]:
        mark = {"is_open": False, "duplicate_of": other}
        server.call(clerk, "PATCH", f"/petitions/{number}", mark)
        assert timed("all of his", lambda: all_sent_to(server, bob)) == [expected] * OPPOSING


def main():
    with Server() as server:
        clerk, ann = server.token("/login", "head"), server.token("/join", "ann")
        for n in range(PETITIONS):
            sizes = () if n < 100 else (60, 12, 600)
            server.call(clerk, "POST", "/petitions", proposal(prose, *sizes))

        # She has as many interviews as she may, and each starts near the head of the chain.
        for n in range(200):
            path = begin(server, ann, proposal(prose))
            server.call(ann, "POST", f"{path}/outcome", {"type": "join", "petition": n + 1})
        for n in range(1, PETITIONS):
            server.call(clerk, "PATCH", f"/petitions/{n}", {"is_open": False, "duplicate_of": n + 1})

        page = timed("one interview", lambda: server.call(ann, "GET", path))
        assert page["join_now"] == PETITIONS
        listed = timed("all of hers", lambda: server.call(ann, "GET", "/interviews?limit=200"))
        assert [each["join_now"] for each in listed["items"]] == [PETITIONS] * 200

        circle = {"is_open": False, "duplicate_of": 1}
        server.call(clerk, "PATCH", f"/petitions/{PETITIONS}", circle, status=409)
        server.call(clerk, "PATCH", f"/petitions/{PETITIONS}", {"is_open": False})
        assert server.call(ann, "GET", path)["join_now"] is None
        oppose_the_chain(server, clerk)


if __name__ == "__main__":
    main()
