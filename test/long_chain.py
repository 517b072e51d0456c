#!/usr/bin/env python3
"""Runs the built server with every petition marked as a duplicate of the next. Set PETITIONS to
try more by hand."""
import sys

sys.dont_write_bytecode = True
from run import PETITIONS, Server, begin, proposal, prose, timed


def main():
    with Server() as server:
        clerk, ann = server.token("/login", "head"), server.token("/join", "ann")
        for n in range(PETITIONS):
            sizes = () if n < 100 else (60, 12, 600)
            server.call(clerk, "POST", "/petitions", proposal(prose, *sizes))

        # She has as many interviews as she may, and each starts near the head of the chain.
        for n in range(200):
            path = begin(server, ann, proposal(prose))
            server.call(ann, "POST", f"{path}/outcome", {"type": "join", "petition": n + 1})
        for n in range(1, PETITIONS):
            server.call(clerk, "PATCH", f"/petitions/{n}", {"is_open": False, "duplicate_of": n + 1})

        page = timed("one interview", lambda: server.call(ann, "GET", path))
        assert page["join_now"] == PETITIONS
        listed = timed("all of hers", lambda: server.call(ann, "GET", "/interviews?limit=200"))
        assert [each["join_now"] for each in listed["items"]] == [PETITIONS] * 200

        circle = {"is_open": False, "duplicate_of": 1}
        server.call(clerk, "PATCH", f"/petitions/{PETITIONS}", circle, status=409)
        server.call(clerk, "PATCH", f"/petitions/{PETITIONS}", {"is_open": False})
        assert server.call(ann, "GET", path)["join_now"] is None


if __name__ == "__main__":
    main()
