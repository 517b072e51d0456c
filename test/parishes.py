#!/usr/bin/env python3
"""Runs the built server with 10,000 towns, whose synonyms all begin with the same word."""
import sys
import time

sys.dont_write_bytecode = True
from harness import Server, begin, potholes_in, timed


def enter_towns(server, clerk):
    server.call(clerk, "PUT", "/places/uk", {"name": "UK"})
    for n in range(10_000):
        town, parish = f"Town{n}", f"Parish of Town{n}"
        server.call(clerk, "PUT", f"/places/t{n}", {"name": town, "within": "uk"})
        server.call(clerk, "PUT", f"/synonyms/t{n}", {"phrases": [town, parish]})
        server.call(clerk, "POST", "/petitions", potholes_in(parish))


def check_matches(server, token, path, field):
    began = time.monotonic()
    matches = timed(path, lambda: server.call(token, "GET", path))[field]
    assert time.monotonic() - began < 2, "it took over two seconds"

    shown = [(each["petition"]["number"], each["place_is"]) for each in matches[:10]]
    assert shown == [(2, "same")] + [(n, "elsewhere") for n in [1, *range(3, 11)]]


def main():
    with Server() as server:
        clerk, ann = server.token("/login", "head"), server.token("/join", "ann")
        timed("entering the towns", lambda: enter_towns(server, clerk))
        check_matches(server, None, "/matches?action=potholes&place=Town1", "matches")

        path = begin(server, ann, potholes_in("Town1"))
        check_matches(server, ann, f"{path}/advice", "matches")
        server.call(ann, "POST", f"{path}/outcome", {"type": "submit"})
        check_matches(server, clerk, path.replace("interviews", "submissions"), "comparison")


if __name__ == "__main__":
    main()
