#!/usr/bin/env python3
"""Runs the built server with 10,000 places on its map. Set PETITIONS to try more by hand."""
import itertools
import sys
from urllib.parse import quote

sys.dont_write_bytecode = True
from harness import PETITIONS, Server, begin, potholes_in, timed

# Every word is in hundreds of names, so that no word by itself finds a town.
SYLLABLES = [[f"{part}{n}" for n in range(22)] for part in ("upper", "ham", "vale")]
TOWNS = [" ".join(words) for words in itertools.product(*SYLLABLES)][:9_991]

# With a town at its foot, this is the longest chain.
REGIONS = [f"region{n}" for n in range(9)]


def enter_map(server, clerk):
    for name, within in zip(REGIONS, [None] + REGIONS):
        server.call(clerk, "PUT", f"/places/{name}", {"name": name, "within": within})
    for n, name in enumerate(TOWNS):
        # Nobody else writes "the", so each town has to be found by its words, which is slower.
        entry = {"name": f"the {name}", "within": REGIONS[-1]}
        server.call(clerk, "PUT", f"/places/t{n}", entry)


def fill_catalog(server, clerk):
    """Every petition but the last is elsewhere, and so is every authority but the last."""
    for town in itertools.islice(itertools.cycle(TOWNS[1:]), PETITIONS - 1):
        server.call(clerk, "POST", "/petitions", potholes_in(town))
    server.call(clerk, "POST", "/petitions", potholes_in(REGIONS[0]))

    others = itertools.cycle(TOWNS[1:])
    for n in range(400):
        places = list(itertools.islice(others, 100)) if n < 399 else REGIONS[:1]
        entry = {"name": "Roads", "contact": "By post", "topics": ["potholes"], "places": places}
        server.call(clerk, "PUT", f"/authorities/a{n}", entry)


def check_interviews(server, ann):
    query = f"/matches?action=potholes&place={quote(TOWNS[0])}"
    matches = timed("search", lambda: server.call(None, "GET", query))["matches"]
    assert [each["place_is"] for each in matches] == ["wider"] + ["elsewhere"] * 9

    path = begin(server, ann, potholes_in(TOWNS[0]))
    advice = timed("a town's advice", lambda: server.call(ann, "GET", f"{path}/advice"))
    assert advice["next"]["petition"] == PETITIONS and len(advice["matches"]) == 50
    aim = {"about": "aim", "petition": PETITIONS, "answer": "different"}
    server.call(ann, "POST", f"{path}/answers", aim)
    advice = timed("its authorities", lambda: server.call(ann, "GET", f"{path}/advice"))
    assert advice["next"]["subject"] == "a399"

    path = begin(server, ann, potholes_in(REGIONS[-1]))
    advice = timed("a region's advice", lambda: server.call(ann, "GET", f"{path}/advice"))
    assert advice["next"]["about"] == "part" and len(advice["next"]["bears_on"]) == 50


def count_places(server):
    count, cursor = 0, ""
    while cursor is not None:
        page = server.call(None, "GET", f"/places?limit=200&from={quote(cursor)}")
        count, cursor = count + len(page["items"]), page["next"]
    return count


def main():
    with Server() as server:
        clerk, ann = server.token("/login", "head"), server.token("/join", "ann")
        timed("entering the map", lambda: enter_map(server, clerk))
        timed(f"entering {PETITIONS} petitions", lambda: fill_catalog(server, clerk))
        check_interviews(server, ann)

        print("with a synonym for every word:")
        for word in itertools.chain(*SYLLABLES):
            server.call(clerk, "PUT", f"/synonyms/{word}", {"phrases": [word, f"old{word}"]})
        check_interviews(server, ann)

        # A change at the top has every other place to check.
        top = f"/places/{REGIONS[0]}"
        timed("renaming the top", lambda: server.call(clerk, "PUT", top, {"name": "UK"}))
        server.call(clerk, "PUT", "/places/europe", {"name": "Europe"})
        server.call(clerk, "PUT", top, {"name": "UK", "within": "europe"}, status=409)
        server.call(clerk, "DELETE", f"/places/{REGIONS[-1]}", status=409)
        server.call(clerk, "DELETE", "/places/europe")

        server.kill()
        timed("starting again", server.start)
        assert count_places(server) == 10_000


if __name__ == "__main__":
    main()
