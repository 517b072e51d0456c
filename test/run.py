#!/usr/bin/env python3
"""Sends the built server the largest inputs that its limits allow."""
import sys

sys.dont_write_bytecode = True
from harness import PETITIONS, WORDS, Server, begin, proposal, prose, timed


def commonest(size):
    """The costliest text of this size, since each of its words is in many petitions."""
    return " ".join(WORDS[:size])[:size]


def fill_catalog(server, clerk):
    for n in range(PETITIONS):
        sizes = () if n < 100 else (60, 12, 600)
        server.call(clerk, "POST", "/petitions", proposal(prose, *sizes))
    for n in range(200):
        phrases = [WORDS[n]] + [prose(120 if i % 10 == 0 else 12) for i in range(49)]
        server.call(clerk, "PUT", f"/synonyms/s{n}", {"phrases": phrases})
    for n in range(400):
        lists = {part: [prose(12) for _ in range(100)] for part in ("topics", "places")}
        entry = {"name": prose(120), "contact": prose(300), **lists}
        server.call(clerk, "PUT", f"/authorities/a{n}", entry)


def publish_odd_drafts(server, ann, clerk):
    """The proof that a draft can always be published doesn't know the store's own limits."""
    for text in [
        lambda size: "𐐨" * size,  # Every character takes twelve bytes as it's sent.
        lambda size: "𝐀" * size,
        lambda size: "ﷺ" * size,  # This one grows the most as it's folded.
        lambda size: " ".join(chr(0x4E00 + n) for n in range(size))[:size],  # the most words
        lambda size: ("𝐀&" * size)[:size],  # the most letters that are joined into one word
    ]:
        draft = proposal(text)
        path = begin(server, ann, draft)
        server.call(ann, "POST", f"{path}/outcome", {"type": "submit"})
        decision = path.replace("interviews", "submissions") + "/decision"
        decided = server.call(clerk, "POST", decision, {"type": "publish"})

        # It's found by its details alone.
        similar = begin(server, ann, dict(draft, action="Unrelated"))
        best = server.call(ann, "GET", f"{similar}/advice")["matches"][0]["petition"]
        assert (best["number"], best["proposal"]) == (decided["outcome"]["published_as"], draft)


def ask_about_forty(server, ann, clerk):
    """The costliest question: forty further matches are left, each with an action of its own."""
    draft = proposal(commonest)
    for _ in range(50):
        similar = dict(proposal(prose), details=draft["details"])
        server.call(clerk, "POST", "/petitions", similar)

    # Her action is in their details, and few of their words are in hers.
    path = begin(server, ann, dict(draft, details=""))
    matches = server.call(ann, "GET", f"{path}/advice")["matches"]
    numbers = [each["petition"]["number"] for each in matches]
    assert len(numbers) == 50
    for number in numbers[:10] + list(range(1, 90)):
        aim = {"about": "aim", "petition": number, "answer": "different"}
        server.call(ann, "POST", f"{path}/answers", aim)
    for _ in range(99):
        fact = {"about": "place", "subject": prose(300), "answer": "no"}
        server.call(ann, "POST", f"{path}/answers", fact)

    advice = timed("forty further matches", lambda: server.call(ann, "GET", f"{path}/advice"))
    assert set(advice["next"]["bears_on"]) <= set(numbers[10:])


def put_on_map(server, ann, clerk):
    """The costliest map: her place and nearly all of the petitions' are on it, far apart."""
    places = {"Hull": "Hull"}
    for n in range(PETITIONS):
        place = server.call(None, "GET", f"/petitions/{n + 1}")["proposal"]["place"]
        # In another order, it has to be found by its words, which is slower.
        places[frozenset(place.split())] = " ".join(reversed(place.split()))
    for n, name in enumerate(list(places.values())[:10_000]):
        server.call(clerk, "PUT", f"/places/p{n}", {"name": name})

    query = "/matches?place=Hull&action=" + commonest(300).replace(" ", "+")
    timed("search on the map", lambda: server.call(None, "GET", query))
    path = begin(server, ann, dict(proposal(commonest), place="Hull"))
    advice = timed("advice on the map", lambda: server.call(ann, "GET", f"{path}/advice"))
    for each in advice["matches"]:
        aim = {"about": "aim", "petition": each["petition"]["number"], "answer": "different"}
        server.call(ann, "POST", f"{path}/answers", aim)
    advice = timed("authorities on the map", lambda: server.call(ann, "GET", f"{path}/advice"))
    assert advice["next"].get("about") in (None, "authority")


def main():
    with Server() as server:
        clerk, ann = server.token("/login", "head"), server.token("/join", "ann")
        timed(f"entering {PETITIONS} petitions", lambda: fill_catalog(server, clerk))

        known = server.call(None, "GET", f"/petitions/{PETITIONS}")["proposal"]
        usual = begin(server, ann, known)
        advice = timed("usual advice", lambda: server.call(ann, "GET", f"{usual}/advice"))
        assert advice["matches"][0]["petition"]["number"] == PETITIONS

        query = "/matches?action=" + commonest(300).replace(" ", "+")
        assert len(timed("largest search", lambda: server.call(None, "GET", query))["matches"]) == 10

        path = begin(server, ann, proposal(commonest))
        timed("largest draft's advice", lambda: server.call(ann, "GET", f"{path}/advice"))
        for n in range(100):
            aim = {"about": "aim", "petition": n + 1, "answer": "opposite", "note": "🎆" * 500}
            fact = {"about": "topic", "subject": prose(300), "answer": "no"}
            for answer in (aim, fact):
                server.call(ann, "POST", f"{path}/answers", answer)
        timed("with every answer", lambda: server.call(ann, "GET", f"{path}/advice"))

        # Each part of this is one word, whose endings come off one at a time.
        endings = begin(server, ann, proposal(lambda size: "ing" * (size // 3)))
        timed("longest words' advice", lambda: server.call(ann, "GET", f"{endings}/advice"))

        server.call(ann, "POST", f"{path}/outcome", {"type": "submit", "reason": "🎆" * 500})
        submission = path.replace("interviews", "submissions")
        review = timed("its review", lambda: server.call(clerk, "GET", submission))
        assert sum(each["aim"] == "opposite" for each in review["comparison"]) == 100

        server.kill()
        timed("starting again", server.start)
        assert server.call(clerk, "GET", submission) == review
        decided = server.call(clerk, "POST", f"{submission}/decision", {"type": "publish"})
        assert decided["outcome"]["published_as"] == PETITIONS + 1
        publish_odd_drafts(server, ann, clerk)
        put_on_map(server, ann, clerk)
        ask_about_forty(server, ann, clerk)
        for listing in ("petitions", "synonyms", "authorities", "interviews"):
            assert server.call(ann, "GET", f"/{listing}?limit=200")["items"]

        server.process.terminate()
        assert server.process.wait(20) == 0, "the server didn't stop cleanly"


if __name__ == "__main__":
    main()
