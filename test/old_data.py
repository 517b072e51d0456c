#!/usr/bin/env python3
"""Starts the built server on the data folders in old_data/, which earlier releases wrote.

before_plural_abbreviations is from the first release, in which "GPs" had the stem "gps". In
with_saved_stems the second, which still saved stems, has saved its synonym list again. Both have:
- petition 1, "Recruit more family doctors", and 2, "Install chargers for EVs" by "MPs"
- the synonym list ["GPs", "family doctors"]
- Leeds City Council, with the topic "taxis" and the place "Leeds"
- Ann's interview on "Hire fewer GPs", in which petition 1 is marked opposite
- her interview on "Install chargers", in which she said no to the topic "EV"

before_names is from the last release in which "WHO" was filler and "A&E" was "E". It has:
- petition 1, "Leave the WHO", 2, "Fund research into ME", 3, "Teach IT skills", 4, "Cut A&E waiting
  times", 5, "Legalise e-scooters", and 6, "Do NOT ban fireworks"
- the synonym list ["A&E", "casualty"]
- Innovate UK, with the topic "R&D"
- Ann's interview on "Help people with ME"

before_map is from the last release without a map. It has:
- petitions 1 to 6, "Fix potholes" in Leeds, York, Cardiff, England, Headingley and Narnia
- Ann's interview on "Fix potholes" in Leeds, with no answers

before_duplicates is from the last release without duplicates. It has:
- petition 1, "Ban fireworks", which is closed, 2, "Outlaw fireworks", and 3, "Stop selling
  fireworks"
- Ann's interview, which ended by joining 1

before_units is from the last release in which "20mph" was one word. It has:
- petition 1, "Set 20 mph limits", 2, "Enforce 30mph zones", 3, "Raise the allowance to £20,000", 4,
  "Cap fees at £9,000", 5, "Protect women's rights", 6, "Stop 5G masts", and 7, "Widen the M20"
- the synonym list ["20mph", "twenty"]
- Ann's interview on "20mph", and hers on "Limit speeds", in which she said no to the topic "20mph"
- petitions 8 to 10, about fireworks, with 8 marked as a duplicate of 9, and 9 of 10
- Bob's two interviews, in which he called 9 opposite. He ended one by joining 8, and a clerk
  declined the other with 10 as `join_instead`
- a map with Wells within Somerset and Welling within London, and petitions 11 to 13, "Save the
  library" in Welling, Somerset and Wells
- Ann's interview on "Save the library" in Wells, in which she said no to Welling
- a member named ann@example.org
"""
import os
import shutil
import sys
import tarfile
from urllib.parse import quote

sys.dont_write_bytecode = True
from harness import Server, begin


def found(server, action):
    matches = server.call(None, "GET", f"/matches?action={quote(action)}")["matches"]
    return [each["petition"]["number"] for each in matches]


def check_catalog(server, ann):
    for action, numbers in [("GP", [1]), ("GPs", [1]), ("EV", [2]), ("EVs", [2])]:
        assert found(server, action) == numbers, action
    lists = server.call(None, "GET", "/synonyms")["items"]
    assert lists == [{"id": "gp", "phrases": ["GPs", "family doctors"]}]

    draft = {"action": "Put a camera in every taxi", "place": "Leeds", "actor": "Government"}
    path = begin(server, ann, draft)
    asked = server.call(ann, "GET", f"{path}/advice")["next"]
    assert (asked["about"], asked["subject"]) == ("authority", "leeds")
    server.call(ann, "DELETE", path)


def check_interviews(server, ann):
    saved = server.call(ann, "GET", "/interviews")["items"]
    paths = {each["proposal"]["action"]: f"/interviews/{each['id']}" for each in saved}
    assert sorted(paths) == ["Hire fewer GPs", "Install chargers"]

    path = paths["Hire fewer GPs"]
    [match] = server.call(ann, "GET", f"{path}/advice")["matches"]
    assert (match["petition"]["number"], match["aim"]) == (1, "opposite")
    assert "GPs" in match["shared"]
    server.call(ann, "POST", f"{path}/outcome", {"type": "join", "petition": 1}, status=409)

    [match] = server.call(ann, "GET", paths["Install chargers"] + "/advice")["matches"]
    assert match["facts"] == [{"about": "topic", "subject": "EV", "answer": "no"}]


def check_names(server, ann):
    for action, numbers in [
        ("Withdraw from the WHO", [1]),
        ("Help people with ME", [2]),
        ("Free IT lessons", [3]),
        ("Tell me who owns it", []),
        ("Do NOT close libraries", []),
        ("Reopen our A&E", [4]),
        ("Reopen our a & e", [4]),
        ("Reopen rural A&Es", [4]),
        ("Ban e-bikes", [5, 6]),
        ("Reopen casualty", [4]),
    ]:
        assert found(server, action) == numbers, action

    [saved] = server.call(ann, "GET", "/interviews")["items"]
    asked = server.call(ann, "GET", f"/interviews/{saved['id']}/advice")["next"]
    assert (asked["about"], asked["petition"]) == ("aim", 2)

    for action, offered in [("Boost R&D", "innovate"), ("Prescribe vitamin D", None)]:
        path = begin(server, ann, {"action": action, "place": "UK", "actor": "Government"})
        assert server.call(ann, "GET", f"{path}/advice")["next"].get("subject") == offered, action
        server.call(ann, "DELETE", path)


def questions_in(server, ann, path):
    """Says "different" or "no" to each question, and returns what they were about."""
    asked = []
    while (step := server.call(ann, "GET", f"{path}/advice")["next"])["type"] == "question":
        field, answer = ("petition", "different") if step["about"] == "aim" else ("subject", "no")
        sent = {"about": step["about"], field: step[field], "answer": answer}
        server.call(ann, "POST", f"{path}/answers", sent)
        asked.append(step[field])
    return asked


def check_map(server, ann):
    [saved] = server.call(ann, "GET", "/interviews")["items"]

    def placed():
        matches = server.call(ann, "GET", f"/interviews/{saved['id']}/advice")["matches"]
        return ", ".join(f"{each['petition']['number']} {each['place_is']}" for each in matches)

    assert server.call(None, "GET", "/places")["items"] == []
    assert placed() == "1 same, 2 unknown, 3 unknown, 4 unknown, 5 unknown, 6 unknown"
    path = begin(server, ann, saved["proposal"])
    asked = questions_in(server, ann, path)
    assert asked == [1, "York", "Cardiff", "England", "Headingley", "Narnia"]
    server.call(ann, "DELETE", path)

    clerk = server.token("/login", "head")
    places = {
        "UK": None, "England": "uk", "Wales": "uk", "Leeds": "england", "York": "england",
        "Carlisle": "england", "Cardiff": "wales", "Headingley": "leeds",
    }
    for name, within in places.items():
        server.call(clerk, "PUT", f"/places/{name.lower()}", {"name": name, "within": within})
    assert placed() == "1 same, 4 wider, 5 narrower, 6 unknown, 2 elsewhere, 3 elsewhere"
    for name in reversed(places):
        server.call(clerk, "DELETE", f"/places/{name.lower()}")


def check_duplicates(server, ann):
    def shown():
        [saved] = server.call(ann, "GET", "/interviews")["items"]
        assert saved["outcome"] == {"type": "join", "petition": 1}
        petition = server.call(None, "GET", "/petitions/1")
        return petition["is_open"], petition["duplicate_of"], saved["join_now"]

    assert shown() == (False, None, None)
    clerk = server.token("/login", "head")
    server.call(clerk, "PATCH", "/petitions/1", {"is_open": False, "duplicate_of": 2})
    assert shown() == (False, 2, 2)
    server.call(clerk, "PATCH", "/petitions/1", {"is_open": False})


def check_opposed(server, _):
    bob = server.token("/login", "bob")
    saved = server.call(bob, "GET", "/interviews")["items"]
    by_ending = {each["outcome"]["type"]: each for each in saved}
    assert by_ending["join"]["join_now"] is None
    assert by_ending["submit"]["outcome"]["declined"]["join_instead"] == 10


def advice_on(server, ann, action):
    saved = server.call(ann, "GET", "/interviews")["items"]
    [draft] = [each for each in saved if each["proposal"]["action"] == action]
    return server.call(ann, "GET", f"/interviews/{draft['id']}/advice")


def check_similar_places(server, ann):
    matches = advice_on(server, ann, "Save the library")["matches"]
    shown = [(each["petition"]["number"], each["place_is"], len(each["facts"])) for each in matches]
    assert shown == [(13, "same", 0), (12, "wider", 0), (11, "elsewhere", 1)]


def check_numbers(server, ann):
    for action, numbers in [
        ("20mph", [1, 2]),
        ("20 MPH", [1, 2]),
        ("20", [1]),
        ("20000", [3]),
        ("£9,000", [4]),
        ("9000", [4]),
        ("womens", [5]),
        ("M20", [7]),
        ("4G", []),
        ("twenty", [1]),
    ]:
        assert found(server, action) == numbers, action

    matches = advice_on(server, ann, "20mph")["matches"]
    assert [each["petition"]["number"] for each in matches] == [1, 2]
    [match] = advice_on(server, ann, "Limit speeds")["matches"]
    assert match["facts"] == [{"about": "topic", "subject": "20mph", "answer": "no"}]


def check_address(server, _):
    head, member = server.token("/login", "head"), server.token("/login", "ann@example.org")
    server.call(member, "GET", "/submissions", status=403)
    for method, status in [("PUT", 200), ("DELETE", 403)]:
        server.call(head, method, "/clerks/ann@example.org", status=204)
        server.call(member, "GET", "/submissions", status=status)


def check_release(name, checks):
    path = os.path.join(os.path.dirname(__file__), "old_data", f"{name}.tar.gz")
    with tarfile.open(path) as archive:
        archive.extractall()

    # The second start reads what the first one left.
    for _ in range(2):
        with Server() as server:
            ann = server.token("/login", "ann")
            for check in checks:
                check(server, ann)

    shutil.rmtree("data")


def main():
    for name in ("before_plural_abbreviations", "with_saved_stems"):
        check_release(name, [check_catalog, check_interviews])
    check_release("before_names", [check_names])
    check_release("before_map", [check_map])
    check_release("before_duplicates", [check_duplicates])
    check_release(
        "before_units", [check_opposed, check_similar_places, check_numbers, check_address]
    )


if __name__ == "__main__":
    main()
