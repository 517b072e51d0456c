#!/usr/bin/env python3
"""Starts the built server on data that earlier releases wrote.

old_data.tar.gz is the data folder of the first, in which "GPs" had the stem "gps". In
old_data_2.tar.gz the second, which still saved stems, has saved its synonym list again. Both have:
- petition 1, "Recruit more family doctors", and 2, "Install chargers for EVs" by "MPs"
- the synonym list ["GPs", "family doctors"]
- Leeds City Council, with the topic "taxis" and the place "Leeds"
- Ann's interview on "Hire fewer GPs", in which petition 1 is marked opposite
- her interview on "Install chargers", in which she said no to the topic "EV"
"""
import os
import shutil
import sys
import tarfile

sys.dont_write_bytecode = True
from run import Server, begin


def found(server, action):
    matches = server.call(None, "GET", f"/matches?action={action}")["matches"]
    return [each["petition"]["number"] for each in matches]


def check_catalog(server, ann):
    for action, numbers in [("GP", [1]), ("GPs", [1]), ("EV", [2]), ("EVs", [2])]:
        assert found(server, action) == numbers, action
    lists = server.call(None, "GET", "/synonyms")["items"]
    assert lists == [{"id": "gp", "phrases": ["GPs", "family doctors"]}]

    draft = {"action": "Put a camera in every taxi", "place": "Leeds", "actor": "Government"}
    path = begin(server, ann, draft)
    asked = server.call(ann, "GET", f"{path}/advice")["next"]
    assert (asked["about"], asked["subject"]) == ("authority", "leeds")
    server.call(ann, "DELETE", path)


def check_interviews(server, ann):
    saved = server.call(ann, "GET", "/interviews")["items"]
    paths = {each["proposal"]["action"]: f"/interviews/{each['id']}" for each in saved}
    assert sorted(paths) == ["Hire fewer GPs", "Install chargers"]

    path = paths["Hire fewer GPs"]
    [match] = server.call(ann, "GET", f"{path}/advice")["matches"]
    assert (match["petition"]["number"], match["aim"]) == (1, "opposite")
    assert "GPs" in match["shared"]
    server.call(ann, "POST", f"{path}/outcome", {"type": "join", "petition": 1}, status=409)

    [match] = server.call(ann, "GET", paths["Install chargers"] + "/advice")["matches"]
    assert match["facts"] == [{"about": "topic", "subject": "EV", "answer": "no"}]


def check_release(archive_name):
    with tarfile.open(os.path.join(os.path.dirname(__file__), archive_name)) as archive:
        archive.extractall()

    # The second start reads what the first one left.
    for _ in range(2):
        with Server() as server:
            ann = server.token("/login", "ann")
            check_catalog(server, ann)
            check_interviews(server, ann)

    shutil.rmtree("data")


def main():
    for archive_name in ("old_data.tar.gz", "old_data_2.tar.gz"):
        check_release(archive_name)


if __name__ == "__main__":
    main()
