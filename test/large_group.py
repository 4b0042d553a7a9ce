#!/usr/bin/env python3
"""Starts the built server, fills it with more than a large group would have, and accepts a revision
of a marker that every core cites. Accepting sends back the whole review, so it's the largest call.
Each settled revision keeps its review, so the lists are then read with a long record of those."""
import json
import time

from built_server import accept, as_sent, dating, review_of, running, signed_in

MARKERS, CORES, MARKERS_PER_CORE = 200, 1000, 20
SETTLED = 150


def longest_name(number):
    """A hundred characters, nearly all of which take four bytes."""
    return f"{number:04} ".ljust(100, "\U00020000")


def fill(client):
    """Returns the id of the marker that every core cites."""
    client.call("account/rename", change={"was": "Admin", "now": longest_name(0)})
    markers = [
        client.call("markers/add", details={"name": longest_name(i)}, dating=dating(1000 * i))
        for i in range(MARKERS)
    ]
    shared = MARKERS // 2
    for number in range(CORES):
        core = client.call("cores/add", details={"name": longest_name(number)})
        first = shared - number % MARKERS_PER_CORE
        cited = range(first, first + MARKERS_PER_CORE)
        picks = [{"marker_id": markers[i], "depth": 10 * i} for i in cited]
        client.call("cores/set_depths", id=core, change={"was": [], "now": picks})
    return markers[shared]


def revise(client, marker):
    suggestion = {"dating": dating(100_250)}
    revision = client.call("revisions/propose", marker_id=marker, seen=dating(100_000), suggestion=suggestion)
    review = review_of(client, revision)
    assert len(review["standing"]["citations"]) == CORES

    started = time.monotonic()
    accept(client, review)
    print(f"Accepted a review of {len(as_sent(review)):,} bytes in {time.monotonic() - started:.2f} s")

    cores = client.call("cores/list")
    ties = [tie for core in cores for tie in core["ties"]]
    assert [tie["age"] for tie in ties if tie["marker_id"] == marker] == [100_250] * CORES

    shown = [citation["core_id"] for citation in review["standing"]["citations"]]
    assert shown == [core["id"] for core in cores]
    for core in cores:
        newest, *earlier = client.call("history/of_core", core_id=core["id"])
        assert len(earlier) == 2 and revision in json.dumps(newest["event"])


def give_each_core_a_year(client):
    cores = client.call("cores/list")
    started = time.monotonic()
    for core in cores:
        change = {"was": core["details"], "now": core["details"] | {"year": 2024}}
        client.call("cores/describe", id=core["id"], change=change)
    print(f"Gave {CORES:,} cores a year in {time.monotonic() - started:.2f} s")

    surface = {"name": "Surface", "depth": 0, "age": -74, "uncertainty": 0}
    assert [core["ties"] for core in client.call("cores/list")] == [[surface] + core["ties"] for core in cores]


def read_a_long_record(client, marker):
    for _ in range(SETTLED - 1):
        suggestion = {"dating": dating(100_300)}
        revision = client.call("revisions/propose", marker_id=marker, seen=dating(100_250), suggestion=suggestion)
        client.call("revisions/withdraw", id=revision)

    assert len(client.call("revision_lists/settled")) == SETTLED
    assert len(client.call("revision_lists/of_marker", marker_id=marker)) == SETTLED
    assert len(client.call("revision_lists/lately_accepted")) == 1


with running("admin"):
    admin = signed_in("admin")
    marker = fill(admin)
    revise(admin, marker)
    give_each_core_a_year(admin)
    read_a_long_record(admin, marker)
