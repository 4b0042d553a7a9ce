#!/usr/bin/env python3
"""Starts the built server, and revises a marker that 50 cores cite, each with 2,000 samples that
shift. Every label is as long as it may be."""
import contextlib
import time

from built_server import accept, dating, refused, review_of, running, signed_in

CORES, SAMPLES = 50, 2000


def label(number):
    """Forty characters, nearly all of which take four bytes."""
    return f"{number:04}".rjust(40, "\U00020000")


@contextlib.contextmanager
def timing(what):
    started = time.monotonic()
    yield
    print(f"{what} took {time.monotonic() - started:.2f} s")


def timed(client, export, **arguments):
    with timing(export):
        return client.call(export, **arguments)


def edit(was, now):
    return {"was": {"lines": was}, "now": {"lines": now}}


def fill(client):
    """Sample n has its middle n cm below Top. Base is 2,000 cm and 20,000 years further down."""
    top = client.call("markers/add", details={"name": "Top"}, dating=dating(1000))
    base = client.call("markers/add", details={"name": "Base"}, dating=dating(21_000))
    picks = [{"marker_id": top, "depth": 90_000}, {"marker_id": base, "depth": 92_000}]
    lines = "\n".join(f"{label(n)}\t{89_999 + n}.75-{90_000 + n}.25" for n in range(SAMPLES, 0, -1))
    for number in range(CORES):
        core = client.call("cores/add", details={"name": f"Core {number}"})
        client.call("cores/set_depths", id=core, change={"was": [], "now": picks})
        saved = client.call("samples/save", core_id=core, change=edit("", lines))["lines"]
    return base, core, saved


def check_the_samples(client, revision):
    """At 23,000 BP for Base, sample n gets n years older."""
    tallies = timed(client, "revisions/one", id=revision)["review"]["samples"]["tallies"]
    assert [(tally["count"], tally["largest"]) for tally in tallies] == [(SAMPLES, SAMPLES)] * CORES

    cores = timed(client, "shifting/samples", revision_id=revision)
    assert [core["core_name"] for core in cores] == [f"Core {number}" for number in range(CORES)]
    expected = [(label(n), 1000 + 10 * n, 1000 + 11 * n) for n in range(1, SAMPLES + 1)]
    for core in cores:
        assert [(it["sample"]["label"], it["before"], it["after"]) for it in core["samples"]] == expected
    assert timed(client, "shifting/samples", revision_id=revision, core_id=cores[7]["core_id"]) == [cores[7]]


def check_one_new_label_stops_a_decision(client, revision, core, saved):
    review = review_of(client, revision)
    relabeled = saved.replace(label(1234), "New")
    client.call("samples/save", core_id=core, change=edit(saved, relabeled))
    with refused("Look again"):
        accept(client, review)
    timed(client, "samples/save", core_id=core, change=edit(relabeled, saved))


with running("admin"):
    admin = signed_in("admin")
    base, core, saved = fill(admin)
    revision = admin.call("revisions/propose", marker_id=base, seen=dating(21_000), suggestion={"dating": dating(23_000)})
    check_the_samples(admin, revision)
    check_one_new_label_stops_a_decision(admin, revision, core, saved)
    review = review_of(admin, revision)
    with timing("revisions/accept"):
        accept(admin, review)
    timed(admin, "cores/delete", seen=timed(admin, "cores/one", id=core)["contents"])

with running("admin"):
    check_the_samples(signed_in("admin"), revision)
