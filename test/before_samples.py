#!/usr/bin/env python3
"""Starts the built server on data that was saved before cores had samples. It has the group of
src/group.tests, without Tarn. Cy has accepted 9,000 BP for Base, and 3,200 for Middle is waiting."""
import shutil
from pathlib import Path

from built_server import accept, review_of, running, signed_in


def ages(core):
    return [tie["age"] for tie in core["ties"]]


def events(client, core):
    entries = client.call("history/of_core", core_id=core["id"])
    return [event if isinstance(event, str) else next(iter(event)) for event in (it["event"] for it in entries)]


def check_the_cores(client):
    lake, pond = client.call("cores/list")
    assert (ages(lake), ages(pond)) == ([1000, 3000, 9000], [3000, 5000])
    assert events(client, lake) == ["shifted", "depths_changed", "added"]
    assert events(client, pond) == ["depths_changed", "added"]
    for core in (lake, pond):
        assert client.call("cores/one", id=core["id"])["contents"]["samples"] == []


shutil.copytree(Path(__file__).parent / "saved" / "before_samples", "data")

with running("admin"):
    ann, cy = signed_in("ann"), signed_in("cy")
    check_the_cores(cy)
    [waiting], [settled] = cy.call("revision_lists/open"), cy.call("revision_lists/settled")
    lake = cy.call("cores/list")[0]
    ann.call("samples/save", core_id=lake["id"], change={"was": {"lines": ""}, "now": {"lines": "E; 210"}})
    accept(cy, review_of(cy, waiting["id"]))

with running("admin"):
    cy = signed_in("cy")
    assert ages(cy.call("cores/list")[0]) == [1000, 3200, 9000]
    assert review_of(cy, waiting["id"])["samples"]["tallies"] == [{"core_id": lake["id"], "count": 1, "largest": 100}]

    # E lies above Base, but wasn't there when Base was revised.
    assert review_of(cy, settled["id"]).get("samples") is None
    assert cy.call("shifting/samples", revision_id=settled["id"]) == []
