#!/usr/bin/env python3
"""Starts the built server on data that was saved before cores had a year. It has the group of
src/group.tests, with Z, S, A and C in Lake. Cy has accepted revisions of Base and of Middle, which
is now 3,200 BP, and 1,100 for Top is waiting. before_years.json has that version's replies to Cy."""
import json
import shutil
from pathlib import Path

from built_server import accept, review_of, running, signed_in

SAVED = Path(__file__).parent / "saved"


def has_all_of(old, new):
    """A later version may add fields, and nothing else."""
    if isinstance(old, dict):
        return all(name in new and has_all_of(value, new[name]) for name, value in old.items())
    if isinstance(old, list):
        return len(old) == len(new) and all(map(has_all_of, old, new))
    return old == new


def ages(client):
    return [[tie["age"] for tie in core["ties"]] for core in client.call("cores/list")]


shutil.copytree(SAVED / "before_years", "data")

with running("admin"):
    ann, cy = signed_in("ann"), signed_in("cy")
    for export, arguments, old_reply in json.loads((SAVED / "before_years.json").read_text()):
        assert has_all_of(old_reply, cy.call(export, **arguments)), (export, arguments)
    cores = cy.call("cores/list")
    assert [core["details"].get("year") for core in cores] == [None] * 3

    [waiting] = cy.call("revision_lists/open")
    accept(cy, review_of(cy, waiting["id"]))
    details = cores[0]["details"]
    ann.call("cores/describe", id=cores[0]["id"], change={"was": details, "now": details | {"year": 2024}})

with running("admin"):
    assert ages(signed_in("cy")) == [[-74, 1100, 3200, 9000], [3200, 5000], [1100, 9000]]
