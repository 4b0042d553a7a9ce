#!/usr/bin/env python3
"""Starts the built server on data that was saved before a name or a source had to show something.
Bo is named U+3164. His core is named a soft hyphen, and has a sample labeled U+0001. It cites Top,
whose accepted source is U+200E, and a marker that's named a soft hyphen too. A revision of that one
to 3,200 BP is waiting, with the source U+200E."""
import shutil
from pathlib import Path

from built_server import accept, review_of, running, signed_in

shutil.copytree(Path(__file__).parent / "saved" / "before_readable", "data")


def add_notes(client, export, row):
    client.call(export, id=row["id"], change={"was": row["details"], "now": row["details"] | {"notes": "Kept"}})


with running("admin"):
    bo, cy = signed_in("bo"), signed_in("cy")
    [core], [top, unnamed] = bo.call("cores/list"), bo.call("markers/list")
    assert (core["owner"], top["dating"]["source"]) == ("\u3164", "\u200e")

    add_notes(bo, "cores/describe", core)
    add_notes(cy, "markers/describe", unnamed)
    lists = {"was": {"lines": "\x01; 60.0"}, "now": {"lines": "\x01; 61\nA; 20"}}
    bo.call("samples/save", core_id=core["id"], change=lists)
    accept(cy, review_of(cy, cy.call("revision_lists/open")[0]["id"]))

    bo.call("account/rename", change={"was": "\u3164", "now": "\u3164"})
    bo.call("account/rename", change={"was": "\u3164", "now": "Bo"})

    # The acceptance in the older data counts as a change.
    suggestion = {"dating": {"age": 1100, "uncertainty": 5, "source": "Olsen 2026"}, "edition": 1}
    revision = bo.call("revisions/propose", marker_id=top["id"], seen=top["dating"], suggestion=suggestion)
    accept(cy, review_of(cy, revision))

with running("admin"):
    page = signed_in("ann").call("cores/one", id=core["id"])
    assert page["core"]["owner"] == "Bo" and page["sources"] == ["Olsen 2026", "\u200e"]
    assert [tie["age"] for tie in page["core"]["ties"]] == [1100, 3200]
    assert [sample["label"] for sample in page["contents"]["samples"]] == ["A", "\x01"]
