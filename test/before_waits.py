#!/usr/bin/env python3
"""Starts the built server on data that was saved before handovers had a wait and people's names had
to differ. There Cy, a curator, has disabled Ann and handed her core Pond to Bo. Ann still has Lake,
and Bo has taken the name "Cy"."""
import zipfile
from datetime import datetime, timedelta, timezone
from pathlib import Path

from built_server import refused, running, signed_in


def core_id(client, name):
    return next(core["id"] for core in client.call("cores/list") if core["details"]["name"] == name)


def wait_ends(curator):
    return datetime.fromisoformat(curator.call("handover/waits_until", id=core_id(curator, "Lake")))


def check_the_wait(cy, started):
    assert started <= wait_ends(cy) - timedelta(hours=336) <= datetime.now(timezone.utc)
    bo_id = next(it["id"] for it in cy.call("people/list") if it["email"] == "bo@example.com")
    lake = core_id(cy, "Lake")
    with refused("can be handed over after"):
        cy.call("handover/hand_over", id=lake, new_owner_id=bo_id)


def check_an_older_handover_does_not_count(bo):
    bo.call("cores/delete", seen=bo.call("cores/to_edit", id=core_id(bo, "Pond")))


def check_twins(bo, cy):
    for number, twin in enumerate([bo, cy]):
        twin.call("cores/add", details={"name": f"Tarn {number}"})
        twin.call("account/rename", change={"was": "Cy", "now": "Cy"})
        with refused("already has that name"):
            twin.call("account/rename", change={"was": "Cy", "now": "CY"})

    bo.call("account/rename", change={"was": "Cy", "now": "Bo"})
    cy.call("account/rename", change={"was": "Cy", "now": "CY"})


with zipfile.ZipFile(Path(__file__).parent / "saved" / "before_waits.zip") as saved:
    saved.extractall("data")

started = datetime.now(timezone.utc)
with running("admin"):
    bo, cy = signed_in("bo"), signed_in("cy")
    check_the_wait(cy, started)
    check_an_older_handover_does_not_count(bo)
    first_end = wait_ends(cy)

with running("second"):
    assert signed_in("second").call("account/my_name") == "Admin 2"
    bo, cy = signed_in("bo"), signed_in("cy")
    assert wait_ends(cy) == first_end
    check_twins(bo, cy)
