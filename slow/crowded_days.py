#!/usr/bin/env python3
"""One provider files far more lines than a request's memory holds, and nobody else may suffer.

It takes several minutes, so the gate doesn't run it. After `stet build`, with an empty database:

    DATABASE_URL=... PROGRAM=$PWD/tmp/main URL=http://127.0.0.1:8080 slow/crowded_days.py
"""
import datetime as dt
import pathlib
import sys

sys.path.insert(0, str(pathlib.Path(__file__).parent.parent / "test"))
from harness import FIRST_DAY, MAX_LINES, START, Provider, call, with_server

DAYS = 80


def line(reference, order_id, day):
    start = FIRST_DAY + dt.timedelta(days=day, hours=9)
    return {"reference": reference, "order_id": order_id, "worker": "X1",
            "starts_at": start.isoformat(),
            "ends_at": (start + dt.timedelta(minutes=15)).isoformat()}


def run():
    acme, bright = Provider("Acme"), Provider("Bright")
    call("PUT", f"/providers/{bright.id}/workers/X1", {"name": "X", "starts_on": START})
    for day in range(DAYS):
        acme.file(FIRST_DAY, [line(f"{day}/{n}", acme.orders[0], day) for n in range(MAX_LINES)])

    bright.file(FIRST_DAY, [line(str(day), bright.orders[0], day) for day in range(DAYS)])
    assert (acme.owed(), bright.owed()) == (0, DAYS * 6)

    # A no-show on their first day has the order paid again from there.
    no_show = {"day": START, "kind": "no_show", "note": "She phoned"}
    alert = call("POST", f"/orders/{acme.orders[0]}/alerts", no_show)["id"]
    call("PUT", f"/alerts/{alert}/outcome", {"state": "upheld", "note": "Called her back"})
    assert (acme.owed(), bright.owed()) == (0, DAYS * 6)

    # A change that reaches all of those lines has to be screened and paid in pieces too.
    resident = call("GET", f"/orders/{acme.orders[0]}")["resident"]["id"]
    call("POST", f"/residents/{resident}/pauses", {"starts_on": START, "reason": "in hospital"})
    last = call("GET", f"/claims?reference={DAYS - 1}/0")["items"][0]
    assert last["verdict"]["reason"] == "paused"

    # So does a void in their first week, since it can change every later week's allowance.
    first = call("GET", "/claims?reference=0/0")["items"][0]
    call("POST", f"/claims/{first['id']}/void", {"reason": "Nobody came"})


with_server(run)
