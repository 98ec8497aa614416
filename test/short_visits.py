#!/usr/bin/env python3
"""Runs the built server on the largest batches, under a contract with a minimum."""
import datetime as dt

from harness import FIRST_DAY, MAX_LINES, Provider, call, contract, months_ago, with_server


def run_month():
    """Setting a minimum prices every claim again, and so does taking it away."""
    acme = Provider("Acme")
    acme.file(months_ago(1), acme.visits(months_ago(1)))
    call("PUT", f"/contracts/{acme.contract}", contract(24, minimum=65))
    assert acme.owed() == MAX_LINES * 30
    call("PUT", f"/contracts/{acme.contract}", contract(24))
    assert acme.owed() == MAX_LINES * 24


def run_full_day():
    """A full day of one-minute lines on one order: 100 workers with 100 each, in runs of ten.

    A run's lines are a minute apart, and the runs an hour.
    """
    dart = Provider("Dart")
    day = FIRST_DAY + dt.timedelta(days=205)
    lines = []
    for number in range(MAX_LINES):
        worker, minute = divmod(number, 100)
        start = day + dt.timedelta(minutes=2 * minute + 59 * (minute // 10))
        lines.append({"reference": str(number), "order_id": dart.orders[0], "worker": f"W{worker}",
                      "starts_at": start.isoformat(),
                      "ends_at": (start + dt.timedelta(minutes=1)).isoformat()})

    # Each run is one visit, and all that's added stays within the week's 420 and the 600 carried.
    call("PUT", f"/contracts/{dart.contract}", contract(24, minimum=240))
    assert minutes_added(dart.file(day, lines)) == MAX_LINES // 10 * 230
    assert dart.owed() == 17 * 24
    call("PUT", f"/contracts/{dart.contract}", contract(24))
    assert dart.owed() == 17 * 24


def minutes_added(receipt):
    return sum(each["minutes"] for line in receipt["lines"]
               for each in line["verdict"]["adjustments"] if each["reason"] == "minimum")


with_server(run_month, run_full_day)
