#!/usr/bin/env python3
"""Runs the built server at full size: the largest batches, and the changes that reach most claims.

It files one month, or as many as MONTHS says.
"""
import datetime as dt
import urllib.parse
from concurrent.futures import ThreadPoolExecutor

from harness import (MAX_LINES, MONTHS, ORDERS, START, Provider, call, contract, months_ago,
                     refusal_of, with_server)

LAST_MONTH = months_ago(1)
EARLIER_MONTHS_PAY = (MONTHS - 1) * MAX_LINES * 30


def corrected(line, **changes):
    return {**line, "reference": line["reference"] + "+", "replaces": line["reference"], **changes}


def check_filing(acme):
    for ago in range(MONTHS, 0, -1):
        acme.file(months_ago(ago), acme.visits(months_ago(ago)))
    assert acme.owed() == MONTHS * MAX_LINES * 24


def check_new_rate(acme):
    call("PUT", f"/contracts/{acme.contract}", contract(30))
    assert acme.owed() == MONTHS * MAX_LINES * 30


def piled_on_one_day(acme):
    """Corrects every line to one worker's whole day, the worst case for the overlap check."""
    day = LAST_MONTH + dt.timedelta(days=25)
    return [corrected(line, worker="W0", order_id=acme.orders[0], starts_at=day.isoformat(),
                      ends_at=(day + dt.timedelta(days=1)).isoformat())
            for line in acme.visits(LAST_MONTH)]


def check_batches_at_once(acme, bright, piled):
    """Bright claims all the same workers and hours, while Acme moves its lines onto one day."""
    with ThreadPoolExecutor() as pool:
        for sent in [pool.submit(bright.file, LAST_MONTH, bright.visits(LAST_MONTH)),
                     pool.submit(acme.file, LAST_MONTH, piled)]:
            sent.result()
    assert bright.owed() == MAX_LINES * 24
    assert acme.owed() - EARLIER_MONTHS_PAY in range(30 * 7, 30 * 17 + 1, 30)


def check_reports():
    assert len(call("GET", "/reports/missed-visits")["items"]) == 2 * ORDERS
    call("GET", "/reports/takeovers")


def check_too_many_lines(acme, piled):
    status, _ = refusal_of(acme.file, LAST_MONTH, piled + piled[:1])
    assert status == 400


def check_full_day(acme, bright, piled):
    """Acme's day takes no more lines, but it can be corrected, and Bright can claim for it."""
    extra = {**piled[0], "reference": "extra", "replaces": None, "worker": "W1"}
    _, error = refusal_of(acme.file, LAST_MONTH, [extra])
    assert error["code"] == "day_is_full"
    acme.file(LAST_MONTH, [corrected(piled[0])])
    bright.file(LAST_MONTH, [extra])


def check_void(acme, holder):
    """Voiding the line that holds the full day passes its pay to the next of the copies."""
    owed = acme.owed()
    claim = call("GET", f"/claims?reference={urllib.parse.quote(holder['reference'])}")["items"][0]
    assert claim["verdict"]["amount"] > 0
    call("POST", f"/claims/{claim['id']}/void", {"reason": "Nobody came"})
    assert acme.owed() == owed


def check_no_show(acme, day):
    """A no-show reaches all of the full day's lines, and dismissing it puts their pay back."""
    owed = acme.owed()
    no_show = {"day": day, "kind": "no_show", "note": "She phoned"}
    alert = call("POST", f"/orders/{acme.orders[0]}/alerts", no_show)["id"]
    assert acme.owed() == EARLIER_MONTHS_PAY
    call("PUT", f"/alerts/{alert}/outcome", {"state": "dismissed", "note": "She had the day wrong"})
    assert acme.owed() == owed


def check_roster(acme):
    """Taking the full day's worker off the roster takes her pay, until she's enrolled again."""
    owed = acme.owed()
    roster = f"/providers/{acme.id}/workers/W0"
    call("DELETE", f"{roster}/periods/{START}")
    assert acme.owed() < owed
    call("PUT", roster, {"name": "W", "starts_on": START})
    assert acme.owed() == owed


def run_month():
    """Filing is slow, so each check goes on from the claims that the last one left."""
    acme, bright = Provider("Acme"), Provider("Bright")
    check_filing(acme)
    check_new_rate(acme)

    piled = piled_on_one_day(acme)
    check_batches_at_once(acme, bright, piled)
    check_reports()
    check_too_many_lines(acme, piled)
    check_full_day(acme, bright, piled)

    # That corrected the first of the pile, so the second now holds the day.
    check_void(acme, holder=piled[1])
    check_no_show(acme, day=piled[0]["starts_at"][:10])
    check_roster(acme)


with_server(run_month)
