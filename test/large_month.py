#!/usr/bin/env python3
"""Runs the built server at full size: the largest batches, and the changes that reach most claims.

It files one month, or as many as MONTHS says.
"""
import datetime as dt
import json
import os
import secrets
import subprocess
import time
import urllib.error
import urllib.parse
import urllib.request
from concurrent.futures import ThreadPoolExecutor

MAX_LINES = 10_000
ORDERS = 500
MONTHS = int(os.environ.get("MONTHS", 1))
ADMIN = secrets.token_hex(16)


def call(method, path, body=None, token=ADMIN):
    request = urllib.request.Request(
        os.environ["URL"] + path,
        data=None if body is None else json.dumps(body).encode(),
        headers={"authorization": f"Bearer {token}", "content-type": "application/json"},
        method=method,
    )
    began = time.monotonic()
    with urllib.request.urlopen(request, timeout=900) as reply:
        answer = json.loads(reply.read() or "null")
    if time.monotonic() - began > 0.2:
        print(f"{method} {path}: {time.monotonic() - began:.1f} s", flush=True)
    return answer


def wait_until_ready():
    for _ in range(300):
        try:
            return call("GET", "/providers")
        except OSError:
            time.sleep(0.1)
    raise SystemExit("the server didn't start")


def months_ago(count):
    today = dt.datetime.now(dt.timezone.utc)
    year, month = divmod(today.year * 12 + today.month - 1 - count, 12)
    return dt.datetime(year, month + 1, 1, tzinfo=dt.timezone.utc)


START = months_ago(max(MONTHS + 1, 8)).date().isoformat()


def contract(rate, minimum=0):
    return {"service": "meals", "starts_on": START, "hourly_rate": rate,
            "rounding": "up", "step_minutes": 15, "minimum_minutes": minimum}


class Provider:
    def __init__(self, name):
        self.id = call("POST", "/providers", {"name": name})["id"]
        account = {"name": name, "role": "provider", "provider_id": self.id}
        account_id = call("POST", "/accounts", account)["id"]
        self.token = call("POST", f"/accounts/{account_id}/token")["token"]
        self.contract = call("POST", f"/providers/{self.id}/contracts", contract(24))["id"]
        for worker in range(ORDERS // 5):
            call("PUT", f"/providers/{self.id}/workers/W{worker}", {"name": "W", "starts_on": START})
        self.orders = [self.add_order() for _ in range(ORDERS)]

    def add_order(self):
        resident = call("POST", "/residents", {"name": "Ada", "address": "1 Elm Street"})["id"]
        return call("POST", "/orders", {
            "resident_id": resident, "provider_id": self.id, "service": "meals",
            "starts_on": START, "weekly_minutes": 420, "carry_limit_minutes": 600})["id"]

    def visits(self, month):
        """Twenty days of one 50-minute visit for each order. Each worker has five a day."""
        lines = []
        for number in range(MAX_LINES):
            day, order = divmod(number, ORDERS)
            start = month + dt.timedelta(days=day, hours=8 + order % 5)
            lines.append({
                "reference": f"{month:%Y-%m}/{number}", "order_id": self.orders[order],
                "worker": f"W{order // 5}", "starts_at": start.isoformat(),
                "ends_at": (start + dt.timedelta(minutes=50)).isoformat()})
        return lines

    def file(self, month, lines):
        return call("POST", "/batches", {"month": f"{month:%Y-%m}", "lines": lines}, self.token)

    def owed(self):
        return sum(each["owed"] for each in call("GET", f"/providers/{self.id}/statements")["items"])


def corrected(line, **changes):
    return {**line, "reference": line["reference"] + "+", "replaces": line["reference"], **changes}


def run():
    acme, bright = Provider("Acme"), Provider("Bright")
    for ago in range(MONTHS, 0, -1):
        acme.file(months_ago(ago), acme.visits(months_ago(ago)))
    assert acme.owed() == MONTHS * MAX_LINES * 24

    call("PUT", f"/contracts/{acme.contract}", contract(30))
    assert acme.owed() == MONTHS * MAX_LINES * 30

    # Bright claims all the same workers and hours, while Acme moves every one of its lines onto
    # one worker's whole day, which is the worst case for the overlap check.
    month = months_ago(1)
    piled = [corrected(line, worker="W0", starts_at=(month + dt.timedelta(days=25)).isoformat(),
                       ends_at=(month + dt.timedelta(days=26)).isoformat(), order_id=acme.orders[0])
             for line in acme.visits(month)]
    with ThreadPoolExecutor() as pool:
        for sent in [pool.submit(bright.file, month, bright.visits(month)),
                     pool.submit(acme.file, month, piled)]:
            sent.result()
    assert bright.owed() == MAX_LINES * 24
    assert acme.owed() - (MONTHS - 1) * MAX_LINES * 30 in range(30 * 7, 30 * 17 + 1, 30)

    assert len(call("GET", "/reports/missed-visits")["items"]) == 2 * ORDERS
    call("GET", "/reports/takeovers")

    try:
        acme.file(month, piled + piled[:1])
        raise SystemExit("a batch of too many lines was accepted")
    except urllib.error.HTTPError as refusal:
        assert refusal.code == 400

    # A day is the least that's settled at once, so it can't grow without end. Acme's is now full.
    # It can still be corrected, and Bright can still claim for it.
    extra = {**piled[0], "reference": "extra", "replaces": None, "worker": "W1"}
    try:
        acme.file(month, [extra])
        raise SystemExit("a day took too many lines")
    except urllib.error.HTTPError as refusal:
        assert json.load(refusal)["code"] == "day_is_full"
    acme.file(month, [corrected(piled[0])])
    bright.file(month, [extra])

    # Voiding the line that holds that day passes its pay to the next of the copies.
    owed = acme.owed()
    holder = call("GET", f"/claims?reference={urllib.parse.quote(piled[1]['reference'])}")["items"][0]
    assert holder["verdict"]["amount"] > 0
    call("POST", f"/claims/{holder['id']}/void", {"reason": "Nobody came"})
    assert acme.owed() == owed

    # A no-show reaches all of that day's lines, and dismissing it puts their pay back.
    no_show = {"day": piled[0]["starts_at"][:10], "kind": "no_show", "note": "She phoned"}
    alert = call("POST", f"/orders/{acme.orders[0]}/alerts", no_show)["id"]
    assert acme.owed() == (MONTHS - 1) * MAX_LINES * 30
    call("PUT", f"/alerts/{alert}/outcome", {"state": "dismissed", "note": "She had the day wrong"})
    assert acme.owed() == owed

    roster = f"/providers/{acme.id}/workers/W0"
    call("DELETE", f"{roster}/periods/{START}")
    assert acme.owed() < owed
    call("PUT", roster, {"name": "W", "starts_on": START})
    assert acme.owed() == owed


def run_crowded_order():
    """Every worker spends 200 whole days on one order, whose claims are all settled at once."""
    care = Provider("Care")
    first = dt.datetime.fromisoformat(START).replace(tzinfo=dt.timezone.utc)
    lines = [{"reference": f"{day}/{worker}", "order_id": care.orders[0], "worker": f"W{worker}",
              "starts_at": (first + dt.timedelta(days=day)).isoformat(),
              "ends_at": (first + dt.timedelta(days=day + 1)).isoformat()}
             for day in range(200) for worker in range(ORDERS // 5)]
    care.file(first, lines[MAX_LINES:])
    care.file(first, lines[:MAX_LINES])
    weeks = (first.weekday() + 199) // 7 + 1
    assert care.owed() == weeks * 7 * 24


def with_server(*runs):
    settings = {**os.environ, "ADMIN_TOKEN": ADMIN, "TIME_ZONE": "UTC"}
    with open("server.log", "w") as log:
        server = subprocess.Popen([os.environ["PROGRAM"]], env=settings, stderr=log)
    try:
        wait_until_ready()
        for each in runs:
            each()
    finally:
        server.terminate()
        server.wait()
        with open("server.log") as log:
            print("".join([line for line in log if "audit" not in line][-30:]))


if __name__ == "__main__":
    with_server(run, run_crowded_order)
