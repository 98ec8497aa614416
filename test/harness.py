"""Starts the built server and calls it, for the scripts here and in slow/. It isn't a test."""
import datetime as dt
import json
import os
import secrets
import subprocess
import time
import urllib.error
import urllib.request

MAX_LINES = 10_000
ORDERS = 500
MONTHS = int(os.environ.get("MONTHS", 1))
ADMIN = secrets.token_hex(16)


def call(method, path, body=None, token=ADMIN):
    request = urllib.request.Request(
        os.environ["URL"] + path,
        data=None if body is None else json.dumps(body).encode(),
        headers={"authorization": f"Bearer {token}", "content-type": "application/json"},
        method=method,
    )
    began = time.monotonic()
    with urllib.request.urlopen(request, timeout=900) as reply:
        answer = json.loads(reply.read() or "null")
    if time.monotonic() - began > 0.2:
        print(f"{method} {path}: {time.monotonic() - began:.1f} s", flush=True)
    return answer


def refusal_of(send, *arguments):
    """Returns the status and the body of a request that has to be refused."""
    try:
        send(*arguments)
    except urllib.error.HTTPError as refusal:
        return refusal.code, json.load(refusal)
    raise AssertionError("the request was accepted")


def wait_until_ready():
    for _ in range(300):
        try:
            return call("GET", "/providers")
        except OSError:
            time.sleep(0.1)
    raise SystemExit("the server didn't start")


def months_ago(count):
    today = dt.datetime.now(dt.timezone.utc)
    year, month = divmod(today.year * 12 + today.month - 1 - count, 12)
    return dt.datetime(year, month + 1, 1, tzinfo=dt.timezone.utc)


# Every contract, roster and order begins on this day.
FIRST_DAY = months_ago(max(MONTHS + 1, 8))
START = FIRST_DAY.date().isoformat()


def contract(rate, minimum=0):
    return {"service": "meals", "starts_on": START, "hourly_rate": rate,
            "rounding": "up", "step_minutes": 15, "minimum_minutes": minimum}


class Provider:
    def __init__(self, name):
        self.id = call("POST", "/providers", {"name": name})["id"]
        account = {"name": name, "role": "provider", "provider_id": self.id}
        account_id = call("POST", "/accounts", account)["id"]
        self.token = call("POST", f"/accounts/{account_id}/token")["token"]
        self.contract = call("POST", f"/providers/{self.id}/contracts", contract(24))["id"]
        for worker in range(ORDERS // 5):
            call("PUT", f"/providers/{self.id}/workers/W{worker}", {"name": "W", "starts_on": START})
        self.orders = [self.add_order() for _ in range(ORDERS)]

    def add_order(self):
        resident = call("POST", "/residents", {"name": "Ada", "address": "1 Elm Street"})["id"]
        return call("POST", "/orders", {
            "resident_id": resident, "provider_id": self.id, "service": "meals",
            "starts_on": START, "weekly_minutes": 420, "carry_limit_minutes": 600})["id"]

    def visits(self, month):
        """Twenty days of one 50-minute visit for each order. Each worker has five a day."""
        lines = []
        for number in range(MAX_LINES):
            day, order = divmod(number, ORDERS)
            start = month + dt.timedelta(days=day, hours=8 + order % 5)
            lines.append({
                "reference": f"{month:%Y-%m}/{number}", "order_id": self.orders[order],
                "worker": f"W{order // 5}", "starts_at": start.isoformat(),
                "ends_at": (start + dt.timedelta(minutes=50)).isoformat()})
        return lines

    def file(self, month, lines):
        return call("POST", "/batches", {"month": f"{month:%Y-%m}", "lines": lines}, self.token)

    def owed(self):
        return sum(each["owed"] for each in call("GET", f"/providers/{self.id}/statements")["items"])


def with_server(*runs):
    settings = {**os.environ, "ADMIN_TOKEN": ADMIN, "TIME_ZONE": "UTC"}
    with open("server.log", "w") as log:
        server = subprocess.Popen([os.environ["PROGRAM"]], env=settings, stderr=log)
    try:
        wait_until_ready()
        for each in runs:
            each()
    finally:
        server.terminate()
        server.wait()
        with open("server.log") as log:
            print("".join([line for line in log if "audit" not in line][-30:]))
