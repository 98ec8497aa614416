#!/usr/bin/env python3
"""Every worker spends 200 whole days on one order, whose claims are all settled at once."""
import datetime as dt

from harness import FIRST_DAY, MAX_LINES, ORDERS, Provider, with_server


def run():
    care = Provider("Care")
    lines = [{"reference": f"{day}/{worker}", "order_id": care.orders[0], "worker": f"W{worker}",
              "starts_at": (FIRST_DAY + dt.timedelta(days=day)).isoformat(),
              "ends_at": (FIRST_DAY + dt.timedelta(days=day + 1)).isoformat()}
             for day in range(200) for worker in range(ORDERS // 5)]
    care.file(FIRST_DAY, lines[MAX_LINES:])
    care.file(FIRST_DAY, lines[:MAX_LINES])
    weeks = (FIRST_DAY.weekday() + 199) // 7 + 1
    assert care.owed() == weeks * 7 * 24


with_server(run)
