#!/usr/bin/env python3
"""Plans for a national distributor with the built program, and checks the plan against the request.

An optional argument is the number of parts. Each has ten rows of stock and five of demand.
"""
import datetime
import json
import os
import random
import subprocess
import sys
import time
from collections import Counter
from decimal import Decimal

TODAY = datetime.date(2027, 3, 20)
WINDOW_DAYS = 365
PERCENT = 5


def make_request(part_count):
    rng = random.Random(1)
    branches = [f"branch-{n}" for n in range(200)]
    suppliers = [f"supplier-{n}" for n in range(50)]
    request = {"today": str(TODAY), "branches": branches, "parts": [], "stock": [], "demand": []}
    request["suppliers"] = [
        {"name": name, "allowance_percent": PERCENT, "return_window_days": WINDOW_DAYS}
        for name in suppliers
    ]
    request["purchases"] = [
        {"branch": branch, "supplier": supplier, "amount": rng.randrange(part_count)}
        for branch in branches
        for supplier in suppliers
    ]
    for n in range(part_count):
        part = f"part-{n}"
        request["parts"].append({
            "number": part,
            "supplier": rng.choice(suppliers),
            "unit_cost": rng.randrange(1, 100),
            "pack_size": rng.choice([1, 2, 4, 10]),
        })
        stockists = rng.sample(branches, 8)
        for branch in rng.choices(stockists, k=10):
            received = str(TODAY - datetime.timedelta(days=rng.randrange(500)))
            units = rng.randrange(20)
            request["stock"].append({"branch": branch, "part": part, "units": units, "received": received})
        for branch in stockists[:5]:
            sales, minimum = rng.randrange(15), rng.randrange(5)
            request["demand"].append({"branch": branch, "part": part, "expected_sales": sales, "minimum": minimum})
    return request


def check(request, plan):
    parts = {part["number"]: part for part in request["parts"]}
    spare, in_window, taken, bought, used = Counter(), Counter(), Counter(), Counter(), Counter()
    oldest_returnable = str(TODAY - datetime.timedelta(days=WINDOW_DAYS))
    for row in request["stock"]:
        spare[row["branch"], row["part"]] += row["units"]
        if row["received"] >= oldest_returnable:
            in_window[row["branch"], row["part"]] += row["units"]
    for row in request["demand"]:
        spare[row["branch"], row["part"]] -= row["minimum"] + row["expected_sales"]
    for row in request["purchases"]:
        bought[row["supplier"]] += row["amount"]
        bought[row["supplier"], row["branch"]] += row["amount"]

    for transfer in plan["transfers"]:
        taken[transfer["from"], transfer["part"]] += transfer["units"]
    for returns in plan["return_lists"]:
        supplier = returns["supplier"]
        for line in returns["returns"]:
            part, shelf = parts[line["part"]], (line["branch"], line["part"])
            assert part["supplier"] == supplier and line["units"] % part["pack_size"] == 0, line
            taken[shelf] += line["units"]
            in_window[shelf] -= line["units"]
            used[supplier] += line["units"] * part["unit_cost"]
            used[supplier, line["branch"]] += line["units"] * part["unit_cost"]
        assert 0 < used[supplier] * 100 <= bought[supplier] * PERCENT, supplier

    for shelf, units in spare.items():
        assert taken[shelf] <= max(units, 0) and in_window[shelf] >= 0, shelf
        part = parts[shelf[1]]
        if min(units - taken[shelf], in_window[shelf]) >= part["pack_size"]:
            account = part["supplier"], shelf[0]
            with_one_more = used[account] + part["pack_size"] * part["unit_cost"]
            assert with_one_more * 100 > bought[account] * PERCENT, shelf
    assert plan["transfers"]


request = make_request(int(sys.argv[1]) if len(sys.argv) > 1 else 20_000)
with open("request.json", "w") as file:
    json.dump(request, file)
started = time.monotonic()
output = subprocess.check_output([os.environ["PROGRAM"], "--json", "request.json"])
print(f"planned {len(request['stock']):,} rows of stock in {time.monotonic() - started:.1f} s")
check(request, json.loads(output, parse_float=Decimal))
