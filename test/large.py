#!/usr/bin/env python3
"""Plans for a national distributor with the built program, and checks the plan against the request.

An optional argument is the number of parts. Each has ten rows of stock and five of demand.
"""
import datetime
import json
import os
import random
import subprocess
import sys
import time
from collections import Counter, defaultdict
from dataclasses import dataclass, field
from decimal import ROUND_DOWN, ROUND_HALF_UP, Decimal

TODAY = datetime.date(2028, 3, 20)  # Most windows hold a year's end and a leap day.
NEXT_PLAN = datetime.date(2028, 4, 20)
CENT = Decimal("0.01")
REASONS = ["lapsing", "waiting", "loose", "expired", "no_credit"]


def make_request(part_count):
    rng = random.Random(1)
    branches = [f"branch-{n}" for n in range(200)]
    suppliers = [f"supplier-{n}" for n in range(50)]
    request = {"today": str(TODAY), "branches": branches, "parts": [], "stock": [], "demand": []}
    request["suppliers"] = [
        {
            "name": name,
            "allowance_percent": rng.choice([2.125, 5, 7.5]),
            "return_window_days": rng.choice([180, 365, 400]),
            "restocking_fee_percent": rng.choice([0, 12.5, 15, 33.3333]),
        }
        for name in suppliers
    ]
    request["purchases"] = [
        {"branch": branch, "supplier": supplier, "amount": rng.randrange(part_count * 100) / 100}
        for branch in branches
        for supplier in rng.choices(suppliers, k=50)  # Some twice, and some not at all.
    ]
    for n in range(part_count):
        part = {
            "number": f"part-{n}",
            "supplier": rng.choice(suppliers),
            "unit_cost": rng.randrange(1, 10_000) / 100 if n % 100 else 0,
            "pack_size": rng.choice([1, 2, 4, 10]),
        }
        if rng.randrange(10) == 0:
            part["return_window_days"] = rng.randrange(500)
        if rng.randrange(10) == 0:
            part["restocking_fee_percent"] = rng.choice([0, 50, 100])
        request["parts"].append(part)
        stockists = rng.sample(branches, 8)
        for branch in rng.choices(stockists, k=10):
            received = str(TODAY - datetime.timedelta(days=rng.randrange(500)))
            row = {"units": rng.randrange(20), "received": received}
            request["stock"].append({"branch": branch, "part": part["number"], **row})
        for branch in stockists[:5]:
            row = {"expected_sales": rng.randrange(15), "minimum": rng.randrange(5)}
            request["demand"].append({"branch": branch, "part": part["number"], **row})
    request["earlier_returns"] = [
        {"branch": branch, "supplier": supplier, "amount": rng.randrange(part_count * 4) / 100}
        for supplier in suppliers[::2]  # The others have their whole allowance.
        for branch in rng.choices(branches, k=50)
    ]
    for row in request["demand"][::4]:
        row["on_order"] = rng.randrange(20)
    for supplier in request["suppliers"][::3]:
        supplier["extra_allowance"] = rng.randrange(part_count * 50) / 100
    return request


@dataclass
class Shelf:
    minimum: int = 0
    wanted: int = 0
    on_order: int = 0
    received: int = 0
    days: list = field(default_factory=list)  # each unit's last day for returning, oldest first

    def covered(self):
        return len(self.days) + self.received + self.on_order

    def spare(self):
        """It's negative if the branch is short. Only stock above the minimum can be spared."""
        return min(self.covered() - self.wanted, max(len(self.days) - self.minimum, 0))

    def expired(self):
        return sum(day < TODAY for day in self.days)


def percent_of(amount, percent, rounding):
    return (Decimal(amount) * percent / 100).quantize(CENT, rounding)


def brings_credit(part):
    return part["unit_cost"] > 0 and part["restocking_fee_percent"] < 100


def add_up(rows):
    """Returns the rows' amounts by supplier, and then by branch."""
    totals = defaultdict(Counter)
    for row in rows:
        totals[row["supplier"]][row["branch"]] += row["amount"]
    return totals


def read_shelves(request, parts):
    """Returns the shelves by part, and then by branch."""
    shelves = {number: defaultdict(Shelf) for number in parts}
    for row in sorted(request["stock"], key=lambda row: row["received"]):
        window = datetime.timedelta(days=parts[row["part"]]["return_window_days"])
        last_day = datetime.date.fromisoformat(row["received"]) + window
        shelves[row["part"]][row["branch"]].days += [last_day] * row["units"]
    for row in request["demand"]:
        shelf = shelves[row["part"]][row["branch"]]
        shelf.minimum, shelf.wanted = row["minimum"], row["minimum"] + row["expected_sales"]
        shelf.on_order = row.get("on_order", 0)
    return shelves


def carry_out_transfers(transfers, shelves):
    for transfer in transfers:
        sender, receiver = (shelves[transfer["part"]][transfer[end]] for end in ("from", "to"))
        assert 0 < transfer["units"] <= min(sender.spare(), -receiver.spare()), transfer
        del sender.days[:transfer["units"]]
        receiver.received += transfer["units"]

    scarce_parts = 0
    for part, by_branch in shelves.items():
        each = by_branch.values()
        if any(shelf.spare() < 0 for shelf in each):
            scarce_parts += 1
            assert all(shelf.spare() <= 0 for shelf in each), part
        stocked = [(shelf, shelf.covered()) for shelf in each]
        if any(units < shelf.minimum for shelf, units in stocked):
            assert all(units <= shelf.minimum for shelf, units in stocked if shelf.received), part
    assert transfers and scarce_parts


def carry_out_return(line, part, shelf):
    assert brings_credit(part), line
    assert 0 < line["units"] == line["packs"] * part["pack_size"] <= shelf.spare(), line
    assert line["cost"] == line["units"] * part["unit_cost"], line
    fee = percent_of(line["cost"], part["restocking_fee_percent"], ROUND_HALF_UP)
    assert (line["fee"], line["credit"]) == (fee, line["cost"] - fee), line
    oldest, size = shelf.expired(), part["pack_size"]
    packed = min(shelf.spare(), len(shelf.days) - oldest) // size * size
    assert line["units"] <= packed, line
    most_urgent = shelf.days[-packed:][:line["units"]]  # Packs are counted from the newest unit.
    assert {str(day) for day in most_urgent[::size]} == {line["return_by"]}, line
    del shelf.days[oldest:oldest + line["units"]]


def check_return_list(returns, supplier, bought, earlier, parts, shelves):
    """`bought` and `earlier` have each branch's totals with the supplier, and `parts` its parts."""
    used = Counter()
    for line in returns["returns"]:
        carry_out_return(line, parts[line["part"]], shelves[line["part"]][line["branch"]])
        used[line["branch"]] += line["cost"]

    percent, extra = supplier["allowance_percent"], supplier.get("extra_allowance", 0)
    allowance = percent_of(sum(bought.values()), percent, ROUND_DOWN) + extra
    all_used = sum(used.values())
    left = allowance - sum(earlier.values())
    assert 0 < returns["used"] == all_used <= left, returns["supplier"]
    assert (returns["allowance"], returns["earlier"]) == (allowance, sum(earlier.values()))
    earned = Counter({name: percent_of(bought[name], percent, ROUND_DOWN) for name in bought})
    assert returns["shares"] == [
        {"branch": name, "earned": earned[name], "earlier": earlier[name], "used": used[name]}
        for name in sorted({*bought, *earlier, *used})
    ], returns["supplier"]

    unspent = earned - earlier  # A Counter's difference stops at zero.
    on_earnings = sum((used & unspent).values())

    for number, part in parts.items():
        if not brings_credit(part):
            continue
        pack_cost = part["pack_size"] * part["unit_cost"]
        for branch, shelf in shelves[number].items():
            if min(shelf.spare(), len(shelf.days) - shelf.expired()) >= part["pack_size"]:
                fits_earnings = used[branch] + pack_cost <= unspent[branch]
                assert not fits_earnings or on_earnings + pack_cost > left, (number, branch)
                assert all_used + pack_cost > left, (number, branch)


def check_credits(branches, plan):
    totals = {name: {"branch": name, "cost": 0, "fee": 0, "credit": 0} for name in sorted(branches)}
    for returns in plan["return_lists"]:
        for line in returns["returns"]:
            for column in "cost", "fee", "credit":
                totals[line["branch"]][column] += line[column]
    assert plan["credits"] == list(totals.values())
    assert all(total["fee"] > 0 for total in plan["credits"])


def leftover_units(part, shelf):
    """Returns the last days of a shelf's leftover units by reason, newest first."""
    newest = shelf.days[::-1][:max(shelf.spare(), 0)]
    if not brings_credit(part):
        return {"no_credit": newest}
    units = defaultdict(list, expired=[day for day in newest if day < TODAY])
    in_window, size = [day for day in newest if day >= TODAY], part["pack_size"]
    for at in range(0, len(in_window), size):
        pack = in_window[at:at + size]
        reason = "loose" if len(pack) < size else "lapsing" if min(pack) < NEXT_PLAN else "waiting"
        units[reason] += pack
    return units


def check_outlook(outlook, suppliers, parts, shelves):
    """The plan has already been carried out on `shelves`."""
    leftovers, shortages = [], []
    totals = {name: {"supplier": name, **dict.fromkeys(REASONS, 0)} for name in sorted(suppliers)}
    for number, part in parts.items():
        for branch, shelf in shelves[number].items():
            place = {"supplier": part["supplier"], "branch": branch, "part": number}
            for reason, days in leftover_units(part, shelf).items():
                cost = len(days) * part["unit_cost"]
                totals[part["supplier"]][reason] += cost
                if days:
                    leftovers.append({**place, "reason": reason, "units": len(days), "cost": cost})
                    if reason in ("lapsing", "waiting"):
                        leftovers[-1]["return_by"] = str(min(days))
            if shelf.spare() < 0:
                below_minimum = max(shelf.minimum - shelf.covered(), 0)
                shortages.append({**place, "units": -shelf.spare(), "below_minimum": below_minimum})

    leftovers.sort(key=lambda line: (
        line["supplier"], REASONS.index(line["reason"]), line.get("return_by", ""),
        line["branch"], line["part"],
    ))
    shortages.sort(key=lambda line: (line["supplier"], line["branch"], line["part"]))
    assert {line["reason"] for line in leftovers} == set(REASONS) and shortages
    assert outlook["next_plan"] == str(NEXT_PLAN)
    assert outlook["leftovers"] == leftovers
    assert outlook["totals"] == list(totals.values())
    assert outlook["shortages"] == shortages


def check(request, plan):
    suppliers = {supplier["name"]: supplier for supplier in request["suppliers"]}
    # A part's own window and fee replace its supplier's.
    parts = {part["number"]: {**suppliers[part["supplier"]], **part} for part in request["parts"]}
    bought, earlier = add_up(request["purchases"]), add_up(request["earlier_returns"])

    shelves = read_shelves(request, parts)
    carry_out_transfers(plan["transfers"], shelves)
    assert [returns["supplier"] for returns in plan["return_lists"]] == sorted(suppliers)
    for returns in plan["return_lists"]:
        name = returns["supplier"]
        its_parts = {number: part for number, part in parts.items() if part["supplier"] == name}
        check_return_list(returns, suppliers[name], bought[name], earlier[name], its_parts, shelves)
    check_credits(request["branches"], plan)
    check_outlook(plan["outlook"], suppliers, parts, shelves)


def run(request):
    text = json.dumps(request)
    started = time.monotonic()
    output = subprocess.check_output([os.environ["PROGRAM"], "--json"], input=text, text=True)
    print(f"planned {len(request['stock']):,} rows of stock in {time.monotonic() - started:.1f} s")
    return json.loads(output, parse_float=Decimal)


def check_grants(request, plan):
    """Grants each supplier's whole lapsing total, where no branch has overdrawn its earnings."""
    grants = {
        total["supplier"]: total["lapsing"]
        for total, returns in zip(plan["outlook"]["totals"], plan["return_lists"])
        if all(share["earlier"] <= share["earned"] for share in returns["shares"])
    }
    suppliers = [dict(supplier) for supplier in request["suppliers"]]
    for supplier in suppliers:
        extra = Decimal(str(supplier.get("extra_allowance", 0))) + grants.get(supplier["name"], 0)
        supplier["extra_allowance"] = float(extra)
    granted = run({**request, "suppliers": suppliers, "next_plan": str(NEXT_PLAN)})
    totals = granted["outlook"]["totals"]
    assert any(grants.values())
    assert all(total["lapsing"] == 0 for total in totals if total["supplier"] in grants)


request = make_request(int(sys.argv[1]) if len(sys.argv) > 1 else 20_000)
plain_plan = run(request)
plan = run({**request, "next_plan": str(NEXT_PLAN)})
check(json.loads(json.dumps(request), parse_float=Decimal), plan)
check_grants(request, plan)
del plan["outlook"]
assert plan == plain_plan
