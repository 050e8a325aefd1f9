#!/usr/bin/env python3
"""Runs the built program on a large marketplace, and checks what it saves by other methods.

Usage: large.py [SELLERS], with the program's path in PROGRAM, in an empty folder.
"""
import csv
import math
import os
import random
import re
import subprocess
import sys
from collections import defaultdict
from fractions import Fraction
from xml.etree import ElementTree


def run(rows, folder, *options):
    with open("orders.csv", "w", newline="", encoding="utf-8") as file:
        writer = csv.writer(file)
        writer.writerow(["seller_id", "seller_name", "category", "date", "orders", "returns"])
        writer.writerows(rows)
    command = [os.environ["PROGRAM"], "orders.csv", "--as-of", "2026-12-31", "--out", folder, *options]
    subprocess.run(command, check=True, stdout=subprocess.DEVNULL)
    ElementTree.parse(f"{folder}/overview.svg")
    with open(f"{folder}/sellers.csv", encoding="utf-8-sig") as file:
        return {row["seller_id"]: row for row in csv.DictReader(file)}


def dealt(n, returns, orders):
    """Returns the first count that has any real chance, and the chances from there on."""
    p = returns / orders
    reach = 9 * math.sqrt(n * p * (1 - p)) + 20
    counts = range(max(0, n + returns - orders, int(n * p - reach)), min(n, returns, int(n * p + reach)) + 1)
    ways = lambda n, k: math.lgamma(n + 1) - math.lgamma(k + 1) - math.lgamma(n - k + 1)
    return counts[0], [math.exp(ways(n, k) + ways(orders - n, returns - k) - ways(orders, returns)) for k in counts]


def dealt_given_total(total, earlier, recent):
    """The same for recent returns, among the deals of both periods that give this total."""
    def log_ways(count, n, returns, orders):
        cells = [count, n - count, returns - count, orders - n - returns + count]
        return -sum(math.lgamma(cell + 1) for cell in cells) if min(cells) >= 0 else -math.inf

    logs = [log_ways(k, *recent) + log_ways(total - k, *earlier) for k in range(total + 1)]
    top = max(logs)
    weights = {k: math.exp(log - top) for k, log in enumerate(logs) if log > top - 40}
    whole = sum(weights.values())
    return min(weights), [weight / whole for weight in weights.values()]


def limits(deals):
    """Multiplies the categories' chances out, and walks in from each end."""
    first, chances = 0, [1.0]
    for start, more in deals:
        product = [0.0] * (len(chances) + len(more) - 1)
        for i, a in enumerate(chances):
            for j, b in enumerate(more):
                product[i + j] += a * b
        first, chances = first + start, product

    def rare(tail):
        total = 0.0
        for count, chance in enumerate(tail):
            total += chance
            if total >= 0.001:
                return count

    return first + rare(chances), first + len(chances) - 1 - rare(chances[::-1])


def returns_around(mean, orders, rng):
    return min(orders, max(0, round(rng.gauss(mean, math.sqrt(mean * 0.8)))))


def check_marketplace(size):
    rng = random.Random(1)
    rates = {f"Kategori {i}": rng.uniform(0.02, 0.4) for i in range(40)}
    rows, mixes, totals = [], defaultdict(list), defaultdict(lambda: [0, 0])
    for number in range(size):
        seller, name = f"ID{number}Z", f"Mağaza <{number}> & Ortakları"
        volume, habit = math.exp(rng.uniform(0, 10)), rng.choice([1] * 30 + [0.6, 1.6])
        for category in rng.sample(sorted(rates), rng.randint(1, 4)):
            orders = 1 + int(volume * rng.random())
            returns = returns_around(orders * rates[category] * habit, orders, rng)
            rows.append([seller, name, category, "2026-12-16", orders, returns])
            rows.append([seller, name, category, "2026-12-17", 9, 9])
            mixes[seller].append((category, orders, returns))
            totals[category][0] += orders
            totals[category][1] += returns

    table = run(rows, "report")
    assert len(table) == len(os.listdir("report/private")) == size
    for number, (seller, mix) in enumerate(mixes.items()):
        row = table[seller]
        returns = sum(returns for _, _, returns in mix)
        batches = [(orders, totals[category][1], totals[category][0]) for category, orders, _ in mix]
        assert int(row["returns"]) == returns, row
        assert abs(float(row["expected"]) - sum(n * k / of for n, k, of in batches)) < 0.00501, row
        assert (row["verdict"] == "flagged") == (returns > int(row["upper_limit"])), row
        with open(f"report/private/{seller}.svg", encoding="utf-8") as file:
            svg = file.read()
        assert set(re.findall(r"(?:ID|Mağaza &lt;)(\d+)", svg)) == {str(number)}, seller
        assert ("Flagged for coaching" in svg) == (row["verdict"] == "flagged"), seller
        if number < 100:
            ElementTree.fromstring(svg)
            assert (int(row["lower_limit"]), int(row["upper_limit"])) == limits(dealt(*batch) for batch in batches), row

    # A margin changes upper limits and flags, and nothing else in the table.
    for seller, row in run(rows, "margin", "--margin", "15").items():
        expected = sum(Fraction(n * totals[category][1], totals[category][0]) for category, n, _ in mixes[seller])
        from_others = sum(Fraction(n * (totals[category][1] - k), totals[category][0]) for category, n, k in mixes[seller])
        plain = table[seller]
        limit = max(int(plain["upper_limit"]), math.floor(expected + from_others * 15 / 100))
        is_cleared = plain["verdict"] == "flagged" and int(plain["returns"]) <= limit
        verdict = "within limits" if is_cleared else plain["verdict"]
        assert row == {**plain, "upper_limit": str(limit), "verdict": verdict}, row


def check_trends(size):
    rng = random.Random(2)
    dates = ["2026-10-31", "2026-11-01"]
    rates = {(i, date): (i + 1) / 100 * rng.uniform(0.8, 1.2) for i in range(40) for date in dates}
    rows, mixes, totals = [], defaultdict(dict), defaultdict(lambda: [0, 0])
    for number in range(size):
        seller, volume = f"ID{number}Z", math.exp(rng.uniform(0, 10))
        habits = {date: rng.choice([1] * 6 + [0.6, 1.6]) for date in dates}
        for category in rng.sample(range(40), rng.randint(1, 4)):
            for date in dates:
                orders = 1 + int(volume * rng.random())
                returns = returns_around(orders * rates[category, date] * habits[date], orders, rng)
                rows.append([seller, "", category, date, orders, returns])
                mixes[seller].setdefault(category, []).append((orders, returns))
                totals[category, date][0] += returns
                totals[category, date][1] += orders

    table = run(rows, "trends", "--since", dates[1])
    for number, (seller, mix) in enumerate(mixes.items()):
        row = table[seller]
        returns, low, high = int(row["returns"]), int(row["steady_low"]), int(row["steady_high"])
        assert row["trend"] == ("better" if returns < low else "worse" if returns > high else "no clear change"), row
        with open(f"trends/private/{seller}.svg", encoding="utf-8") as file:
            svg = file.read()
        assert set(re.findall(r"ID(\d+)", svg)) == {str(number)}, seller
        assert f"Your trend: {row['trend']}." in svg and f"{low:,} to {high:,}." in svg, seller
        if number < 100:
            ElementTree.fromstring(svg)
            alone = limits(dealt(now[0], then[1] + now[1], then[0] + now[0]) for then, now in mix.values())
            with_season = limits(
                dealt_given_total(then[1] + now[1], [then[0], *totals[i, dates[0]]], [now[0], *totals[i, dates[1]]])
                for i, (then, now) in mix.items()
            )
            assert (low, high) == (min(alone[0], with_season[0]), max(alone[1], with_season[1])), row


def check_a_trillion_orders():
    table = run([
        ["huge", "", "a", "2026-01-01", 499_999_999_998, 150_000_000_000],
        ["rival", "", "a", "2026-01-01", 250_000_000_000, 74_000_000_000],
        ["spotless", "", "b", "2026-01-01", 250_000_000_000, 0],
        ["tiny", "", "b", "2026-01-01", 1, 0],
        ["single", "", "a", "2026-01-01", 1, 1],
        ["idle", "", "c", "2026-01-01", 0, 0],
    ], "trillion")
    assert [seller for seller, row in table.items() if row["verdict"] == "flagged"] == ["huge"]
    for seller in table:
        ElementTree.parse(f"trillion/private/{seller}.svg")


def check_a_shop_in_many_categories():
    """Each category is a coin toss, so rounding has 5,000 chances to build up."""
    size = 5000
    table = run([
        [seller, "", category, "2026-01-01", 1, returns]
        for category in range(size) for seller, returns in [("a", 1), ("b", 0)]
    ], "many")
    low, ways, tail = 0, 1, 1
    while tail * 1000 < 2 ** size:
        ways = ways * (size - low) // (low + 1)
        low, tail = low + 1, tail + ways
    assert (int(table["a"]["lower_limit"]), int(table["a"]["upper_limit"])) == (low, size - low)

    # So is the period that each return falls in, by either way of dealing.
    table = run([
        [seller, "", category, date, 1, int(seller == returner)]
        for category in range(size) for seller in "ab" for date, returner in [("2026-01-01", "a"), ("2026-02-01", "b")]
    ], "many-trends", "--since", "2026-02-01")
    for seller, trend in [("a", "better"), ("b", "worse")]:
        row = table[seller]
        assert (int(row["steady_low"]), int(row["steady_high"]), row["trend"]) == (low, size - low, trend)


def check_a_margin_over_many_categories():
    """A seller has a third of each. No two have the same size, so the exact sum is a huge fraction."""
    size = 15_000
    table = run([
        row for i in range(size) for row in [
            ["a", "", i, "2026-01-01", 10_000_000 + i, 1],
            ["b", "", i, "2026-01-01", 2 * (10_000_000 + i), 1],
        ]
    ], "many-margin", "--margin", "15")
    assert (table["a"]["upper_limit"], table["b"]["upper_limit"]) == ("10750", "21500")


def check_a_huge_copy():
    """A copy of over 10 MB reaches the disk whole."""
    categories = {f"Kategori {i}" for i in range(40_000)}
    run([["wide", "", category, "2026-01-01", 10, 1] for category in sorted(categories)], "huge")
    assert os.path.getsize("huge/private/wide.svg") > 10_000_000
    assert categories <= {element.text for element in ElementTree.parse("huge/private/wide.svg").iter()}


sellers = int(sys.argv[1]) if len(sys.argv) > 1 else 3000
check_marketplace(sellers)
check_trends(sellers)
check_a_trillion_orders()
check_a_shop_in_many_categories()
check_a_margin_over_many_categories()
check_a_huge_copy()
