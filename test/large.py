#!/usr/bin/env python3
"""Runs the built program on a large marketplace, and checks what it saves by other methods.

Usage: large.py [SELLERS], with the program's path in PROGRAM, in an empty folder.
"""
import csv
import math
import os
import random
import re
import subprocess
import sys
from collections import defaultdict
from xml.etree import ElementTree


def run(rows, folder):
    with open("orders.csv", "w", newline="", encoding="utf-8") as file:
        writer = csv.writer(file)
        writer.writerow(["seller_id", "seller_name", "category", "date", "orders", "returns"])
        writer.writerows(rows)
    command = [os.environ["PROGRAM"], "orders.csv", "--as-of", "2026-12-31", "--out", folder]
    subprocess.run(command, check=True, stdout=subprocess.DEVNULL)
    ElementTree.parse(f"{folder}/overview.svg")
    with open(f"{folder}/sellers.csv", encoding="utf-8-sig") as file:
        return {row["seller_id"]: row for row in csv.DictReader(file)}


def dealt(n, returns, orders):
    """Returns the first count that has any real chance, and the chances from there on."""
    p = returns / orders
    reach = 9 * math.sqrt(n * p * (1 - p)) + 20
    counts = range(max(0, n + returns - orders, int(n * p - reach)), min(n, returns, int(n * p + reach)) + 1)
    ways = lambda n, k: math.lgamma(n + 1) - math.lgamma(k + 1) - math.lgamma(n - k + 1)
    return counts[0], [math.exp(ways(n, k) + ways(orders - n, returns - k) - ways(orders, returns)) for k in counts]


def limits(batches):
    """Multiplies the categories' chances out, and walks in from each end."""
    first, chances = 0, [1.0]
    for batch in batches:
        start, more = dealt(*batch)
        product = [0.0] * (len(chances) + len(more) - 1)
        for i, a in enumerate(chances):
            for j, b in enumerate(more):
                product[i + j] += a * b
        first, chances = first + start, product

    def rare(tail):
        total = 0.0
        for count, chance in enumerate(tail):
            total += chance
            if total >= 0.001:
                return count

    return first + rare(chances), first + len(chances) - 1 - rare(chances[::-1])


def check_marketplace(size):
    rng = random.Random(1)
    rates = {f"Kategori {i}": rng.uniform(0.02, 0.4) for i in range(40)}
    rows, mixes, totals = [], defaultdict(list), defaultdict(lambda: [0, 0])
    for number in range(size):
        seller, name = f"ID{number}Z", f"Mağaza <{number}> & Ortakları"
        volume, habit = math.exp(rng.uniform(0, 10)), rng.choice([1] * 30 + [0.6, 1.6])
        for category in rng.sample(sorted(rates), rng.randint(1, 4)):
            orders = 1 + int(volume * rng.random())
            mean = orders * rates[category] * habit
            returns = min(orders, max(0, round(rng.gauss(mean, math.sqrt(mean * 0.8)))))
            rows.append([seller, name, category, "2026-12-16", orders, returns])
            rows.append([seller, name, category, "2026-12-17", 9, 9])
            mixes[seller].append((category, orders, returns))
            totals[category][0] += orders
            totals[category][1] += returns

    table = run(rows, "report")
    assert len(table) == len(os.listdir("report/private")) == size
    for number, (seller, mix) in enumerate(mixes.items()):
        row = table[seller]
        returns = sum(returns for _, _, returns in mix)
        batches = [(orders, totals[category][1], totals[category][0]) for category, orders, _ in mix]
        assert int(row["returns"]) == returns, row
        assert abs(float(row["expected"]) - sum(n * k / of for n, k, of in batches)) < 0.00501, row
        assert (row["verdict"] == "flagged") == (returns > int(row["upper_limit"])), row
        with open(f"report/private/{seller}.svg", encoding="utf-8") as file:
            svg = file.read()
        assert set(re.findall(r"(?:ID|Mağaza &lt;)(\d+)", svg)) == {str(number)}, seller
        assert ("Flagged for coaching" in svg) == (row["verdict"] == "flagged"), seller
        if number < 100:
            ElementTree.fromstring(svg)
            assert (int(row["lower_limit"]), int(row["upper_limit"])) == limits(batches), row


def check_a_trillion_orders():
    table = run([
        ["huge", "", "a", "2026-01-01", 499_999_999_998, 150_000_000_000],
        ["rival", "", "a", "2026-01-01", 250_000_000_000, 74_000_000_000],
        ["spotless", "", "b", "2026-01-01", 250_000_000_000, 0],
        ["tiny", "", "b", "2026-01-01", 1, 0],
        ["single", "", "a", "2026-01-01", 1, 1],
        ["idle", "", "c", "2026-01-01", 0, 0],
    ], "trillion")
    assert [seller for seller, row in table.items() if row["verdict"] == "flagged"] == ["huge"]
    for seller in table:
        ElementTree.parse(f"trillion/private/{seller}.svg")


def check_a_shop_in_many_categories():
    """Each category is a coin toss, so rounding has 5,000 chances to build up."""
    size = 5000
    table = run([
        [seller, "", category, "2026-01-01", 1, returns]
        for category in range(size) for seller, returns in [("a", 1), ("b", 0)]
    ], "many")
    low, ways, tail = 0, 1, 1
    while tail * 1000 < 2 ** size:
        ways = ways * (size - low) // (low + 1)
        low, tail = low + 1, tail + ways
    assert (int(table["a"]["lower_limit"]), int(table["a"]["upper_limit"])) == (low, size - low)


def check_a_huge_copy():
    """A copy of over 10 MB reaches the disk whole."""
    categories = {f"Kategori {i}" for i in range(40_000)}
    run([["wide", "", category, "2026-01-01", 10, 1] for category in sorted(categories)], "huge")
    assert os.path.getsize("huge/private/wide.svg") > 10_000_000
    assert categories <= {element.text for element in ElementTree.parse("huge/private/wide.svg").iter()}


check_marketplace(int(sys.argv[1]) if len(sys.argv) > 1 else 3000)
check_a_trillion_orders()
check_a_shop_in_many_categories()
check_a_huge_copy()
