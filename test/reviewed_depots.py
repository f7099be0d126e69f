#!/usr/bin/env python3
"""Runs $PROGRAM on the drawn depots in REVIEWS.md, with loose limits.

It has to come within 2% of the kit that a tighter value limit gave there, or beat it.
"""
import csv
import os
import re
import subprocess
import sys


def new_kit(depot, column, cell, max_weight, max_value):
    """Returns its jobs and its value. Each part's `column` is set to `cell(position, row)`."""
    subprocess.run([sys.executable, os.path.join(os.path.dirname(__file__), "make_depot.py"), *depot.split()], check=True)
    rows = [row | {column: cell(at, row)} for at, row in enumerate(csv.DictReader(open("parts.csv")))]
    with open("parts.csv", "w") as file:
        csv.writer(file).writerows([rows[0].keys(), *(row.values() for row in rows)])

    limits = [f"--max-weight={max_weight}", f"--max-value={max_value}"]
    report = subprocess.check_output([os.environ["PROGRAM"], "parts.csv", "jobs.csv", *limits], text=True)
    _, _, jobs, *_, value = re.search(r"New kit.*", report)[0].split()
    return int(jobs), float(value)


max_stocks = [8, 8, 4, 6, 2, "", "", 2]
jobs, value = new_kit("8 52 25 164", "max_stock", lambda at, _: max_stocks[at], 500, 50_000)
assert jobs >= 0.98 * 279, (jobs, value)

jobs, value = new_kit("500 4 25 5", "weight_kg", lambda _, row: max(round(float(row["weight_kg"]), 1), 0.1), 100, 1_000_000)
assert jobs > 59 or (jobs == 59 and value <= 1.02 * 3831.31), (jobs, value)
