#!/usr/bin/env python3
"""Runs $PROGRAM on ten years of jobs, and works its report out again from the CSV files alone.

Then it does the same for an overloaded van and a budget, which may take three times as long, and
for both runs again with a max_stock for half of the parts.
"""
import csv
import datetime
import os
import resource
import subprocess
from collections import Counter
from decimal import Decimal

from helpers import make_depot, saved_kit, write

MAX_WEIGHT, MAX_VALUE, MAX_SPEND = 2000, 60000, 15000

make_depot(parts=5000, weeks=520, jobs_a_week=40, seed=1)


def run(*options, stderr=None):
    """Returns the report's sections, as rows of words, and the processor time that it took."""
    limits = ["--max-weight", str(MAX_WEIGHT), "--max-value", str(MAX_VALUE)]
    start = resource.getrusage(resource.RUSAGE_CHILDREN).ru_utime
    report = subprocess.check_output([os.environ["PROGRAM"], "parts.csv", "jobs.csv", *limits, *options], text=True, stderr=stderr)
    seconds = resource.getrusage(resource.RUSAGE_CHILDREN).ru_utime - start
    return [[line.split() for line in section.splitlines()] for section in report.split("\n\n")], seconds


(stock, dropped, totals, won, lost), plain_seconds = run()

parts = {row["part"]: row for row in csv.DictReader(open("parts.csv"))}
jobs = {}
for row in csv.DictReader(open("jobs.csv")):
    jobs.setdefault((row["date"], row["job"]), Counter())[row["part"]] += int(row["quantity"])


def overstocked(kit):
    return [part for part, row in parts.items() if kit[part] > row.get("max_stock", kit[part])]


def completed_by(kit, totals_row, is_allowed=True):
    completed, week = set(), None
    for (date, job), needs in sorted(jobs.items(), key=lambda item: item[0][0]):
        if week != (week := datetime.date.fromisoformat(date).isocalendar()[:2]):
            aboard = kit.copy()
        if all(aboard[part] >= units for part, units in needs.items()):
            aboard.subtract(needs)
            completed.add(job)

    weight = sum(Decimal(parts[part]["weight_kg"]) * units for part, units in kit.items())
    value = sum(Decimal(parts[part]["value"]) * units for part, units in kit.items())
    is_safe = all(kit[part] >= int(row["required"]) for part, row in parts.items())
    assert (weight <= MAX_WEIGHT and value <= MAX_VALUE and is_safe and not overstocked(kit)) == is_allowed
    assert totals_row[2:] == [str(len(completed)), "of", str(len(jobs)), str(weight), str(value)]
    return completed


new_kit = Counter({row[0]: int(row[1]) for row in stock[2:]})
old_kit = Counter({row[0]: int(row[2]) for row in stock[2:]} | {row[0]: int(row[1]) for row in dropped[2:]})
old, new = completed_by(old_kit, totals[1]), completed_by(new_kit, totals[2])
assert sorted(row[0] for row in won[2:]) == sorted(new - old)
assert sorted(row[0] for row in lost[2:]) == sorted(old - new)

# The search more than doubles the old kit's count here, so this notices if it gets much weaker.
assert len(new) >= 2 * len(old) > 0, (len(old), len(new))

van = old_kit + Counter(list(parts)[::10])
write("van.csv", "part quantity", van.items())

(stock, load, unload, [spend], totals, won, lost), van_seconds = run(
    "--van", "van.csv", "--max-spend", str(MAX_SPEND), "--save", "van.csv"
)
kit, loaded, unloaded = (Counter({row[0]: int(row[1]) for row in rows[2:]}) for rows in (stock, load, unload))
assert (loaded, unloaded) == (kit - van, van - kit)
assert all(Decimal(row[2]) == Decimal(parts[row[0]]["value"]) * int(row[1]) for row in load[2:] + unload[2:])
assert Decimal(spend[1]) == sum(Decimal(row[2]) for row in load[2:]) <= MAX_SPEND
assert saved_kit("van.csv") == kit

before, after = completed_by(van, totals[1], is_allowed=False), completed_by(kit, totals[2])
assert sorted(row[0] for row in won[2:]) == sorted(after - before)
assert sorted(row[0] for row in lost[2:]) == sorted(before - after)
print(f"The van goes from {len(before)} jobs to {len(after)}, in {van_seconds:.0f} s against {plain_seconds:.0f} s.")
assert len(after) >= 1.5 * len(before) and van_seconds <= 3 * plain_seconds

for at, row in enumerate(list(parts.values())[1::2]):
    row["max_stock"] = int(row["required"]) + (at + 3) % 7
with open("parts.csv", "w") as file:
    writer = csv.DictWriter(file, ["part", "weight_kg", "value", "required", "max_stock"])
    writer.writeheader()
    writer.writerows(parts.values())

(stock, _, totals, _, _), _ = run("--tries=100000")
crossed_off = Counter({part: min(units, parts[part].get("max_stock", units)) for part, units in old_kit.items()})
old = completed_by(crossed_off, totals[1])
new = completed_by(Counter({row[0]: int(row[1]) for row in stock[2:]}), totals[2])
assert overstocked(old_kit) and len(new) >= 1.5 * len(old), (len(old), len(new))

with open("warnings.txt", "w") as warnings:
    (*_, totals, _, _), _ = run(
        "--tries=100000", "--van", "van.csv", "--max-spend", str(MAX_SPEND), "--save", "next.csv", stderr=warnings
    )
completed_by(kit, totals[1], is_allowed=False)
completed_by(Counter(saved_kit("next.csv")), totals[2])
assert [line.split()[-1] for line in open("warnings.txt") if "max_stock" in line] == overstocked(kit)
