#!/usr/bin/env python3
"""Runs $PROGRAM on ten years of jobs, and works its report out again from the CSV files alone."""
import csv
import datetime
import os
import subprocess
import sys
from collections import Counter
from decimal import Decimal

MAX_WEIGHT, MAX_VALUE = 2000, 60000

maker = os.path.join(os.path.dirname(__file__), "make_depot.py")
subprocess.run([sys.executable, maker, "5000", "520", "40", "1"], check=True)
limits = ["--max-weight", str(MAX_WEIGHT), "--max-value", str(MAX_VALUE)]
report = subprocess.check_output([os.environ["PROGRAM"], "parts.csv", "jobs.csv", *limits], text=True)
stock, dropped, totals, won, lost = (
    [line.split() for line in section.splitlines()] for section in report.split("\n\n")
)

parts = {row["part"]: row for row in csv.DictReader(open("parts.csv"))}
jobs = {}
for row in csv.DictReader(open("jobs.csv")):
    jobs.setdefault((row["date"], row["job"]), Counter())[row["part"]] += int(row["quantity"])


def completed_by(kit, totals_row):
    completed, week = set(), None
    for (date, job), needs in sorted(jobs.items(), key=lambda item: item[0][0]):
        if week != (week := datetime.date.fromisoformat(date).isocalendar()[:2]):
            aboard = kit.copy()
        if all(aboard[part] >= units for part, units in needs.items()):
            aboard.subtract(needs)
            completed.add(job)

    weight = sum(Decimal(parts[part]["weight_kg"]) * units for part, units in kit.items())
    value = sum(Decimal(parts[part]["value"]) * units for part, units in kit.items())
    assert weight <= MAX_WEIGHT and value <= MAX_VALUE
    assert all(kit[part] >= int(row["required"]) for part, row in parts.items())
    assert totals_row[2:] == [str(len(completed)), "of", str(len(jobs)), str(weight), str(value)]
    return completed


new_kit = Counter({row[0]: int(row[1]) for row in stock[2:]})
old_kit = Counter({row[0]: int(row[2]) for row in stock[2:]} | {row[0]: int(row[1]) for row in dropped[2:]})
old, new = completed_by(old_kit, totals[1]), completed_by(new_kit, totals[2])
assert sorted(row[0] for row in won[2:]) == sorted(new - old)
assert sorted(row[0] for row in lost[2:]) == sorted(old - new)

# The search more than doubles the old kit's count here, so this notices if it gets much weaker.
assert len(new) >= 2 * len(old) > 0, (len(old), len(new))
