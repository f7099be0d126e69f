#!/usr/bin/env python3
"""Runs $PROGRAM with loose limits, on two depots where that once gave a worse kit than tight ones.

It has to come within 2% of the kit that a tighter value limit gave then, or beat it.
"""
import os
import subprocess

from helpers import make_depot, rewrite, totals


def new_kit(max_weight, max_value):
    limits = [f"--max-weight={max_weight}", f"--max-value={max_value}"]
    return totals(subprocess.check_output([os.environ["PROGRAM"], "parts.csv", "jobs.csv", *limits], text=True))


# A max_stock is what runs out. With a value limit of 1500, a kit completes 279 jobs.
make_depot(parts=8, weeks=52, jobs_a_week=25, seed=164)
max_stocks = {"P0": 8, "P1": 8, "P2": 4, "P3": 6, "P4": 2, "P7": 2}
rewrite("parts.csv", lambda row: [row | {"max_stock": max_stocks.get(row["part"], "")}])
kit = new_kit(500, 50_000)
assert kit.completed >= 0.98 * 279, kit

# Rounded weights make many ties. With a value limit of 4000, a kit completes 59 jobs for 3831.31.
make_depot(parts=500, weeks=4, jobs_a_week=25, seed=5)
rewrite("parts.csv", lambda row: [row | {"weight_kg": max(round(float(row["weight_kg"]), 1), 0.1)}])
kit = new_kit(100, 1_000_000)
assert kit.completed > 59 or (kit.completed == 59 and kit.cents <= 1.02 * 383_131), kit
