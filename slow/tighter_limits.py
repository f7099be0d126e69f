#!/usr/bin/env python3
"""Draws depots whose repairs share parts, and runs $PROGRAM on each: tighter_limits.py [DEPOTS_OF_A_KIND].

Their best kits aren't known, so it hunts for a better one through tighter limits, as a user might.
None may complete 2% more jobs. On average for each kind of depot, none may save 1% on as many jobs.
"""
import datetime
import itertools
import os
import random
import subprocess
import sys
import tempfile
from concurrent.futures import ThreadPoolExecutor

sys.path.insert(0, os.path.join(os.path.dirname(os.path.abspath(__file__)), "..", "test"))
from helpers import make_depot, rewrite, totals

KINDS = list(itertools.product([8, 500], ["the same jobs each week", "mixed jobs"]))

# As shares of the first kit's weight and value.
TIGHTER = [(2, 0.97), (2, 0.9), (2, 0.75), (0.9, 2)]


def draw_depot(folder, kind, seed):
    """Returns the weight limit. What runs out is a max_stock, the weight, or both."""
    rng, (parts, jobs) = random.Random(seed), kind
    weeks = 52 if jobs == "mixed jobs" else 1
    make_depot(parts, weeks, 25, seed, folder)
    rewrite(f"{folder}/jobs.csv", lambda row: [
        row | {"job": f"{row['job']}.{week}", "date": datetime.date.fromisoformat(row["date"]) + datetime.timedelta(7 * week)}
        for week in range(52 // weeks)
    ])

    step = rng.choice([0.001, 0.1, 1])
    rewrite(f"{folder}/parts.csv", lambda row: [row | {
        "weight_kg": f"{max(round(float(row['weight_kg']) / step), 1) * step:.3f}",
        "max_stock": rng.randint(1, 8) if seed % 3 < 2 and rng.random() < 0.7 else "",
    }])
    return 5000 if seed % 3 == 0 else rng.choice([50, 100, 200] if (parts, weeks) == (500, 52) else [30, 50, 70])


def new_kit(folder, max_weight, max_value):
    """Returns its jobs, weight and value, or none if the safety items don't fit."""
    command = [os.environ["PROGRAM"], "parts.csv", "jobs.csv", f"--max-weight={max_weight:.3f}", f"--max-value={max_value:.2f}"]
    result = subprocess.run(command, cwd=folder, capture_output=True, text=True)
    if result.returncode == 1:
        return None

    assert result.returncode == 0, result.stderr
    kit = totals(result.stdout)
    return kit.completed, kit.kg, kit.cents / 100


def misses(kind, seed):
    """Returns the share of jobs that's missed, and the share of value to spare, each with its words."""
    with tempfile.TemporaryDirectory() as folder:
        max_weight = draw_depot(folder, kind, seed)
        first = jobs, weight, value = new_kit(folder, max_weight, 1_000_000)
        others = (new_kit(folder, min(weight * a, max_weight), value * b) for a, b in TIGHTER)
        kits = [first, *filter(None, others)]

    most, least = max(kit[0] for kit in kits), min(kit[2] for kit in kits if kit[0] >= jobs)
    return (
        (1 - jobs / most, f"depot {seed} completes {jobs} against {most}"),
        (value / least - 1, f"depot {seed} is worth {value:.2f} against {least:.2f}"),
    )


depots = int(sys.argv[1]) if len(sys.argv) > 1 else 18
failures = []
for kind in KINDS:
    with ThreadPoolExecutor(4) as pool:
        jobs, values = zip(*pool.map(misses, itertools.repeat(kind), range(depots)))

    print(f"With {kind[0]} parts and {kind[1]}:")
    print(f"  {sum(short == 0 for short, _ in jobs)} of {depots} complete the most jobs. At worst, {max(jobs)[1]}.")
    print(f"  {sum(extra == 0 for extra, _ in values)} have the least value. At worst, {max(values)[1]}.", flush=True)
    if max(jobs)[0] > 0.02 or sum(extra for extra, _ in values) / depots > 0.01:
        failures.append(kind)
assert not failures, failures
