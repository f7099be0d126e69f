#!/usr/bin/env python3
"""Draws depots that have a big weekly repair, and runs $PROGRAM on each: big_repairs.py [DEPOTS].

Left to itself, the program has to come within 2% of the kit that it finds when it's told to carry
the repair, and of the one that it finds when it can't carry it.
"""
import datetime
import itertools
import os
import random
import subprocess
import sys
from concurrent.futures import ThreadPoolExecutor

from helpers import monday, totals, write

PARTS, WEEKS = 500, 52

# The repair's share of a limit, which limit that is, and how many big parts it's spread over.
KINDS = list(itertools.product([0.3, 0.5, 0.7, 0.85], ["weight", "value"], [1, 1, 3]))


def draw_depot(seed):
    """Returns the limits, each part's weight, value and required number, and the jobs."""
    rng = random.Random(seed)
    share, tight, pieces = KINDS[seed % len(KINDS)]
    limits = {"weight": rng.choice([40, 80, 160])}
    limits["value"] = limits["weight"] * rng.choice([25, 40, 80])
    parts = {
        f"P{at}": (rng.lognormvariate(-0.5, 1), rng.lognormvariate(3.2, 1), int(at < 2))
        for at in range(PARTS)
    }

    def small_parts(least, most):
        count = rng.randint(least, most)
        return [(f"P{at}", rng.choice([1, 1, 2])) for at in rng.sample(range(PARTS), count)]

    # Some jobs are standard repairs, and the rest are one-offs.
    standard, standard_share = [small_parts(1, 4) for _ in range(40)], rng.choice([0, 0.25, 0.5])
    jobs_a_week = rng.choice([6, 12, 25])
    jobs = [
        (week, rng.choice(standard) if rng.random() < standard_share else small_parts(1, 3))
        for week in range(WEEKS)
        for _ in range(jobs_a_week)
    ]

    big = [f"BIG{at}" for at in range(pieces)]
    weight, value = (limit * (share if name == tight else 0.02) for name, limit in limits.items())
    parts |= {code: (weight / pieces, value / pieces, 0) for code in big}

    # Now and then, the big repair needs an odd part as well.
    repair = [(code, 1) for code in big] + small_parts(0, 1)
    jobs += [(week, repair + small_parts(0, rng.random() < 0.4)) for week in range(WEEKS)]
    return limits, parts, [(7 * week + rng.randrange(5), needs) for week, needs in jobs]


def completed(seed, limits, parts, jobs):
    write(f"parts{seed}.csv", "part weight_kg value required", [
        (code, f"{weight:.3f}", f"{value:.2f}", required) for code, (weight, value, required) in parts.items()
    ])
    write(f"jobs{seed}.csv", "job date part quantity", [
        (f"J{job}", monday(0) + datetime.timedelta(day), code, quantity)
        for job, (day, needs) in enumerate(jobs) for code, quantity in needs
    ])

    options = [f"--max-{name}={limit}" for name, limit in limits.items()]
    command = [os.environ["PROGRAM"], f"parts{seed}.csv", f"jobs{seed}.csv", *options]
    result = subprocess.run(command, capture_output=True, text=True)
    if result.returncode == 1:  # The repair doesn't fit beside the safety items.
        assert parts["BIG0"][2] == 1, result.stderr
        return 0

    assert result.returncode == 0, result.stderr
    return totals(result.stdout).completed


def shortfall(seed):
    limits, parts, jobs = draw_depot(seed)
    big = {code: part for code, part in parts.items() if code.startswith("BIG")}
    required = {code: (weight, value, 1) for code, (weight, value, _) in big.items()}
    too_heavy = {code: (1000, value, 0) for code, (_, value, _) in big.items()}
    alone, carrying, without = (
        completed(seed, limits, parts | change, jobs) for change in ({}, required, too_heavy)
    )
    excess = max(carrying, without) / alone - 1
    return excess, f"depot {seed} completes {alone}, against {carrying} with the repair and {without} without"


depots = int(sys.argv[1]) if len(sys.argv) > 1 else 2 * len(KINDS)
with ThreadPoolExecutor(4) as pool:
    results = sorted(pool.map(shortfall, range(depots)), reverse=True)

misses = [words for excess, words in results if excess > 0.02]
print(f"At worst, {results[0][1]}.")
print(f"On average, the better of those two is {sum(excess for excess, _ in results) / depots:.2%} ahead.")
assert not misses, f"{len(misses)} of {depots} are over 2% short:\n" + "\n".join(misses)
