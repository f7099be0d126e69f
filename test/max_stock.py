#!/usr/bin/env python3
"""Draws depots with a max_stock for every part, and runs $PROGRAM on each: max_stock.py [DEPOTS].

The parts come in groups, and no job needs parts from two. So the best kit can be worked out exactly,
by trying every stock of each group and then filling a knapsack. The program has to complete at least
98% of the jobs that that kit does, both without a van and from one that's over many a max_stock.
"""
import itertools
import os
import random
import subprocess
import sys
from concurrent.futures import ProcessPoolExecutor

from helpers import completed, monday, saved_kit, totals, write

GROUPS, GROUP_SIZE, WEEKS = 40, 5, 52


def draw_group(rng):
    """Returns the parts' weights and max_stocks, and each week's jobs. Many need part 0, as of oil."""
    parts = range(GROUP_SIZE)
    repairs = [
        {part: rng.choice([1, 1, 1, 2, 3]) for part in rng.sample(parts, rng.randint(1, 2)) + [0] * rng.randint(0, 1)}
        for _ in range(6)
    ]
    busiest = rng.choice([1, 1, 2, 6])
    weeks = [rng.choices(repairs, k=int((busiest + 1) * rng.random() ** 2)) for _ in range(WEEKS)]
    return [rng.randint(1, 9) for _ in parts], [rng.choice([0, 1, 1, 2, 2, 3, 3, 4]) for _ in parts], weeks


def shortfall(seed):
    rng = random.Random(seed)
    groups = [draw_group(rng) for _ in range(GROUPS)]
    parts, jobs = [], []
    most_jobs = {0: 0}  # For each weight.
    for group, (weights, limits, weeks) in enumerate(groups):
        parts += [(f"{group}.{part}", weights[part], 1, 0, limits[part]) for part in range(GROUP_SIZE)]
        jobs += [
            (f"{group}.{number}.{at}", monday(number), f"{group}.{part}", units)
            for number, week in enumerate(weeks) for at, job in enumerate(week) for part, units in job.items()
        ]
        choices = {}
        for kit in itertools.product(*(range(limit + 1) for limit in limits)):
            weight = sum(each * units for each, units in zip(weights, kit))
            choices[weight] = max(choices.get(weight, 0), completed(kit, weeks))
        for (before, done), (weight, more) in itertools.product(list(most_jobs.items()), choices.items()):
            most_jobs[before + weight] = max(most_jobs.get(before + weight, 0), done + more)

    max_weight = int(max(most_jobs) * [0.1, 0.3, 0.6, 1][seed % 4])
    best = max(done for weight, done in most_jobs.items() if weight <= max_weight)

    parts_file, jobs_file, van_file = (f"{name}{seed}.csv" for name in ("parts", "jobs", "van"))
    write(parts_file, "part weight_kg value required max_stock", parts)
    write(jobs_file, "job date part quantity", jobs)
    write(van_file, "part quantity", [(part[0], rng.randint(0, 3)) for part in parts])

    def run(*options):
        limits = [f"--max-weight={max_weight}", "--max-value=9999"]
        command = [os.environ["PROGRAM"], parts_file, jobs_file, *limits, *options, "--save", van_file]
        report = subprocess.run(command, check=True, capture_output=True, text=True).stdout
        saved = saved_kit(van_file)
        assert all(saved.get(part[0], 0) <= part[4] for part in parts), f"depot {seed}"
        return totals(report).completed

    with_van, without = run("--van", van_file), run()
    assert without <= with_van <= best, f"depot {seed}"
    return 1 - without / best, f"depot {seed} completes {without}, or {with_van} from the van, against {best}"


if __name__ == "__main__":
    depots = int(sys.argv[1]) if len(sys.argv) > 1 else 16
    with ProcessPoolExecutor(4) as pool:
        results = sorted(pool.map(shortfall, range(depots)), reverse=True)

    print(f"{sum(short == 0 for short, _ in results)} of {depots} complete the most jobs. At worst, {results[0][1]}.")
    print(f"On average, they're {sum(short for short, _ in results) / depots:.2%} short.")
    misses = [words for short, words in results if short > 0.02]
    assert not misses, f"{len(misses)} of {depots} are over 2% short:\n" + "\n".join(misses)
