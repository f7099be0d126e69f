#!/usr/bin/env python3
"""Draws depots with a van and a tight budget, and runs $PROGRAM on each: budgets.py [DEPOTS].

No two repairs share a part, and only the budget is tight, so the best kit can be worked out exactly,
as a knapsack. The program has to win at least 98% of the jobs that that kit wins.
"""
import os
import random
import re
import subprocess
import sys
from concurrent.futures import ThreadPoolExecutor

from helpers import monday, totals, write

REPAIRS, WEEKS = 200, 52


def shortfall(seed):
    rng = random.Random(seed)
    parts, van, jobs, purchases = [], [], [], []
    commonest, is_dear_if_common = rng.choice([2, 12, WEEKS]), rng.random() < 0.5
    for repair in range(REPAIRS):
        weeks = rng.sample(range(WEEKS), max(1, int(commonest * rng.random() ** 4)))
        cost = 0
        for piece in range(rng.randint(1, 3)):
            code, units, held = f"P{repair}.{piece}", rng.choice([1, 1, 2]), rng.choice([0, 0, 0, 1])
            cents = int(rng.lognormvariate(7.8, 0.8) * (len(weeks) if is_dear_if_common else 1))
            parts.append((code, 1, cents / 100, 0))
            van.append((code, held))
            cost += (units - held) * cents
            for week in weeks:
                jobs.append((f"{repair}.{week}", monday(week), code, units))
        if cost > 0:
            purchases.append((len(weeks), cost))

    # The least that it costs to win each number of jobs.
    least = {0: 0}
    for wins, cost in purchases:
        for won, spent in list(least.items()):
            least[won + wins] = min(least.get(won + wins, spent + cost), spent + cost)

    budget = int(sum(cost for _, cost in purchases) * [0.003, 0.01, 0.03, 0.1, 0.3][seed % 5])
    best = max(won for won, spent in least.items() if spent <= budget)

    parts_file, jobs_file, van_file = (f"{name}{seed}.csv" for name in ("parts", "jobs", "van"))
    write(parts_file, "part weight_kg value required", parts)
    write(jobs_file, "job date part quantity", jobs)
    write(van_file, "part quantity", van)
    limits = ["--max-weight=9999", "--max-value=99999999", f"--max-spend={budget / 100}"]
    command = [os.environ["PROGRAM"], parts_file, jobs_file, *limits, "--van", van_file]
    report = subprocess.check_output(command, text=True)
    old, new = totals(report, "Old kit").completed, totals(report).completed
    spent = int(re.search(r"Spend: ([\d.]+)", report)[1].replace(".", ""))
    assert spent <= budget and new - old <= best
    words = f"depot {seed} wins {new - old} jobs for {spent} cents, against {best} for {least[best]}"
    return 1 - (new - old) / best if best else 0, spent / max(least[new - old], 1) - 1, words


depots = int(sys.argv[1]) if len(sys.argv) > 1 else 40
with ThreadPoolExecutor(4) as pool:
    results = sorted(pool.map(shortfall, range(depots)), reverse=True)

print(f"{sum(short <= 0 for short, _, _ in results)} of {depots} win the most jobs. At worst, {results[0][2]}.")
print(f"At worst, it spends {max(extra for _, extra, _ in results):.1%} more than its number of jobs needs.")
misses = [words for short, _, words in results if short > 0.02]
assert not misses, f"{len(misses)} of {depots} are over 2% short:\n" + "\n".join(misses)
