#!/usr/bin/env python3
"""Draws depots whose best kit is known, and runs $PROGRAM on each: best_kits.py [DEPOTS_OF_A_KIND].

A depot has one group of a few parts or many such groups, and no job needs parts from two. So the
best kit can be worked out exactly, by trying every stock of each group and then filling a knapsack.
The program has to complete at least 98% of the jobs that that kit does. On average for each kind of
depot, its kit has to be within 1% of the least value that completes as many jobs as it does.
"""
import itertools
import math
import os
import random
import subprocess
import sys
from collections import Counter, namedtuple
from concurrent.futures import ProcessPoolExecutor

from helpers import monday, totals, write

WEEKS, MOST_STOCKS = 52, 20_000
KINDS = list(itertools.product(["a few parts", "hundreds of parts"], ["the same jobs each week", "mixed jobs"]))

Part = namedtuple("Part", "kg cents max_stock")
Group = namedtuple("Group", "parts weeks")  # A job has a quantity, which may be 0, for each part.


def stocks(group):
    """For each part, the numbers of units that could be of use."""
    wanted = (max(sum(job[at] for job in week) for week in group.weeks) for at in range(len(group.parts)))
    return [range(1 + min(most, part.max_stock or most)) for part, most in zip(group.parts, wanted)]


def draw_group(rng, is_large, is_same, has_max_stock):
    """Most repairs need part 0, as of oil, so one job can take what others needed."""
    size = rng.randint(2, 5)
    parts = [
        Part(rng.randint(1, 5), int(rng.lognormvariate(7.8, 1.2)) + 1, rng.randint(2, 8) if is_limited else None)
        for is_limited in [has_max_stock] + [has_max_stock and rng.random() < 0.3 for _ in range(size - 1)]
    ]

    def draw_repair():
        needed = rng.sample(range(1, size), rng.randint(1, min(size - 1, 2))) + [0] * (rng.random() < 0.8)
        return tuple(rng.choice([1, 1, 1, 2, 4, 4]) if at in needed else 0 for at in range(size))

    repairs = [draw_repair() for _ in range(rng.randint(2, 4))]
    if is_same:
        weeks = [rng.choices(repairs, k=rng.choice([1, 1, 2, 6]) if is_large else rng.randint(6, 12))] * WEEKS
    else:
        busiest, busy_share = (rng.choice([1, 2, 6]), rng.choice([0.03, 0.1, 0.5])) if is_large else (10, 1)
        weeks = [rng.choices(repairs, k=rng.randint(1, busiest) * (rng.random() < busy_share)) for _ in range(WEEKS)]

    group = Group(parts, weeks)
    is_small_enough = math.prod(map(len, stocks(group))) <= MOST_STOCKS // (10 if is_large else 1)
    return group if is_small_enough else draw_group(rng, is_large, is_same, has_max_stock)


def draw_depot(kind, seed):
    """Returns the groups and the weight limit. What runs out is a max_stock, the weight, or both."""
    rng = random.Random(f"{kind} {seed}")
    is_large, is_same = kind[0] == "hundreds of parts", kind[1] == "the same jobs each week"
    groups = [draw_group(rng, is_large, is_same, seed % 3 < 2) for _ in range(60 if is_large else 1)]
    full = sum(part.kg * units[-1] for group in groups for part, units in zip(group.parts, stocks(group)))
    return groups, full if seed % 3 == 0 else int(full * rng.uniform(0.05, 0.7))


def outcomes(group):
    """The least cents for each weight and number of jobs, from every stock of the group."""
    # Each part has a byte, whose top bit is lost if too many units are taken.
    def pack(units):
        return int.from_bytes(bytes(units), "little")

    top_bits = pack([128] * len(group.parts))
    weeks = Counter(tuple(map(pack, week)) for week in group.weeks)
    least = {}
    for kit in itertools.product(*stocks(group)):
        completed, start = 0, pack(kit) | top_bits
        for week, times in weeks.items():
            aboard = start
            for job in week:
                if (aboard - job) & top_bits == top_bits:
                    aboard -= job
                    completed += times
        kg, cents = (sum(part[field] * units for part, units in zip(group.parts, kit)) for field in (0, 1))
        least[kg, completed] = min(cents, least.get((kg, completed), cents))
    return least


def contenders(least, slack):
    """Leaves out what's beaten on all three counts, or by over `slack` jobs at no more weight."""
    kept, cheapest = {}, {}
    for (kg, completed), cents in sorted(least.items(), key=lambda item: (item[0][0], -item[0][1])):
        if all(done < completed or (done <= completed + slack and known > cents) for done, known in cheapest.items()):
            kept[kg, completed] = cheapest[completed] = cents
            cheapest = {done: known for done, known in cheapest.items() if done >= completed - slack}
    return kept


def best_kits(choices, max_weight, slack):
    """The least cents for each number of jobs that's within `slack` of the most."""
    least = {(0, 0): 0}
    for group in choices:
        joined = {}
        for ((kg, completed), cents), ((more_kg, more), price) in itertools.product(least.items(), contenders(group, slack).items()):
            if kg + more_kg <= max_weight:
                key = kg + more_kg, completed + more
                joined[key] = min(cents + price, joined.get(key, math.inf))
        least = contenders(joined, slack)
    return [(completed, cents) for (_, completed), cents in least.items()]


def new_kit(groups, max_weight):
    parts_file, jobs_file = (f"{name}{os.getpid()}.csv" for name in ("parts", "jobs"))
    write(parts_file, "part weight_kg value required max_stock", [
        (f"{number}.{at}", part.kg, part.cents / 100, 0, part.max_stock)
        for number, group in enumerate(groups) for at, part in enumerate(group.parts)
    ])
    write(jobs_file, "job date part quantity", [
        (f"{number}.{week}.{visit}", monday(week), f"{number}.{at}", units)
        for number, group in enumerate(groups) for week, jobs in enumerate(group.weeks)
        for visit, job in enumerate(jobs) for at, units in enumerate(job) if units
    ])
    command = [os.environ["PROGRAM"], parts_file, jobs_file, f"--max-weight={max_weight}", "--max-value=1000000"]
    return totals(subprocess.check_output(command, text=True))


def misses(kind, seed):
    """Returns the share of the most jobs that's missed, and the share of value to spare, each with its words."""
    groups, max_weight = draw_depot(kind, seed)
    completed, _, cents = new_kit(groups, max_weight)
    choices = [outcomes(group) for group in groups]
    most = max(done for done, _ in best_kits(choices, max_weight, 0))
    least = min(value for done, value in best_kits(choices, max_weight, most - completed) if done >= completed)
    assert completed <= most and cents >= least, (kind, seed)
    return (
        ((most - completed) / max(most, 1), f"depot {seed} completes {completed} against {most}"),
        ((cents - least) / max(least, 1), f"depot {seed} is worth {cents} cents against {least}"),
    )


if __name__ == "__main__":
    depots = int(sys.argv[1]) if len(sys.argv) > 1 else 12
    failures = []
    for kind in KINDS:
        # Depots of one kind have about 8,000 jobs, so there are fewer of those.
        count = depots // 6 if kind == ("hundreds of parts", "the same jobs each week") else depots
        with ProcessPoolExecutor(4) as pool:
            jobs, values = zip(*pool.map(misses, itertools.repeat(kind), range(count)))

        average = sum(extra for extra, _ in values) / count
        print(f"With {kind[0]} and {kind[1]}:")
        print(f"  {sum(short == 0 for short, _ in jobs)} of {count} complete the most jobs. At worst, {max(jobs)[1]}.")
        print(f"  {sum(extra == 0 for extra, _ in values)} have the least value. At worst, {max(values)[1]}.")
        print(f"  On average, they're worth {average:.2%} more than their jobs need.")
        if max(jobs)[0] > 0.02 or average > 0.01:
            failures.append(kind)
    assert not failures, failures
