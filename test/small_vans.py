#!/usr/bin/env python3
"""Draws small depots with a van, and runs $PROGRAM on each: small_vans.py [DEPOTS].

The kit that it saves has to be as good as the best of every possible kit. These depots have more
parts than the generated ones in src/refitting.tests, and their jobs starve each other more often.
Each is run with a blank max_stock column, and again with limits in it.
"""
import itertools
import os
import random
import subprocess
import sys
from concurrent.futures import ProcessPoolExecutor

from helpers import completed, monday, saved_kit, write


def total(sizes, kit):
    return sum(size * units for size, units in zip(sizes, kit))


def beyond(kit, other):
    return [max(a - b, 0) for a, b in zip(kit, other)]


def check(seed, has_max_stock):
    """Returns whether a unit was rightly unloaded though there was room for it."""
    rng = random.Random(seed)
    parts, scale = range(rng.randint(3, 6)), rng.choice([3, 9, 1000])
    grams, cents = ([rng.randint(0, scale) for _ in parts] for _ in range(2))
    required = [rng.choice([0, 0, 0, 0, 0, 0, 1, 2]) for _ in parts]
    stock = [rng.choice([0, 0, 1, 2, 3, 5]) for _ in parts]

    def draw_job():
        return {part: rng.choice([1, 1, 2, 3]) for part in rng.sample(parts, rng.randint(1, 3))}

    weeks = [[draw_job() for _ in range(rng.randint(1, 5))] for _ in range(rng.randint(1, 4))]
    if rng.random() < 0.5:  # A big job comes first, and would take what the small ones need.
        for week in weeks:
            week[1:] = [{part: 1} for part in rng.choices(list(week[0]), k=3)] + week[1:2]

    most = [
        max(required[part], stock[part], *(sum(job.get(part, 0) for job in week) for week in weeks))
        for part in parts
    ]

    def draw_limit(sizes, least, shares):
        return total(sizes, least) + int(total(sizes, most) * rng.choice(shares))

    max_grams, max_cents = (draw_limit(sizes, required, [0.2, 0.4, 0.7, 1]) for sizes in (grams, cents))
    max_spend = draw_limit(cents, beyond(required, stock), [0, 0, 0.05, 0.1, 0.3, 1])

    max_stock = [required[part] + rng.choice([0, 1, 2, 2, 3, 4, 99]) if has_max_stock else "" for part in parts]

    def rank(kit):
        if has_max_stock and any(beyond(kit, max_stock)):
            return None
        weight, value, spend = total(grams, kit), total(cents, kit), total(cents, beyond(kit, stock))
        if weight > max_grams or value > max_cents or spend > max_spend or any(beyond(required, kit)):
            return None
        return -completed(kit, weeks), spend, sum(beyond(kit, stock) + beyond(stock, kit)), value, weight

    parts_file, jobs_file, van_file = (f"{name}{seed}.csv" for name in ("parts", "jobs", "van"))
    write(parts_file, "part weight_kg value required max_stock", [
        (part, grams[part] / 1000, cents[part] / 100, required[part], max_stock[part]) for part in parts
    ])
    write(jobs_file, "job date part quantity", [
        (f"{number}.{at}", monday(number), part, units)
        for number, week in enumerate(weeks) for at, job in enumerate(week) for part, units in job.items()
    ])
    write(van_file, "part quantity", enumerate(stock))

    limits = [f"--max-weight={max_grams / 1000}", f"--max-value={max_cents / 100}", f"--max-spend={max_spend / 100}"]
    command = [os.environ["PROGRAM"], parts_file, jobs_file, *limits, "--van", van_file, "--save", van_file]
    subprocess.run(command, check=True, capture_output=True)
    saved = saved_kit(van_file)
    kit = [saved.get(str(part), 0) for part in parts]

    every_kit = itertools.product(*(range(required[part], most[part] + 1) for part in parts))
    best = min(filter(None, map(rank, every_kit)))
    assert rank(kit) == best, f"depot {seed}, max_stock {max_stock}: {kit} ranks {rank(kit)}, but the best is {best}"
    return any(kit[part] < stock[part] and rank([*kit[:part], kit[part] + 1, *kit[part + 1:]]) for part in parts)


if __name__ == "__main__":
    seeds = range(int(sys.argv[1]) if len(sys.argv) > 1 else 200)
    for has_max_stock in False, True:
        with ProcessPoolExecutor(4) as pool:
            had_room = sum(pool.map(check, seeds, itertools.repeat(has_max_stock)))
        print(f"In {had_room} depots, keeping a unit would have lost jobs.")
        assert had_room > 0
