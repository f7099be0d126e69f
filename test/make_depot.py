"""Writes parts.csv and jobs.csv for a made-up depot: make_depot.py PARTS WEEKS JOBS_A_WEEK SEED.

Each job is one of a set of standard repairs, a few of which are far commoner than the rest. Some
parts, like oil and seals, turn up in many repairs, and some jobs need an odd part as well.
"""
import datetime
import itertools
import random
import sys

part_count, week_count, jobs_a_week, seed = map(int, sys.argv[1:])
rng = random.Random(seed)


def skewed(count):
    weights = list(itertools.accumulate(1 / (rank + 3) for rank in range(count)))
    return lambda: rng.choices(range(count), cum_weights=weights)[0]


with open("parts.csv", "w") as parts:
    print("part,weight_kg,value,required", file=parts)
    for part in range(part_count):
        weight, value = rng.lognormvariate(-0.5, 1.2), rng.lognormvariate(3.2, 1.2)
        print(f"P{part},{weight:.3f},{value:.2f},{int(part % 100 == 7)}", file=parts)

any_part, any_repair = skewed(part_count), skewed(part_count)
repairs = [
    [(any_part(), rng.choice([1, 1, 1, 2, 4])) for _ in range(rng.randint(1, 5))]
    for _ in range(part_count)
]

with open("jobs.csv", "w") as jobs:
    print("job,date,part,quantity", file=jobs)
    for job in range(week_count * jobs_a_week):
        date = datetime.date(2016, 1, 4) + datetime.timedelta(7 * (job // jobs_a_week) + rng.randrange(5))
        odd_parts = [(rng.randrange(part_count), 1)] if rng.random() < 0.2 else []
        for part, quantity in repairs[any_repair()] + odd_parts:
            print(f"J{job},{date},P{part},{quantity}", file=jobs)
