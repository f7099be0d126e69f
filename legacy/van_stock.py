"""Replays past weeks of jobs, and stocks a van with the most-used parts first.

A kit and a job are both dicts from a part to a number of units. A week is a list of jobs, in the
order in which they were done. Weights and values are whole numbers, such as grams and cents.
"""
from collections import Counter, namedtuple

Part = namedtuple("Part", "weight value required")


def replay(kit, weeks):
    """Returns whether each job is completed on the first visit. The van is restocked each week."""
    completed = []
    for week in weeks:
        used = Counter()
        for job in week:
            has_all = all(used[part] + units <= kit.get(part, 0) for part, units in job.items())
            if has_all:
                used.update(job)
            completed.append(has_all)
    return completed


def popular_kit(parts, weeks, max_weight, max_value):
    """Loads the safety items, which have to fit, and then the other parts, most-used first.

    Each part is stocked for an average week. If there's room after that, each is topped up for its
    busiest week. Parts that are used equally often go in the order of `parts`.
    """
    total, busiest = Counter(), Counter()
    for week in weeks:
        used = Counter()
        for job in week:
            used.update(job)
        total.update(used)
        for part, units in used.items():
            busiest[part] = max(busiest[part], units)
    average = {part: -(-units // len(weeks)) for part, units in total.items()}

    kit = {key: part.required for key, part in parts.items()}
    spare_weight = max_weight - sum(part.weight * part.required for part in parts.values())
    spare_value = max_value - sum(part.value * part.required for part in parts.values())
    by_popularity = sorted((key for key in parts if total[key]), key=lambda key: -total[key])
    for target in (average, busiest):
        for key in by_popularity:
            part = parts[key]
            units = target[key] - kit[key]
            if part.weight:
                units = min(units, spare_weight // part.weight)
            if part.value:
                units = min(units, spare_value // part.value)
            if units > 0:
                kit[key] += units
                spare_weight -= units * part.weight
                spare_value -= units * part.value
    return kit
