"""Answers the port in old_module.stet, by translating to and from legacy/van_stock.py."""
import van_stock


def grams(kilograms):
    return int(kilograms * 1000)


def cents(money):
    return int(money * 100)


def weeks_of(records):
    return [[job.needs for job in week.jobs] for week in records.weeks]


def popular_kit(records, limits):
    parts = {
        position: van_stock.Part(grams(part.weight), cents(part.value), part.required)
        for position, part in enumerate(records.parts)
    }
    kit = van_stock.popular_kit(parts, weeks_of(records), grams(limits.weight), cents(limits.value))
    return [kit[position] for position in parts]


def replay(records, kit):
    return van_stock.replay(dict(enumerate(kit)), weeks_of(records))
