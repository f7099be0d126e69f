"""What the scripts share. None of it comes from the program or the old module, which they check."""
import csv
import datetime
import os
import re
import subprocess
import sys
from collections import namedtuple

Totals = namedtuple("Totals", "completed kg cents")


def write(path, header, rows):
    """The header's names are separated by spaces."""
    with open(path, "w") as file:
        csv.writer(file).writerows([header.split(), *rows])


def rewrite(path, change):
    """Replaces each row, which is a dict, with the list of rows that `change` gives for it."""
    rows = [new for row in csv.DictReader(open(path)) for new in change(row)]
    write(path, " ".join(rows[0]), (row.values() for row in rows))


def make_depot(parts, weeks, jobs_a_week, seed, folder="."):
    """Writes parts.csv and jobs.csv, as make_depot.py describes."""
    maker = os.path.join(os.path.dirname(os.path.abspath(__file__)), "make_depot.py")
    subprocess.run([sys.executable, maker, *map(str, (parts, weeks, jobs_a_week, seed))], cwd=folder, check=True)


def monday(week):
    return datetime.date(2026, 1, 5) + datetime.timedelta(7 * week)


def totals(report, kit="New kit"):
    """Reads the kit's row of the report."""
    completed, _, _, kg, value = re.search(rf"^{kit} (.*)", report, re.MULTILINE)[1].split()
    return Totals(int(completed), float(kg), int(value.replace(".", "")))


def saved_kit(path):
    """The quantity of each part code in a van file."""
    return {row["part"]: int(row["quantity"]) for row in csv.DictReader(open(path))}


def completed(kit, weeks):
    """Counts the jobs that the kit completes. A job is a dict from a position in the kit to its units."""
    count = 0
    for week in weeks:
        aboard = list(kit)
        for job in week:
            if all(aboard[part] >= units for part, units in job.items()):
                count += 1
                for part, units in job.items():
                    aboard[part] -= units
    return count
