#!/usr/bin/env python3
"""Breaks the old module in a copy of $PROGRAM. However it goes wrong, in whichever call, the command
has to print no list, blame the old module and exit with 4."""
import os
import shutil
import subprocess
from pathlib import Path

# Each of these runs after the real function, and may change its `answer`.
FAULTS = [
    "raise KeyError(3)",
    "sys.exit('giving up')",
    "os._exit(1)",
    "os._exit(0)",
    "answer = None",
    "del answer[0]",
    *(f"answer[0] = {item}" for item in ["-1", "0.5", "2**70", "None", "'yes'"]),
]

CALLS = [("popular_kit", 1), ("replay", 1), ("replay", 2)]

WRAPPER = """
import os, sys
real, calls = {function}, []

def {function}(*args):
    answer = real(*args)
    calls.append(args)
    if len(calls) == {call}:
        {fault}
    return answer
"""

shutil.copy(os.environ["PROGRAM"], "spares")
shutil.copytree(os.environ["PROGRAM"] + ".foreign", "spares.foreign", symlinks=True)
[module] = Path("spares.foreign").glob("**/van_stock.py")
shutil.rmtree(module.parent / "__pycache__", ignore_errors=True)
source = module.read_text()
example = Path(__file__).resolve().parent.parent / "example"


def run(function, call, fault):
    module.write_text(source + WRAPPER.format(function=function, call=call, fault=fault))
    files = [example / "parts.csv", example / "jobs.csv"]
    limits = ["--max-weight", "12", "--max-value", "400", "--tries", "5000"]
    return subprocess.run(["./spares", *files, *limits], capture_output=True, text=True)


for function, call in CALLS:
    assert run(function, call, "pass").stdout == (example / "report.txt").read_text()
    for fault in FAULTS:
        result = run(function, call, fault)
        case = f"call {call} of {function}, with {fault}"
        assert (result.returncode, result.stdout) == (4, ""), f"{case}: exit {result.returncode}"
        assert result.stderr.splitlines()[-1].startswith("spares: the old module"), case
