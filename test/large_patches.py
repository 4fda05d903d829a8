#!/usr/bin/env python3
"""Checks that a class's queue of large patches takes the built program under 10 seconds."""
import os
import subprocess
import time
from pathlib import Path


def plan(designs, *options):
    """Returns the report on these designs, in which a patch is a (color, x, y, rows)."""
    names = [f"{number}.txt" for number in range(len(designs))]
    for name, patches in zip(names, designs):
        lines = (line for color, x, y, rows in patches for line in [f"patch p c{color} at {x} {y}", *rows])
        Path(name).write_text("\n".join(lines))

    start = time.monotonic()
    report = subprocess.check_output([os.environ["PROGRAM"], *options, *names], text=True)
    seconds = time.monotonic() - start
    print(f"{seconds:.1f} s", flush=True)
    assert seconds < 10
    return report


def square(side):
    return ["#" * side] * side


target = [(n % 8, 2 * n, 2 * n, square(200 - 4 * n)) for n in range(40)]
assert "(1,200,000 cells)" in plan([target] * 30)
