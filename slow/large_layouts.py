#!/usr/bin/env python3
"""Times a class's queue of large patches in more layouts than test/large_patches.py has time for.

Run it on an idle machine, after `stet build`, as `PROGRAM=tmp/main slow/large_layouts.py`.
"""
import math
import os
import sys
import tempfile
from pathlib import Path

sys.path.insert(0, str(Path(__file__).resolve().parent.parent / "test"))
from large_patches import check, class_of, square


def discs(_):
    def disc(radius):
        halves = [math.isqrt(radius**2 - y**2) for y in range(1 - radius, radius)]
        return ["." * (radius - half) + "#" * (2 * half) for half in halves]

    return [(n % 8, 2 * n, 2 * n, disc(109 - 2 * n)) for n in range(40)]


def tiles(_):
    return [(n % 8, n % 7 * 132, n // 7 * 132, square(132)) for n in range(40)]


def scattered_squares(rng):
    return [(rng.randrange(8), rng.randrange(900), rng.randrange(900), square(132)) for _ in range(40)]


def checkers(rng):
    rows = ["#." * 93, ".#" * 93] * 94
    return [(rng.randrange(8), rng.randrange(1200), rng.randrange(1200), rows) for _ in range(40)]


def thin_columns(_):
    return [(n % 8, n, 0, ["#"] * 17_500) for n in range(40)]


def tangled_stacks(_):
    """These are the stacks that are slowest to search, as in test/follow_instructions.py."""
    stacks = "5435 1614 6050 046271 107 5153 25276 303572 4 75 2".split()
    return [(int(digit), 132 * at, 0, square(132)) for at, stack in enumerate(stacks) for digit in stack]


os.environ["PROGRAM"] = os.path.abspath(os.environ["PROGRAM"])
with tempfile.TemporaryDirectory() as folder:
    os.chdir(folder)
    for layout in [discs, tiles, scattered_squares, checkers, thin_columns, tangled_stacks]:
        designs = class_of(layout)
        check(layout.__name__, designs)
        check(f"{layout.__name__}, outward", designs, "--outward", "--needle=c0")
