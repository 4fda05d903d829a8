#!/usr/bin/env python3
"""Times a class's queue of large patches in more layouts than test/large_patches.py has time for.

Run it on an idle machine, after building as README.md says, as
`PROGRAM=tmp/rethread slow/large_layouts.py`.
"""
import math
import os
import sys
import tempfile
from pathlib import Path

sys.path.insert(0, str(Path(__file__).resolve().parent.parent / "test"))
from helpers.large_class import check_large_class
from helpers.layouts import Shape, class_of, slowest_stacks, square


def discs(_):
    def disc(radius):
        halves = [math.isqrt(radius**2 - y**2) for y in range(1 - radius, radius)]
        return ["." * (radius - half) + "#" * (2 * half) for half in halves]

    return [Shape(n % 8, 2 * n, 2 * n, disc(109 - 2 * n)) for n in range(40)]


def tiles(_):
    return [Shape(n % 8, n % 7 * 132, n // 7 * 132, square(132)) for n in range(40)]


def scattered_squares(rng):
    return [Shape(rng.randrange(8), rng.randrange(900), rng.randrange(900), square(132)) for _ in range(40)]


def checkers(rng):
    rows = ["#." * 93, ".#" * 93] * 94
    return [Shape(rng.randrange(8), rng.randrange(1200), rng.randrange(1200), rows) for _ in range(40)]


def thin_columns(_):
    return [Shape(n % 8, n, 0, ["#"] * 17_500) for n in range(40)]


def tangled_stacks(_):
    return slowest_stacks(132)


os.environ["PROGRAM"] = os.path.abspath(os.environ["PROGRAM"])
with tempfile.TemporaryDirectory() as folder:
    os.chdir(folder)
    for layout in [discs, tiles, scattered_squares, checkers, thin_columns, tangled_stacks]:
        designs = class_of(layout)
        check_large_class(layout.__name__, designs)
        check_large_class(f"{layout.__name__}, outward", designs, "--outward", "--needle=c0")
