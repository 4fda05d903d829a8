#!/usr/bin/env python3
"""Checks that a class's queue of large patches takes the built program under 10 seconds."""
import os
import random
import subprocess
import time
from pathlib import Path


def check(label, designs, *options):
    """Plans these designs, in which a patch is a (color, x, y, rows)."""
    names = [f"{number}.txt" for number in range(len(designs))]
    for name, patches in zip(names, designs):
        lines = (line for color, x, y, rows in patches for line in [f"patch p c{color} at {x} {y}", *rows])
        text = "\n".join(lines)
        assert len(patches) == 40 and 600_000 < text.count("#") <= 700_000
        Path(name).write_text(text)

    # Other scripts run beside this one, and may hold up a run or two.
    for _ in range(3):
        start = time.monotonic()
        report = subprocess.check_output([os.environ["PROGRAM"], *options, *names], text=True)
        seconds = time.monotonic() - start
        print(f"{label}: {seconds:.1f} s", flush=True)
        assert report.count("\nTurn ") == len(designs) - 1
        if seconds < 10:
            return report

    raise AssertionError(f"{label} took too long")


def class_of(layout):
    """Returns thirty designs that `layout` draws, each in its own place and its own order of colors."""
    designs = []
    for pupil in range(30):
        rng = random.Random(pupil)
        colors, left, top = rng.sample(range(8), 8), rng.randrange(-9999, 9999), rng.randrange(-9999, 9999)
        designs.append([(colors[color], left + x, top + y, rows) for color, x, y, rows in layout(rng)])
    return designs


def square(side):
    return ["#" * side] * side


def target(width):
    return [(n % 8, 2 * n, 2 * n, square(width - 4 * n)) for n in range(40)]


if __name__ == "__main__":
    assert "(1,200,000 cells)" in check("targets that are alike", [target(200)] * 30)
    check("targets that differ", class_of(lambda rng: target(rng.randint(196, 201))))
