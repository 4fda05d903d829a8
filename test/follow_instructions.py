#!/usr/bin/env python3
"""Runs the built program, follows its printed instructions as a pupil would, and checks the cloth."""
import math
import os
import random
import re
import subprocess
from pathlib import Path


def read_patches(text):
    """Returns a (name, color, cells) for each patch."""
    patches = []
    for words in map(str.split, text.splitlines()):
        if words and words[0] == "patch":
            left, y = int(words[4]), int(words[5])
            patches.append((words[1], words[2], []))
        elif words and words[0] != "//":
            patches[-1][2].extend((left + x, y) for x, mark in enumerate(words[0]) if mark == "#")
            y += 1
    return patches


def layers(patches, order):
    """Returns the patches on each cell, from the bottom up."""
    cloth = {}
    for index in order:
        for cell in patches[index][2]:
            cloth.setdefault(cell, []).append(index)
    return cloth


def check(text):
    """Returns the old and the new number of thread changes."""
    Path("design.txt").write_text(text)
    output = subprocess.check_output([os.environ["PROGRAM"], "design.txt"], text=True)
    patches = read_patches(text)

    threads, order, length = [], [], 0
    for line in output.splitlines():
        if step := re.fullmatch(r"\d+\. (?:Thread the needle with|Change to) (\S+), and sew:", line):
            threads.append(step[1])
            needle = None
        elif sew := re.fullmatch(r" +(\S+) \(patch (\d+)\), starting at (\S+) (\S+)", line):
            order.append(int(sew[2]) - 1)
            name, color, cells = patches[order[-1]]
            assert (name, color, cells[0]) == (sew[1], threads[-1], (int(sew[3]), int(sew[4]))), line
            length += round(math.dist(needle or cells[0], cells[0]), 2)
            needle = cells[-1]

    assert sorted(order) == list(range(len(patches)))
    cloth = layers(patches, order)
    assert cloth == layers(patches, range(len(patches)))
    assert f"match cell for cell ({len(cloth):,} cells)" in output

    old = sum(first[1] != second[1] for first, second in zip(patches, patches[1:]))
    new = len(threads) - 1
    assert new <= old
    assert re.search(rf"^Thread changes +{old} +{new}$", output, re.M)
    assert re.search(rf"^Jumps +{len(order) - 1 - old} +{len(order) - 1 - new}$", output, re.M)
    assert abs(float(re.search(r"^Jump length.* (\S+)$", output, re.M)[1]) - length) < 0.051
    return old, new


def scattered(count, colors, room, side):
    rng = random.Random(count)
    return "".join(
        f"patch p{number} c{rng.randrange(colors)} at {rng.randrange(room)} {rng.randrange(room) - 9}\n"
        + ("#" * side + "\n") * side
        for number in range(count)
    )


assert check((Path(__file__).parent.parent / "examples/garden.txt").read_text()) == (11, 4)
for count in range(2, 60, 3):
    check(scattered(count, 4, 12, 3))

old_changes, new_changes = check(scattered(3000, 12, 500, 10))
assert new_changes * 20 < old_changes
