#!/usr/bin/env python3
"""Runs the built program, follows its printed instructions as a pupil would, and checks the cloth."""
import math
import os
import random
import re
import subprocess
from itertools import groupby
from pathlib import Path


def read_patches(text):
    """Returns a (name, color, cells) for each patch."""
    patches = []
    for words in map(str.split, text.splitlines()):
        if words and words[0] == "patch":
            left, y = int(words[4]), int(words[5])
            patches.append((words[1], words[2], []))
        elif words and words[0] != "//":
            patches[-1][2].extend((left + x, y) for x, mark in enumerate(words[0]) if mark == "#")
            y += 1
    return patches


def layers(patches, order):
    """Returns the patches on each cell, from the bottom up."""
    cloth = {}
    for index in order:
        for cell in patches[index][2]:
            cloth.setdefault(cell, []).append(index)
    return cloth


def read_drawings(section):
    """Returns the rows of the old and the new drawing, with a color's name or None for each cell."""
    *lines, key = section.splitlines()
    entries = [entry.split(" = ") for entry in key.removeprefix("Key: ").split(", ")]
    colors = {".": None, **dict(entries)}
    assert len(colors) == len(entries) + 1, key

    if "New order" in lines[0]:
        column = lines[0].index("New order")
        drawings = [line[:column].rstrip() for line in lines], [line[column:] for line in lines]
    else:
        blank = lines.index("")
        drawings = lines[:blank], lines[blank + 1:]

    assert [drawing[0] for drawing in drawings] == ["Old order", "New order"]
    return [[[colors[letter] for letter in row.split(" ")] for row in drawing[1:]] for drawing in drawings]


def check_drawings(section, picture):
    """Compares both drawings with `picture`, which has the color on top of each cell."""
    xs, ys = (range(min(numbers), max(numbers) + 1) for numbers in zip(*picture))
    if max(len(xs), len(ys)) > 200:
        assert section == f"At {len(xs)} by {len(ys)} cells, the pictures are too large to draw here."
    elif len(set(picture.values())) > 62:
        assert section == "The pictures have too many colors to draw here."
    else:
        rows = [[picture.get((x, y)) for x in xs] for y in ys]
        assert read_drawings(section) == [rows, rows]


def jump_length(patches, order):
    sewn = [patches[index] for index in order]
    pairs = [(first, second) for first, second in zip(sewn, sewn[1:]) if first[1] == second[1]]
    return sum(round(math.dist(first[2][-1], second[2][0]), 2) for first, second in pairs)


def check(text):
    """Returns the old and the new number of thread changes."""
    Path("design.txt").write_text(text)
    output = subprocess.check_output([os.environ["PROGRAM"], "design.txt"], text=True)
    patches = read_patches(text)
    instructions, *drawings, table, summary = output.split("\n\n")

    threads, order = [], []
    for line in instructions.splitlines():
        if step := re.fullmatch(r"(\d+)\. (?:Thread the needle with|Change to) (\S+), and sew:", line):
            threads.append(step[2])
            assert int(step[1]) == len(threads), line
        else:
            sew = re.fullmatch(r" +(\S+) \(patch (\d+)\), starting at (\S+) (\S+)", line)
            order.append(int(sew[2]) - 1)
            name, color, cells = patches[order[-1]]
            assert (name, color, cells[0]) == (sew[1], threads[-1], (int(sew[3]), int(sew[4]))), line

    own_order = range(len(patches))
    assert sorted(order) == list(own_order)
    assert threads == [color for color, _ in groupby(patches[index][1] for index in order)]
    cloth = layers(patches, order)
    assert cloth == layers(patches, own_order)
    assert f"match cell for cell ({len(cloth):,} cells)" in summary
    check_drawings("\n\n".join(drawings), {cell: patches[stack[-1]][1] for cell, stack in cloth.items()})

    old = sum(first[1] != second[1] for first, second in zip(patches, patches[1:]))
    new = len(threads) - 1
    assert new <= old
    assert summary.startswith(f"The new order saves {old - new:,} thread change")
    assert re.search(rf"^Thread changes +{old} +{new}$", table, re.M)
    assert re.search(rf"^Jumps +{len(order) - 1 - old} +{len(order) - 1 - new}$", table, re.M)
    old_length, new_length = map(float, table.split()[-2:])
    assert abs(old_length - jump_length(patches, own_order)) < 0.051
    assert abs(new_length - jump_length(patches, order)) < 0.051
    return old, new


def scattered(count, colors, room, side):
    rng = random.Random(count)
    return "".join(
        f"patch p{number} c{rng.randrange(colors)} at {rng.randrange(room)} {rng.randrange(room) - 9}\n"
        + ("#" * side + "\n") * side
        for number in range(count)
    )


assert check((Path(__file__).parent.parent / "examples/garden.txt").read_text()) == (11, 4)
for count in range(2, 60, 3):
    check(scattered(count, 4, 12, 3))

check(scattered(40, 40, 20, 3))  # Many colors compete for the same letters.
check(scattered(150, 5, 190, 10))  # The drawings go one above the other.
check(scattered(100, 1000, 60, 1))  # There are too many colors to draw.

old_changes, new_changes = check(scattered(3000, 12, 500, 10))
assert new_changes * 20 < old_changes
