#!/usr/bin/env python3
"""Runs the built program, follows its printed instructions as a pupil would, and checks the cloth."""
import math
import random
import re
from fractions import Fraction
from itertools import groupby
from pathlib import Path

from helpers.layouts import recolored, scattered, slowest_stacks, text_of
from helpers.program import run, run_in_time


def read_patches(text):
    """Returns a (name, color, cells) for each patch."""
    patches = []
    for words in map(str.split, text.splitlines()):
        if words and words[0] == "patch":
            left, y = int(words[4]), int(words[5])
            patches.append((words[1], words[2], []))
        elif words and words[0] != "//":
            patches[-1][2].extend((left + x, y) for x, mark in enumerate(words[0]) if mark == "#")
            y += 1
    return patches


def layers(patches, order):
    """Returns the patches on each cell, from the bottom up."""
    cloth = {}
    for index in order:
        for cell in patches[index][2]:
            cloth.setdefault(cell, []).append(index)
    return cloth


def read_drawings(section):
    """Returns the rows of the old and the new drawing, with a color's name or None for each cell."""
    *lines, key = section.splitlines()
    entries = [entry.split(" = ") for entry in key.removeprefix("Key: ").split(", ")]
    colors = {".": None, **dict(entries)}
    assert len(colors) == len(entries) + 1, key

    if "New order" in lines[0]:
        column = lines[0].index("New order")
        drawings = [line[:column].rstrip() for line in lines], [line[column:] for line in lines]
    else:
        blank = lines.index("")
        drawings = lines[:blank], lines[blank + 1:]

    assert [drawing[0] for drawing in drawings] == ["Old order", "New order"]
    return [[[colors[letter] for letter in row.split(" ")] for row in drawing[1:]] for drawing in drawings]


def check_drawings(section, picture):
    """Compares both drawings with `picture`, which has the color on top of each cell."""
    xs, ys = (range(min(numbers), max(numbers) + 1) for numbers in zip(*picture))
    if max(len(xs), len(ys)) > 200:
        assert section == f"At {len(xs)} by {len(ys)} cells, the pictures are too large to draw here."
    elif len(set(picture.values())) > 62:
        assert section == "The pictures have too many colors to draw here."
    else:
        rows = [[picture.get((x, y)) for x in xs] for y in ys]
        assert read_drawings(section) == [rows, rows]


def jump_length(patches, order):
    sewn = [patches[index] for index in order]
    pairs = [(first, second) for first, second in zip(sewn, sewn[1:]) if first[1] == second[1]]
    return sum(round(math.dist(first[2][-1], second[2][0]), 2) for first, second in pairs)


def follow_turn(patches, section, needle):
    """Sews one design from the instructions and drawings in `section`, and returns its order."""
    instructions, drawings = section.split("\n\n", 1)
    threads, order = [], []
    for line in instructions.splitlines():
        if step := re.fullmatch(r"(\d+)\. (Thread the needle with|Change to|Keep) (\S+)( in the needle)?, and sew:", line):
            action = "Thread the needle with" if needle is None else "Keep" if needle == step[3] else "Change to"
            needle = step[3]
            threads.append(needle)
            assert (int(step[1]), step[2], bool(step[4])) == (len(threads), action, action == "Keep"), line
        else:
            sew = re.fullmatch(r" +(\S+) \(patch (\d+)\), starting at (\S+) (\S+)", line)
            order.append(int(sew[2]) - 1)
            name, color, cells = patches[order[-1]]
            assert (name, color, cells[0]) == (sew[1], threads[-1], (int(sew[3]), int(sew[4]))), line

    own_order = range(len(patches))
    assert sorted(order) == list(own_order)
    assert threads == [color for color, _ in groupby(patches[index][1] for index in order)]
    cloth = layers(patches, order)
    assert cloth == layers(patches, own_order)
    check_drawings(drawings, {cell: patches[stack[-1]][1] for cell, stack in cloth.items()})
    return order


def outward(patches, order):
    """Returns the order with the same steps, each always going on to the nearest patch that's free."""
    xs, ys = zip(*(cell for _, _, cells in patches for cell in cells))
    middle_x, middle_y = Fraction(min(xs) + max(xs), 2), Fraction(min(ys) + max(ys), 2)
    distances = [min((x - middle_x) ** 2 + (y - middle_y) ** 2 for x, y in cells) for _, _, cells in patches]
    shapes = [set(cells) for _, _, cells in patches]

    sewn = []
    for _, step in groupby(order, lambda index: patches[index][1]):
        left = sorted(step, key=lambda index: (distances[index], index))
        while left:
            free = (index for index in left if not any(lower < index and shapes[lower] & shapes[index] for lower in left))
            sewn.append(next(free))
            left.remove(sewn[-1])
    return sewn


def count_changes(turns, needle=None):
    """`turns` has the patches and their order for each turn."""
    colors = [needle] * bool(needle) + [patches[index][1] for patches, order in turns for index in order]
    return len(list(groupby(colors))) - 1


def check_totals(output, designs, new_turns, needle=None):
    """Returns the old and the new number of thread changes."""
    table, summary = output.split("\n\n")[-2:]
    both = [(patches, range(len(patches))) for patches in designs], new_turns
    assert f"match cell for cell ({sum(len(layers(*turn)) for turn in new_turns):,} cells)" in summary

    old, new = (count_changes(turns, needle) for turns in both)
    assert new <= old and new == output.count(". Change to ")
    assert summary.startswith(f"The new order saves {old - new:,} thread change")
    assert re.search(rf"^Thread changes +{old} +{new}$", table, re.M)
    old_jumps, new_jumps = (sum(len(turn[1]) - 1 - count_changes([turn]) for turn in turns) for turns in both)
    assert re.search(rf"^Jumps +{old_jumps} +{new_jumps}$", table, re.M)
    for length, turns in zip(table.split()[-2:], both):
        assert abs(float(length) - sum(jump_length(*turn) for turn in turns)) < 0.051
    return old, new


def sew_alone(text, *options):
    """Returns the report on a design, its patches and their order."""
    Path("design.txt").write_text(text)
    output, patches = run(*options, "design.txt"), read_patches(text)
    return output, patches, follow_turn(patches, output.rsplit("\n\n", 2)[0], None)


def check(text):
    """Returns the old and the new number of thread changes."""
    output, patches, order = sew_alone(text)
    outward_output, _, outward_order = sew_alone(text, "--outward")
    assert outward_order == outward(patches, order)
    assert outward_output.splitlines()[-2:] == output.splitlines()[-2:]
    check_totals(outward_output, [patches], [(patches, outward_order)])
    return check_totals(output, [patches], [(patches, order)])


def sew_queue(texts, needle, wait, *flags):
    """Returns the report on a queue, where each turn's design is listed, the turns and their changes."""
    names = [f"pupil {number}.txt" for number in range(len(texts))]
    for name, text in zip(names, texts):
        Path(name).write_text(text)
    options = [f"--{name}={value}" for name, value in [("needle", needle), ("wait", wait)] if value is not None]
    output = run_in_time(f"{len(texts)} designs", [*flags, *options, *names])

    designs, listed, turns, threaded = [read_patches(text) for text in texts], [], [], needle
    for place, section in enumerate(re.split(r"\n\n(?=Turn )", output.rsplit("\n\n", 2)[0])):
        title, rest = section.split("\n", 1)
        listed.append(names.index(title.removeprefix(f"Turn {place + 1}: ")))
        assert wait is None or place <= listed[-1] + wait
        patches = designs[listed[-1]]
        order = follow_turn(patches, rest, threaded)
        turns.append((patches, order))
        threaded = patches[order[-1]][1]

    assert sorted(listed) == list(range(len(texts)))
    _, changes = check_totals(output, designs, turns, needle)
    return output, listed, turns, changes


def check_queue(texts, needle=None, wait=None):
    output, listed, turns, changes = sew_queue(texts, needle, wait)
    assert changes <= count_changes([sew_alone(text)[1:] for text in texts], needle)
    if len(turns) <= 8 and max(len(patches) for patches, _ in turns) <= 10:
        assert "No order needs fewer." in output

    outward_output, outward_listed, outward_turns, _ = sew_queue(texts, needle, wait, "--outward")
    assert outward_listed == listed
    assert outward_turns == [(patches, outward(patches, order)) for patches, order in turns]
    assert outward_output.splitlines()[-2:] == output.splitlines()[-2:]


def tangled(seed):
    return text_of(recolored(slowest_stacks(1), random.Random(seed).sample(range(8), 8)))


assert check((Path(__file__).parent.parent / "examples/garden.txt").read_text()) == (11, 4)
for count in range(2, 60, 3):
    check(text_of(scattered(count, 4, 12, 3)))

check(text_of(scattered(200, 1, 30, 3)))  # Most patches lie over others of their own step.
check(text_of(scattered(40, 40, 20, 3)))  # Many colors compete for the same letters.
check(text_of(scattered(150, 5, 190, 10)))  # The drawings go one above the other.
check(text_of(scattered(100, 1000, 60, 1)))  # There are too many colors to draw.

old_changes, new_changes = check(text_of(scattered(3000, 12, 500, 10)))
assert new_changes * 20 < old_changes

# The largest queues that always get the fewest changes, and then a whole class's.
for colors in range(2, 14):
    designs = [text_of(scattered(10, colors, 4 + colors, 3, 8 * colors + pupil)) for pupil in range(8)]
    check_queue(designs, [None, "c1"][colors % 2], [None, 0, 2][colors % 3])

check_queue([text_of(scattered(40, 8, 20, 3, pupil)) for pupil in range(30)], "c0", 3)
check_queue([tangled(pupil) for pupil in range(30)])
