"""Follows a report's instructions as a pupil would, and checks the rest of it against the cloth."""
import math
import re
from itertools import groupby, pairwise

from .patches import Turn, in_own_order

HEADING = re.compile(
    r"(?P<number>\d+)\. (?P<action>Thread the needle with|Change to|Keep) (?P<color>\S+)"
    r"(?P<kept> in the needle)?, and sew:"
)
PATCH_LINE = re.compile(r" +(?P<name>\S+) \(patch (?P<number>\d+)\), starting at (?P<x>\S+) (?P<y>\S+)")


def layers(turn):
    """Returns the patches on each cell, from the bottom up."""
    cloth = {}
    for index in turn.order:
        for cell in turn.patches[index].cells:
            cloth.setdefault(cell, []).append(index)
    return cloth


def jump_length(turn):
    pairs = [(first, second) for first, second in pairwise(turn.sewn()) if first.color == second.color]
    return sum(round(math.dist(first.cells[-1], second.cells[0]), 2) for first, second in pairs)


def count_changes(turns, needle=None):
    colors = [needle] * bool(needle) + [patch.color for turn in turns for patch in turn.sewn()]
    return len(list(groupby(colors))) - 1


def read_drawings(section):
    """Returns the rows of the old and the new drawing, with a color's name or None for each cell."""
    *lines, key = section.splitlines()
    entries = [entry.split(" = ") for entry in key.removeprefix("Key: ").split(", ")]
    colors = {".": None, **dict(entries)}
    assert len(colors) == len(entries) + 1, key

    if "New order" in lines[0]:
        column = lines[0].index("New order")
        drawings = [line[:column].rstrip() for line in lines], [line[column:] for line in lines]
    else:
        blank = lines.index("")
        drawings = lines[:blank], lines[blank + 1:]

    assert [drawing[0] for drawing in drawings] == ["Old order", "New order"]
    return [[[colors[letter] for letter in row.split(" ")] for row in drawing[1:]] for drawing in drawings]


def check_drawings(section, picture):
    """Compares both drawings with `picture`, which has the color on top of each cell."""
    xs, ys = (range(min(numbers), max(numbers) + 1) for numbers in zip(*picture))
    if max(len(xs), len(ys)) > 200:
        assert section == f"At {len(xs)} by {len(ys)} cells, the pictures are too large to draw here."
    elif len(set(picture.values())) > 62:
        assert section == "The pictures have too many colors to draw here."
    else:
        rows = [[picture.get((x, y)) for x in xs] for y in ys]
        assert read_drawings(section) == [rows, rows]


def follow_turn(patches, section, needle):
    """Sews one design from the instructions and drawings in `section`, and returns its Turn."""
    instructions, drawings = section.split("\n\n", 1)
    threads, order = [], []
    for line in instructions.splitlines():
        if step := HEADING.fullmatch(line):
            action = "Thread the needle with" if needle is None else "Keep" if needle == step["color"] else "Change to"
            needle = step["color"]
            threads.append(needle)
            assert int(step["number"]) == len(threads), line
            assert (step["action"], bool(step["kept"])) == (action, action == "Keep"), line
        else:
            sew = PATCH_LINE.fullmatch(line)
            order.append(int(sew["number"]) - 1)
            patch = patches[order[-1]]
            assert (patch.name, patch.color) == (sew["name"], threads[-1]), line
            assert patch.cells[0] == (int(sew["x"]), int(sew["y"])), line

    turn, old_turn = Turn(patches, order), in_own_order(patches)
    assert sorted(order) == old_turn.order
    assert threads == [color for color, _ in groupby(patch.color for patch in turn.sewn())]
    cloth = layers(turn)
    assert cloth == layers(old_turn)
    check_drawings(drawings, {cell: patches[stack[-1]].color for cell, stack in cloth.items()})
    return turn


def without_totals(report):
    return report.rsplit("\n\n", 2)[0]


def follow_alone(report, patches):
    return follow_turn(patches, without_totals(report), None)


def follow_queue(report, designs, names, needle, wait):
    """Returns where each turn's design is listed, and the Turns."""
    listed, turns = [], []
    for place, section in enumerate(re.split(r"\n\n(?=Turn )", without_totals(report))):
        title, rest = section.split("\n", 1)
        listed.append(names.index(title.removeprefix(f"Turn {place + 1}: ")))
        assert wait is None or place <= listed[-1] + wait
        turns.append(follow_turn(designs[listed[-1]], rest, needle))
        needle = turns[-1].sewn()[-1].color

    assert sorted(listed) == list(range(len(designs)))
    return listed, turns


def check_totals(report, designs, new_turns, needle=None):
    """Returns the old and the new number of thread changes."""
    table, summary = report.split("\n\n")[-2:]
    both = [in_own_order(patches) for patches in designs], new_turns
    assert f"match cell for cell ({sum(len(layers(turn)) for turn in new_turns):,} cells)" in summary

    old, new = (count_changes(turns, needle) for turns in both)
    assert new <= old and new == report.count(". Change to ")
    assert summary.startswith(f"The new order saves {old - new:,} thread change")
    assert re.search(rf"^Thread changes +{old} +{new}$", table, re.M)
    old_jumps, new_jumps = (sum(len(turn.order) - 1 - count_changes([turn]) for turn in turns) for turns in both)
    assert re.search(rf"^Jumps +{old_jumps} +{new_jumps}$", table, re.M)
    for length, turns in zip(table.split()[-2:], both):
        assert abs(float(length) - sum(jump_length(turn) for turn in turns)) < 0.051
    return old, new
