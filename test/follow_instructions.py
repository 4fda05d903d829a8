#!/usr/bin/env python3
"""Runs the built program, follows its printed instructions as a pupil would, and checks the cloth."""
import random
from pathlib import Path

from helpers.layouts import recolored, scattered, slowest_stacks, text_of
from helpers.outward_model import outward
from helpers.patches import read_patches
from helpers.program import run, run_in_time
from helpers.reports import check_totals, count_changes, follow_alone, follow_queue


def sew_alone(text, *options):
    """Returns the report on a design, and its Turn."""
    Path("design.txt").write_text(text)
    report = run(*options, "design.txt")
    return report, follow_alone(report, read_patches(text))


def check_alone(text):
    """Returns the old and the new number of thread changes."""
    report, turn = sew_alone(text)
    outward_report, outward_turn = sew_alone(text, "--outward")
    assert outward_turn == outward(turn)
    assert outward_report.splitlines()[-2:] == report.splitlines()[-2:]
    check_totals(outward_report, [turn.patches], [outward_turn])
    return check_totals(report, [turn.patches], [turn])


def sew_queue(texts, needle, wait, *flags):
    """Returns the report on a queue, where each turn's design is listed, the turns and their changes."""
    names = [f"pupil {number}.txt" for number in range(len(texts))]
    for name, text in zip(names, texts):
        Path(name).write_text(text)
    options = [f"--{name}={value}" for name, value in [("needle", needle), ("wait", wait)] if value is not None]
    report = run_in_time(f"{len(texts)} designs", [*flags, *options, *names])

    designs = [read_patches(text) for text in texts]
    listed, turns = follow_queue(report, designs, names, needle, wait)
    _, changes = check_totals(report, designs, turns, needle)
    return report, listed, turns, changes


def check_queue(texts, needle=None, wait=None):
    report, listed, turns, changes = sew_queue(texts, needle, wait)
    turns_alone = [turn for _, turn in map(sew_alone, texts)]
    assert changes <= count_changes(turns_alone, needle)
    if len(turns) <= 8 and max(len(turn.patches) for turn in turns) <= 10:
        assert "No order needs fewer." in report

    outward_report, outward_listed, outward_turns, _ = sew_queue(texts, needle, wait, "--outward")
    assert outward_listed == listed
    assert outward_turns == [outward(turn) for turn in turns]
    assert outward_report.splitlines()[-2:] == report.splitlines()[-2:]


def tangled(seed):
    return text_of(recolored(slowest_stacks(1), random.Random(seed).sample(range(8), 8)))


assert check_alone((Path(__file__).parent.parent / "examples/garden.txt").read_text()) == (11, 4)
for count in range(2, 60, 3):
    check_alone(text_of(scattered(count, 4, 12, 3)))

check_alone(text_of(scattered(200, 1, 30, 3)))  # Most patches lie over others of their own step.
check_alone(text_of(scattered(40, 40, 20, 3)))  # Many colors compete for the same letters.
check_alone(text_of(scattered(150, 5, 190, 10)))  # The drawings go one above the other.
check_alone(text_of(scattered(100, 1000, 60, 1)))  # There are too many colors to draw.

old_changes, new_changes = check_alone(text_of(scattered(3000, 12, 500, 10)))
assert new_changes * 20 < old_changes

# The largest queues that always get the fewest changes, and then a whole class's.
for colors in range(2, 14):
    designs = [text_of(scattered(10, colors, 4 + colors, 3, 8 * colors + pupil)) for pupil in range(8)]
    check_queue(designs, [None, "c1"][colors % 2], [None, 0, 2][colors % 3])

check_queue([text_of(scattered(40, 8, 20, 3, pupil)) for pupil in range(30)], "c0", 3)
check_queue([tangled(pupil) for pupil in range(30)])
